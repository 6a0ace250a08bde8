# Notes

## Open questions about the spec
There are none.

## Rules that must always hold
1. Water only runs downhill to a surface that's joined to the one it's on, or falls straight down.
2. Water always takes time to arrive.
3. Wood that a test has wetted stays wet until it has had time to dry, whatever I do next, and
   nothing gets wet unless water reaches it.
4. My repair counts if it covers the entry square, and never otherwise.
5. The storm shows every leak, along the path that the hose's water really takes.
6. Every house can be solved: each leak has a stain that I can walk to, and the hose and my hands
   can tell me its exact square.
7. Until the storm, the screen shows only what I've seen, heard or felt.
8. I never get the star for dry floors if any of my hose's water reaches a floor, however soon I call
   the storm.
9. With more wasted repairs than leaks, I never get more than one star, or a harder house.
10. A flashing hole never lets water in before its soak time is up, and always does after, however I
    move the hose.
11. Water never passes through the chimney.
12. A watch takes from a quarter of a minute to ten minutes, and leaves the water, my pans and my
    stars just as standing there for that long would.
13. A touch changes the notes only on the plan of the level where I made it.
14. Once the sidebar shows eight minutes of hose, my next touch under any hole in the patch finds wet
    timber. Once it shows eleven, so does one under any hole that the runoff reaches.

## Other rules

### On the job
- Time passes only when she acts. A step takes 15 seconds, or 30 in the attic, a touch 30, a pan 15,
  the ladder a minute and moving the hose a minute. There's no deadline, and nothing is saved.
- The hose wets three squares by three, and its water runs down the roof from there. She can call to
  the helper from anywhere. The sidebar rounds the hose's minutes down, and starts them again when
  it's moved, even to the same patch.
- Wood dries in an hour, the ceiling in 90 minutes, the floor in 30, and pipes, shingles and flashing
  in 10. Each feels wet for the first third of that and damp for the rest. A house starts dry.
- She has three pans, which never overflow, and hears them from anywhere. A pan catches what drips
  on its square, and not what runs by. Each one that starts to ring puts a "Plink!" before the
  message, even if that cuts off its end.
- She can't see dampness indoors, but sees drips (♦) within her torch's three squares, or in her room.
  Water that gets in at a hole, or runs along a surface, isn't a drip. One starts when she sees it on
  a square where she saw none a quarter of a minute before.
- A watch works with the hose on or off, but not while she's aiming or in the storm. Its message
  rounds its minutes up. Unless a pan started, it adds "A drip starts." or "Nothing new that you can
  see or hear."
- She can mark as many squares as she likes, from the attic or the roof. A mark is only chalk, and
  doesn't stop the hose. Until the storm she isn't told how many leaks there are, or whether she has
  marked too many.

### The screen
- A note on a plan shows the wettest surface of her last touch there, and fades when the next hose
  test begins. A stain that she has seen is underlined, whatever else is drawn there. Both show
  without color.
- The sidebar and the side view give each surface's latest touch, from either side. Where the shingles
  and the timber under them both have a note, the side view shows the timber's.
- From any level, the roof's plan shows `:` on every square of the patch that the hose wets, unless a
  note, a stain or her aim's `+` is drawn there. Flashing keeps one `=` beside it, and a vent its `V`.
  The other plans tint the patch, and show `:` only where they have room.
- The help gives the rule on guesswork, and says that a watch only notices a drip in her sight. Any
  key closes it and does nothing else, but for Ctrl-C and Ctrl-Z, which keep their meanings. A click
  or a paste isn't a key. Esc followed at once by another key is read as Alt.

### Houses and the storm
- Of three leaks two may share a stain, and of four at least two do.
- At least ten worn shingles are sound, and one or more of those is within four steps of each shingle
  hole. They don't cluster around a flashing hole, and no hole is the middle of its cluster. In houses
  0 to 999 with one leak, the worn shingle with the most others within N steps is the hole at most one
  time in five, for each N from 1 to 6. A tie counts as an even chance among those tied.
- When she calls the storm, the hose goes off and all of its water runs its course, which takes none
  of her time. Her pans catch as usual, and her marks don't stop it. Whatever reaches a floor counts
  in "Dripped on floors", but the storm's own rain never does. A hose that's turned off before any
  time has passed has let out no water.
- The next house has the next number.

### Flashing houses
- The chimney is two squares by two, on one slope, with roof on every side. It stands between two
  rafters, in the open floor of one room. It blocks her on all three levels, but not her sight, and
  cuts off no other square. The two vents are on the other slope, and she can stand on them.
- Ten roof squares are flashing: the vents, and the eight that share a side with the chimney. None is
  the hatch or a worn shingle. Flashing carries water as shingles do.
- She knows where all of those are from the start. Every plan shows the chimney and the vents, and the
  roof's shows the flashing. The side view shows their tops from any row.
- Water that goes round the chimney on the roof stays in the rows on either side. In the attic a board
  seam takes it to a rafter, and a pipe or a ceiling seam ends short of the chimney. The hose can be
  aimed at the chimney, but doesn't wet it.
- With two or more leaks, at least one hole is at flashing. With one, it is in 50 to 75% of houses 0
  to 999. Any of the ten squares may have a hole.
- A soak is whole minutes, and a hole at a worn shingle needs none. The timber gets wet exactly that
  long after the flashing did. Runoff counts, and so does the water that drains when she calls the
  storm. Any break starts the count again, even after the hole has leaked. Moving the hose is a break,
  unless runoff keeps the square wet for that minute.
- The help gives README.md's advice on soaking. The welcome says that eight minutes of water opens any
  hole, and starting the hose gives both the eight and the eleven.
- Until the storm, flashing with a hole looks and feels like sound flashing, and she isn't told a soak
  time or its progress. In the storm, a flashing leak's time and replay include its soak. The selected
  one's message gives that, and her longest unbroken spell of water there, rounded down to a minute.
