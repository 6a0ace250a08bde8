# Notes

## Open questions about the spec
There are none.

## Rules that must always hold
1. Water only runs downhill to a surface that's joined to the one it's on, or falls straight down.
2. Water always takes time to arrive.
3. Wood that a test has wetted stays wet until it has had time to dry, whatever I do next, and
   nothing gets wet unless water reaches it.
4. My repair counts if it covers the entry square, and never otherwise.
5. The storm shows every leak, along the path that the hose's water really takes.
6. Every house can be solved: each leak has a stain that I can walk to, and the hose and my hands
   can tell me its exact square.
7. Until the storm, the screen shows only what I've seen, heard or felt.
8. I never get the star for dry floors if any of my hose's water reaches a floor, however soon I call
   the storm.
9. With more wasted repairs than leaks, I never get more than one star, or a harder house.
10. A flashing hole never lets water in before its soak time is up, and always does after, however I
    move the hose.
11. Water never passes through the chimney.
12. A watch leaves the water, my pans and my stars just as standing there for that long would.
13. A watch takes at least a quarter of a minute, and ten minutes at most.
14. A touch changes the notes only on the plan of the level where I made it.
15. Once the sidebar shows eight minutes of hose, my next touch under any hole in the patch finds wet
    timber. Once it shows eleven, so does one under any hole that the runoff reaches.

## Other rules
- Time passes only when she acts. A step takes 15 seconds, or 30 in the attic, a touch 30, a pan 15,
  the ladder a minute and moving the hose a minute. There's no deadline.
- The hose wets three squares by three, and its water runs down the shingles from there. So it finds
  any hole that its runoff reaches too. She can call to the helper from anywhere.
- While the hose is on, the sidebar reads "Hose: 7 min, since 9:05", with the minutes rounded down.
  Moving the hose, even to the same patch, starts them again from 0.
- With color or without, and from any level, the roof's plan shows `:` on every square of the patch
  that the hose wets, unless a note, a stain or her aim's `+` is drawn there. Flashing keeps one `=`
  beside it, and a vent its `V`. The other plans tint the patch, and show `:` only where they have room.
- Wood dries in an hour, the ceiling in 90 minutes, the floor in 30, and pipes, shingles and flashing
  in 10. Each feels wet for the first third of that and damp for the rest. A house starts dry.
- She can't see dampness indoors. She sees drips within her torch's three squares, or in her room.
- A note on a level's plan shows the wettest surface that she felt when she last touched that square
  on that level. It fades when the next hose test begins.
- The sidebar and the side view give each surface's latest touch, from either side. Where the shingles
  and the timber under them both have a note, the side view shows the timber's.
- A stain that she has seen is underlined on the plan, whatever else is drawn there. That, and a
  note's fading, show on a terminal without color too.
- She has three pans, which never overflow, and hears them from anywhere. A pan catches what drips
  on its square, and not what runs by along a pipe or a seam.
- `k` keeps watch. She stays put until the end of the quarter of a minute in which a drip starts in
  her sight or any pan starts to ring, for ten minutes at most. So on the roof only a pan ends it
  early. It works with the hose on or off, counts toward par and makes no note. Like `w`, it does
  nothing while she's aiming, or in the storm.
- A drip starts when she sees one on a square where she saw none in the quarter of a minute before,
  which is when the plan gains a ♦. Water that gets in at a hole, or runs along a surface, isn't a
  drip. A drip or a pan that was already going doesn't end a watch, and nor does one that stops.
- A drip's place is its square. One that she can't see doesn't end a watch, and every house's help
  says so.
- A watch's message gives its minutes, rounded up, and then "A drip starts." or "Nothing new that you
  can see or hear." If a pan starts, with or without a drip, it has neither, and begins with each such
  pan's "Plink!".
- When several pans start together, their "Plink!"s may cut off the end of a hint.
- She can mark a repair from the attic or from the roof. A repair is one square, and she may mark as
  many as she likes. A mark is only chalk, and doesn't stop the hose.
- Until the storm, she isn't told how many leaks there are, or whether she has marked too many squares.
- Every hole is at a worn shingle or at flashing, and is at least four steps from its stain. No hole
  is above any part of another leak's trail, even its stain. Of three leaks two may share a stain,
  and of four at least two do.
- At least ten worn shingles are sound, and one or more of those is within four steps of each shingle
  hole. They don't cluster around a flashing hole.
- A hole isn't the middle of its cluster of worn shingles. In houses 0 to 999 with one leak, the worn
  shingle with the most others within N steps is the hole at most one time in five, for each N from 1
  to 6. A tie counts as an even chance among those tied.
- A job with every leak fixed earns a star. Unless it's guesswork, it earns one more each for no
  wasted repair, no water on the floors, and finishing within par. Par is 20 minutes, and 35 more for
  each leak, and 30 more in a flashing house.
- When she calls the storm, the hose goes off and all of its water, on the roof or indoors, runs its
  course. Her pans catch as usual, and her marks don't stop it. Whatever reaches a floor counts in
  "Dripped on floors". That adds nothing to her time, and the storm's own rain never counts against
  her. A hose that's turned off before any time has passed has let out no water.
- A job is guesswork if, when she calls the storm, it has more wasted repairs than the house has
  leaks. Guesswork that fixes every leak earns that star and no other, and its verdict is "Too many
  wasted repairs to earn more stars." The help gives this rule.
- The next house has the next number. It has one more leak, up to four, if every leak was fixed and
  the job wasn't guesswork, and otherwise as many as this one. But such a job in a plain house with
  four leaks leads to a flashing house with one. After a flashing house, the next has flashing too.
- Any key closes the help and does nothing else, but for Ctrl-C and Ctrl-Z, which keep their
  meanings. A click or a paste isn't a key. Esc followed at once by another key is read as Alt.
- Nothing is saved.

### Flashing houses
- `--flashing` gives a house with a chimney and two vents. The same options always give the same
  house, and a plain house has neither.
- The chimney is two squares by two, on one slope, with roof on every side. It stands between two
  rafters, in the open floor of one room. It blocks her on all three levels, but not her sight, and
  cuts off no other square. The vents are on the other slope, and she can stand on them.
- Ten roof squares are flashing: the vents, and the eight that share a side with the chimney. None is
  the hatch or a worn shingle. Flashing carries water as shingles do.
- Water goes round the chimney. On the roof it then stays in the rows on either side, so nothing from
  above reaches the downhill flashing. In the attic a board seam takes it to a rafter, and a pipe or
  a ceiling seam ends short of the chimney. The hose can be aimed at the chimney, but doesn't wet it.
- With two or more leaks, at least one hole is at flashing. With one, it is in 50 to 75% of houses 0
  to 999. Any of the ten squares may have a hole.
- A flashing hole has a soak time of 3 to 8 whole minutes. The timber under it gets wet exactly that
  long after the flashing did, if water was on it all the while. Then it leaks until the water stops.
  A hole at a worn shingle leaks at once.
- Runoff soaks flashing as the hose does, and so does the water that drains when she calls the storm.
  Any break starts the count again, even after it has leaked. Moving the hose is a break, even to the
  same patch, unless runoff keeps the square wet for that minute.
- Until the storm, flashing with a hole looks and feels like sound flashing, and she isn't told a soak
  time or its progress.
- The help and the welcome say that eight minutes of water opens any hole. The help adds that runoff
  can take three minutes to arrive, and that the flashing below the chimney needs the hose right on
  it. Starting the hose says to give flashing eight unbroken minutes, or eleven below the patch.
- She knows where the chimney, the vents and the flashing are from the start, as she does the walls
  and the ladder. Every plan shows the chimney and the vents, and the roof's shows the flashing. The
  side view shows their tops from any row.
- In the storm, a flashing leak's time and replay include its soak. While it's the selected leak, the
  storm gives its soak time, and her longest unbroken spell of water on that square, draining
  included, rounded down to a minute.
