# Follow the Drip Uphill

A terminal trainer for finding roof leaks. A ceiling stain is seldom below its hole, so you crawl
through a generated attic and trace the water back along rafters, pipes and seams. Then you mark
your repairs, and a test storm shows each leak's real path and any that you missed.

## Running it

It needs a terminal of at least 80 by 24.

    stet build
    tmp/main                        # a random house with one leak
    tmp/main --house 12 --leaks 2   # the same house every time, with 1 to 4 leaks
    tmp/main --flashing             # a house with a chimney and vents; it works with both of those

| Key | What it does |
|-|-|
| arrows | Walk or crawl |
| `u` `d` | Climb the ladder (`H`) between the rooms, the attic and the roof |
| `t` | Touch everything in reach, and note on the plan whether it's wet, damp or dry |
| `p` | Set a pan, or pick one up |
| `h` | Aim the hose with the arrows, and start it with `h` or Enter |
| `o` | Turn the hose off |
| `w` | Wait two minutes |
| `k` | Keep watch until you see a drip start or hear a pan start to ring, for ten minutes at most |
| Tab | Look at your sketch of another level |
| `x` | Mark this square for repair, or rub the mark out |
| `s` | Call the test storm. There Tab picks a leak, `r` replays and `n` goes to the next house |
| `?` `q` | Help, quit |

Put a pan under each stain, hose some roof that could feed it, and keep watch. Then follow the wet
timber uphill. The hole is over the highest wet square. Beware of wood that's still wet from your last
test. Don't guess: a job with more wasted repairs than leaks earns one star at most.

Fix all four leaks of a plain house, and the next is a flashing house. The flashing (`=`) at its
chimney (`#`) and vents (`V`) can leak too, but only after 3 to 8 minutes of water without a break.
Water goes round the chimney, so the flashing below it needs a test of its own. Par is 30 minutes more.

## What's proved

The proofs are about the program's state, for calls that return. None is about how it's drawn.

- **Water runs downhill, and takes time.** It only comes from the hose, and only moves to a lower
  surface that's joined to the one it's on, or straight down to the first surface below. It makes at
  most one move in each quarter of a minute.
- **None is lost.** When water is due to move, it goes on to its next surface, unless it drips into a
  pan. At a hole that has had any soak it needs, some goes in. When it's due, and which surface is
  next, are only tested.
- **A flashing hole waits for its soak, and then always leaks.** Each square of the roof counts how
  long water has been on it, from the hose or from runoff, and any break starts that again. Wherever
  the hose is, nothing gets in at a hole until that count reaches its soak time, and from then on the
  water that's on it always does.
- **Water never gets into the chimney,** and nor do you. The hose's water never wets its squares, on
  any level, and no path in the storm's report crosses them indoors.
- **Things dry in their own time.** A house starts dry, and a surface gets wet only when water is on
  it. A touch finds wood dry just if no water has been on it for an hour. That's 90 minutes for a
  ceiling, 30 for a floor and 10 for pipes, shingles and flashing, and each feels wet for the first
  third. No key dries anything sooner, or moves a hole, before the storm.
- **A watch is just standing there.** It takes from a quarter of a minute to ten minutes, and leaves
  the water, your pans, your notes and all else that the storm judges exactly as standing there for
  that long would. A wait is two minutes of the same standing.
- **A watch ends at the first news.** That's the first quarter of a minute in which a pan starts to
  ring, or you see a drip on a square where you saw none just before. Otherwise it takes the full ten
  minutes, as it always does on the roof with no pan out. Which drips you can see, and when a pan
  rings, are only tested.
- **Your marks stay put.** Before the storm only `x` changes one, and marking changes only the square
  that you're on. The storm judges the job as you left it.
- **A repair counts just on the entry square.** The storm's report has every leak, and counts it as
  fixed just if that square is marked. It calls a mark wasted just if there's no hole under it.
- **Stars are earned.** You get one just if every leak is fixed. Then, unless it was guesswork, you
  get one more each if no mark is wasted, if the floors stay dry, and if you're within par.
- **Guesswork earns one star at most.** A job is guesswork just if it has more wasted repairs than
  leaks. The next house has one more leak, up to four, if every leak was fixed without guesswork, and
  otherwise no more than this one. But such a job in a plain house with four leaks leads to a
  flashing house with one, and after a flashing house comes another. That `n` takes you to that house
  is only tested.
- **Calling the storm early doesn't save the floors.** They count as dry just if none of your hose's
  water has reached one, and none that's still on the roof or indoors has a way to one past your pans.
  Water on the roof has a way through flashing just if it will finish the soak as it drains.
- **The storm's paths are the real ones.** Each path in the report is that house's own way down from
  that hole to its stain. Each step obeys the downhill rule, and comes later than the one before. The
  hose's water never wets anything indoors that's off those paths.
- **Holes are fairly placed.** A house has as many leaks as were asked for. Each hole is at a worn
  shingle, and needs no soak, or at flashing, and needs 3 to 8 minutes. In a flashing house with two
  or more leaks, one at least is at flashing. Each is off the ladder, and at least four steps from
  its own stain, which is in a room. No hole is above a stain, or any other part of another leak's
  path.

The compiler also checks that only the storm asks a house for its list of leaks or drains it ahead of
time, that only the storm and the water ask whether a square has a hole, and that only the storm asks
how long you soaked one (see package.stet).

## What's only tested

- That the hose wets the patch that you aimed at, and that its water takes the steepest way down. It
  reaches the floor at the times that the storm shows, and the pans that you set catch it and ring.
- Which squares are the chimney and the flashing, that the chimney cuts nothing off, and the way that
  water takes round it.
- The soak time and your longest soak as the storm gives them, and that its replay includes the soak.
- That the house finishes draining when you call the storm, and that "Dripped on floors" is then what
  you'd have got by turning the hose off and waiting.
- That the generator finishes, and that its houses are well built, with sound worn shingles both near
  each shingle hole and elsewhere. In houses 0 to 999 with one leak, the most crowded worn shingle is
  the hole at most one time in five. With flashing, the hole is at flashing in 50 to 75% of those
  houses, it can be at any of the ten squares, and worn shingles don't gather near it.
- That houses can be solved within par. A scripted apprentice, who goes only by what she has seen and
  felt, earns all four stars in a sample of houses with 1 to 4 leaks, with flashing and without. A
  slower one solves them by hosing the ridge, and then each square of flashing. The generator doesn't
  check par, so a very rare house may not allow it.
- That the screen gives nothing away. At each step of random jobs in generated houses, the holes and
  their number, the hidden water, the soaks, and the unseen stains, timbers and shingles are all
  swapped for others. The screen has to stay the same, and so does a key's effect, apart from what
  you feel or hear, or a drip that you see while you keep watch.
- That `k` keeps watch, and that its message gives the right minutes and the right news.
- That the storm draws just the report's paths, verdicts and stars.
- That stains and old notes stand out on a terminal without color.
- How long each action takes, what you can reach and see, what the keys do, and the rest of the
  drawing.
