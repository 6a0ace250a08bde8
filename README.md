# Follow the Drip Uphill

A terminal trainer for finding roof leaks. A ceiling stain is seldom below its hole, so you crawl
through a generated attic and trace the water back along rafters, pipes and seams. Then you mark
your repairs, and a test storm shows each leak's real path and any that you missed.

## Running it

It needs a terminal of at least 80 by 24.

    stet build
    tmp/main                        # a random house with one leak
    tmp/main --house 12 --leaks 2   # the same house every time, with 1 to 4 leaks

| Key | What it does |
|-|-|
| arrows | Walk or crawl |
| `u` `d` | Climb the ladder (`H`) between the rooms, the attic and the roof |
| `t` | Touch everything in reach, and note on the plan whether it's wet, damp or dry |
| `p` | Set a pan, or pick one up |
| `h` | Aim the hose with the arrows, and start it with `h` or Enter |
| `o` | Turn the hose off |
| `w` | Wait two minutes |
| Tab | Look at your sketch of another level |
| `x` | Mark this square for repair, or rub the mark out |
| `s` | Call the test storm. There Tab picks a leak, `r` replays and `n` goes to the next house |
| `?` `q` | Help, quit |

Put a pan under each stain, hose some roof that could feed it, and wait. Then follow the wet timber
uphill. The hole is over the highest wet square. Beware of wood that's still wet from your last test.
Don't guess: a job with more wasted repairs than leaks earns one star at most.

## What's proved

The proofs are about the program's state, for calls that return. None is about how it's drawn.

- **Water runs downhill, and takes time.** It only comes from the hose, and only moves to a lower
  surface that's joined to the one it's on, or straight down to the first surface below. It makes at
  most one move in each quarter of a minute.
- **None is lost.** When water is due to move, it goes on to its next surface, unless it drips into
  a pan. At a hole, some goes in. When it's due, and which surface is next, are only tested.
- **Things dry in their own time.** A house starts dry, and a surface gets wet only when water is on
  it. A touch finds wood dry just if no water has been on it for an hour. That's 90 minutes for a
  ceiling, 30 for a floor and 10 for pipes and shingles, and each feels wet for the first third. No
  key dries anything sooner, or moves a hole, before the storm.
- **Your marks stay put.** Before the storm only `x` changes one, and marking changes only the square
  that you're on. The storm judges the job as you left it.
- **A repair counts just on the entry square.** The storm's report has every leak, and counts it as
  fixed just if that square is marked. It calls a mark wasted just if there's no hole under it.
- **Stars are earned.** You get one just if every leak is fixed. Then, unless it was guesswork, you
  get one more each if no mark is wasted, if the floors stay dry, and if you're within par.
- **Guesswork earns one star at most.** A job is guesswork just if it has more wasted repairs than
  leaks. The next house has one more leak, up to four, if every leak was fixed without guesswork, and
  otherwise no more than this one. That `n` takes you to that house is only tested.
- **Calling the storm early doesn't save the floors.** They count as dry just if none of your hose's
  water has reached one, and none that's still on the roof or indoors has a way to one past your pans.
- **The storm's paths are the real ones.** Each path in the report is that house's own way down from
  that hole to its stain. Each step obeys the downhill rule, and comes later than the one before. The
  hose's water never wets anything indoors that's off those paths.
- **Holes are fairly placed.** A house has as many leaks as were asked for. Each hole is at a worn
  shingle, off the ladder, and at least four steps from its own stain, which is in a room. No hole is
  above a stain, or any other part of another leak's path.

The compiler also checks that only the storm asks a house for its list of leaks or drains it ahead of
time, and that only the storm and the water ask whether a square has a hole (see package.stet).

## What's only tested

- That the hose wets the patch that you aimed at, and that its water takes the steepest way down. It
  reaches the floor at the times that the storm shows, and the pans that you set catch it and ring.
- That the house finishes draining when you call the storm, and that "Dripped on floors" is then what
  you'd have got by turning the hose off and waiting.
- That the generator finishes, and that its houses are well built, with sound worn shingles both
  near each hole and elsewhere. In houses 0 to 999 with one leak, the most crowded worn shingle is the
  hole at most one time in five.
- That houses can be solved within par. A scripted apprentice, who goes only by what she has seen and
  felt, earns all four stars in a sample of houses with 1 to 4 leaks. A slower one solves them by
  hosing the ridge. The generator doesn't check par, so a very rare house may not allow it.
- That the screen gives nothing away. At each step of random jobs in generated houses, the holes and
  their number, the hidden water, and the unseen stains, timbers and shingles are all swapped for
  others. The screen has to stay the same, and so does a key's effect, apart from what you feel or
  hear.
- That the storm draws just the report's paths, verdicts and stars.
- That stains and old notes stand out on a terminal without color.
- How long each action takes, what you can reach and see, what the keys do, and the rest of the
  drawing.
