# Follow the Drip Uphill

A terminal trainer for finding roof leaks. A ceiling stain is seldom below its hole, so you crawl
through a generated attic and trace the water back along rafters, pipes and seams. Then you mark
your repairs, and a test storm shows each leak's real path and any that you missed.

## Running it

It needs a terminal of at least 80 by 24.

    stet build
    tmp/main                        # a random house with one leak
    tmp/main --house 12 --leaks 2   # the same house every time, with 1 to 4 leaks

| Key | What it does |
|-|-|
| arrows | Walk or crawl |
| `u` `d` | Climb the ladder (`H`) between the rooms, the attic and the roof |
| `t` | Touch everything in reach, and note on the plan whether it's wet, damp or dry |
| `p` | Set a pan, or pick one up |
| `h` | Aim the hose with the arrows, and start it with `h` or Enter |
| `o` | Turn the hose off |
| `w` | Wait two minutes |
| Tab | Look at your sketch of another level |
| `x` | Mark this square for repair, or rub the mark out |
| `s` | Call the test storm. There Tab picks a leak, `r` replays and `n` goes to the next house |
| `?` `q` | Help, quit |

Put a pan under each stain, hose some roof that could feed it, and wait. Then follow the wet timber
uphill. The hole is over the highest wet square. Beware of wood that's still wet from your last test.

## What's proved

- Water only comes from the hose, and only moves to a lower surface that's joined to the one it's
  on, or straight down to the first surface below. The storm's paths obey the same rule.
- Water takes time: it makes at most one move in each quarter of a minute, and each step of a storm's
  path comes later than the one before.
- A surface gets wet only when water is on it, and isn't dry again until its material's drying time
  has passed. Nothing that you do during a job makes it dry sooner.
- The storm's report has every leak, and counts it as fixed just if its entry square is marked. It
  calls a mark wasted just if there's no hole under it. Marking changes only the square that you're
  on.

## What's only tested

- That water does arrive, gets in only at holes, is caught by pans, and keeps to the path and the
  times that the storm shows.
- That houses are well built, and can be solved. A scripted apprentice solves generated ones by hose
  and touch, with no wasted repair or wet floor. She doesn't try to beat par.
- That the screen doesn't give a hole away, which is tried on one pair of houses with random keys.
- What a touch reports, the other three stars, the keys and all of the drawing.
