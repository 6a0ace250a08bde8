# Follow the Drip Uphill

A terminal trainer for finding roof leaks. A ceiling stain is seldom below its hole, so you crawl
through a generated attic and trace the water back along rafters, pipes and seams. Then you mark
your repairs, and a test storm shows each leak's real path and any that you missed.

## Running it

It needs a terminal of at least 80 by 24.

    stet build
    tmp/main                        # a random house with one leak
    tmp/main --house 12 --leaks 2   # the same house every time, with 1 to 4 leaks
    tmp/main --flashing             # a house with a chimney and vents; it works with both of those

| Key | What it does |
|-|-|
| arrows | Walk or crawl |
| `u` `d` | Climb the ladder (`H`) between the rooms, the attic and the roof |
| `t` | Touch everything in reach, and note on this level's plan whether it's wet, damp or dry |
| `p` | Set a pan, or pick one up |
| `h` | Aim the hose with the arrows, and start it with `h` or Enter |
| `o` | Turn the hose off |
| `w` | Wait two minutes |
| `k` | Keep watch until you see a drip start or hear a pan start to ring, for ten minutes at most |
| Tab | Look at your sketch of another level |
| `x` | Mark this square for repair, or rub the mark out |
| `s` | Call the test storm. There Tab picks a leak, `r` replays and `n` goes to the next house |
| `?` `q` | Help, quit |

Put a pan under each stain, hose some roof that could feed it, and keep watch. Then follow the wet
timber uphill. The hole is over the highest wet square. Beware of wood that's still wet from your last
test. Don't guess: a job with more wasted repairs than leaks earns one star at most.

Fix all four leaks of a plain house, and the next is a flashing house. The flashing (`=`) at its
chimney (`#`) and vents (`V`) can leak too, but only after 3 to 8 minutes of water without a break.
Runoff can take three minutes to arrive, so give flashing eight minutes of hose, or eleven if it's
below the patch. The sidebar counts them. Water goes round the chimney, so the flashing below it needs
the hose right on it. Par is 30 minutes more.

## What's proved

The proofs are about the game's rules. They don't cover what the screen shows, such as how the plan
is drawn, and they don't rule out a crash or a hang. They also take some things as given, which are
only tested: which key does what, where the hose and your pans are, which squares are the chimney and
the flashing, which way down the water picks, and how long it takes to cross each surface.

- **Water runs downhill, and takes time.** It only comes from the hose, and only moves to a lower
  surface that's joined to the one it's on, or straight down to the first surface below. It makes at
  most one move in each quarter of a minute.
- **No water vanishes on the way.** When it has crossed a surface, it goes on to the next one, if
  there is one, unless it drips into a pan.
- **A flashing hole waits for its soak, and then always leaks.** Nothing gets in until water has been
  on the hole for its whole soak time, from the hose or from runoff. Any break starts the count
  again. Once the time is up, water gets in until the next break. A hole that needs no soak lets it
  in from the start.
- **Eight minutes of hose is enough in the patch.** Once the hose has been on a patch for eight whole
  minutes, and while it stays on, a touch finds wet timber under any hole in that patch, wherever your
  pans are. That the timber is the first thing under a hole, that the sidebar shows those minutes, and
  that eleven are enough below the patch are only tested.
- **Water never gets into the chimney,** and nor do you. The hose's water never wets its squares, on
  any level, and no path in the storm's report crosses them indoors.
- **Things dry in their own time.** A house starts dry, and a surface gets wet only when water is on
  it. Wood feels dry again an hour after the water has gone, and no sooner. A ceiling takes 90
  minutes, a floor 30, and pipes, shingles and flashing 10. Each feels wet for the first third of
  that, and then damp. Before the storm, no key dries anything early or moves a hole.
- **A touch is noted only on its own level.** It notes the wettest surface that you felt, for your
  square on your level, and changes no note for any other square or level. Nothing else that you do on
  the job changes one. That each plan draws its own level's notes, and fades them, is only tested.
- **A watch is just standing there.** It takes from a quarter of a minute to ten minutes, and leaves
  the water, your pans, your notes and all else that the storm judges exactly as standing there for
  that long would. A wait is two minutes of the same standing.
- **A watch ends at the first news.** That's the first quarter of a minute in which a pan starts to
  ring, or you see a drip on a square where you saw none just before. Otherwise it takes the full ten
  minutes, as it always does on the roof with no pan out. What counts as a drip, which drips you can
  see and when a pan rings are only tested.
- **Your marks stay put.** Before the storm only `x` changes one, and marking changes only the square
  that you're on. The storm judges the job as you left it.
- **A repair counts only on the entry square.** The storm's report has every leak. A leak is fixed if
  you marked its hole's square, and a mark is wasted if there's no hole under it. Nothing else counts
  as either.
- **Stars are earned.** Fixing every leak earns one, and without that you get none. Then, unless the
  job was guesswork, you get one more each for no wasted mark, for dry floors, and for being within
  par. Par is 20 minutes, plus 35 for each leak, plus 30 in a flashing house.
- **Guesswork earns one star at most.** Guesswork means more wasted repairs than the house has leaks.
- **A harder house has to be earned.** Fix every leak without guesswork, and the next house has one
  more, up to four. After four in a plain house comes a flashing house with one. Otherwise the next
  has as many leaks as this one. A flashing house is always followed by another.
- **Calling the storm early doesn't save the floors.** They count as dry unless your hose's water has
  reached one, or some that's still on its way will get past your pans to one. That includes water on
  the roof that will finish a flashing hole's soak as it drains.
- **The storm's paths are the real ones.** Each path in the report is that house's own way down from
  that hole to its stain. Each step obeys the downhill rule, and comes later than the one before. The
  hose's water never wets anything indoors that's off those paths.
- **Holes are fairly placed.** A house has as many leaks as were asked for. Each hole is either at a
  worn shingle, with no soak, or at flashing, with a soak of 3 to 8 minutes. A flashing house with
  two or more leaks has at least one at flashing. Each hole is off the ladder, and at least four
  steps from its own stain, which is in a room. No hole is above a stain, or any other part of
  another leak's path.

The compiler also checks that only the storm asks a house for its list of leaks or drains it ahead of
time, that only the storm and the water ask whether a square has a hole, and that only the storm asks
how long you soaked one (see package.stet).

## What's only tested

- That the hose wets the patch that you aimed at, and that its water takes the steepest way down. It
  reaches the floor at the times that the storm shows, and the pans that you set catch it and ring.
- Which squares are the chimney and the flashing, that the chimney cuts nothing off, and the way that
  water takes round it.
- The soak time and your longest soak as the storm gives them, and that its replay includes the soak.
- That the house finishes draining when you call the storm, and that "Dripped on floors" is then what
  you'd have got by turning the hose off and waiting.
- That the generator finishes, and that its houses are well built, with sound worn shingles both near
  each shingle hole and elsewhere. In houses 0 to 999 with one leak, the most crowded worn shingle is
  the hole at most one time in five. With flashing, the hole is at flashing in 50 to 75% of those
  houses, it can be at any of the ten squares, and worn shingles don't gather near it.
- That houses can be solved within par. A scripted apprentice, who goes only by what she has seen and
  felt, earns all four stars in a sample of houses with 1 to 4 leaks, with flashing and without. A
  slower one solves them by hosing the ridge, and then each square of flashing. The generator doesn't
  check par, so a very rare house may not allow it.
- That the screen gives nothing away. At each step of random jobs in generated houses, the holes and
  their number, the hidden water, the soaks, and the unseen stains, timbers and shingles are all
  swapped for others. The screen has to stay the same, and so does a key's effect, apart from what
  you feel or hear, or a drip that you see while you keep watch.
- That the advice on soaking is true: runoff arrives within three minutes, never reaches the flashing
  below the chimney, and has opened any hole that it reaches once the sidebar shows eleven.
- That the sidebar and the side view give each surface's latest touch, from either side.
- That `k` keeps watch, and that its message gives the right minutes and the right news.
- That the storm draws just the report's paths, verdicts and stars.
- That stains, old notes and the hose on the roof's plan stand out on a terminal without color.
- How long each action takes, what you can reach and see, what the keys do, and the rest of the
  drawing.
