# Follow the Drip Uphill

This is a terminal program that trains an apprentice roofer to find leaks. A ceiling stain is seldom
below its hole, so you crawl through a generated attic and trace the water back along rafters, pipes
and seams. Then you mark your repairs, and a test storm shows each leak's real path and any that you
missed.

## Running it

It needs a terminal of at least 80 by 24.

    stet build
    tmp/main                        # a random house with one leak
    tmp/main --house 12 --leaks 2   # the same house every time, with 1 to 4 leaks
    tmp/main --flashing             # a house with a chimney and vents; it works with both of those

## Your first job

Run `tmp/main --house 12`, and press these keys. You are the `@` on the plan.

| Keys | What happens |
|-|-|
| Space | The help closes. The sidebar says that the pantry is stained. |
| Up, Left 6 times, Up, `p` | You walk to the stain (`▒`), and set a pan under it to save the floor. |
| Down, Right 6 times, Down, `u` | You go back to the ladder (`H`), and climb to the attic. |
| Up 5 times, Left 2 times | You reach a nail in a rafter, over a pipe that runs toward the stain. |
| `h`, Right 3 times, `h` | Your helper hoses the roof uphill of the nail. |
| `k` | "You keep watch for 4 min. A drip starts." The hose has found a hole. |
| Right 3 times, `t` | You crawl up the rafter and touch it. It's wet. |
| Right, `t` | Here it's dry. The hole is over the highest wet square, which you just left. |
| Left, `x`, `o` | You mark that square, and turn the hose off. |
| `s`, `y` | The storm traces the leak, and gives you four stars: "A master's job!" |

In other jobs you'll want `d` to climb down, `w` to wait two minutes, and Tab to see your sketch of
another level. Climb to the roof to see the worn shingles (`%`), which narrow the search, and beware
of wood that's still wet from your last test. `?` opens the help, and `q` quits. In the storm, Tab
picks a leak, `r` replays the rain and `n` goes to the next house.

## Stars and harder houses

Fixing every leak earns a star, and without that you get none. You then get one more each for
wasting no repair, keeping the floors dry and finishing within par. Par is 20 minutes, plus 35 for
each leak, plus 30 in a flashing house. A job with more wasted repairs than the house has leaks is
guesswork, and earns one star at most.

If you fix every leak without guesswork, the next house has one more, up to four. Otherwise it has
as many as this one. After you fix four in a plain house comes a flashing house with one, and every
house after that has flashing too.

The flashing (`=`) at the chimney (`#`) and the vents (`V`) can leak, but only after a soak of 3 to 8
minutes without a break. Runoff can take three minutes to arrive, so give flashing eight minutes of
hose, or eleven if it's below the patch. The sidebar counts them. Water goes round the chimney, so
the flashing below it needs the hose right on it.

## What's proved

`stet prove` proves these rules of the game. It doesn't cover what the screen shows, or rule out a
crash or a hang.

- Water comes only from the hose, takes time, and runs downhill along joined surfaces or falls
  straight down. None vanishes on the way, and it never wets the chimney.
- A hole lets water in once it has had its soak, and never before. After eight minutes of hose, a
  touch finds wet timber under any hole in the patch.
- A surface gets wet only when water is on it, and then takes its full time to dry.
- On the plans, a touch changes only the note for your own square and level. Only `x` changes a mark.
- A watch is the same as standing still. It ends when you see a drip start or hear a pan start, or
  else after ten minutes.
- The storm reports every leak, along the house's own way down. A repair counts only on the hole's
  square.
- Stars and the next house follow the rules above. Water that's still on its way to a floor counts
  against you, however soon you call the storm.
- A house has as many leaks as you asked for. Each hole is at a worn shingle or at flashing, off the
  ladder, at least four steps from its stain, and above no other leak's path.

The compiler also checks that only the water and the storm ask where the holes are (see
package.stet).

## What's only tested

`stet test --scripts` tests the rest.

- The proofs take some things as given. These are which key does what, where the hose, the pans, the
  chimney and the flashing are, which way down water picks and how fast it goes, and that timber is
  the first thing under a hole. So are what you can see and reach, how long most actions take, what
  counts as a drip and when a pan rings.
- The plans, the sidebar, the messages and the storm show the right things, with color or without,
  and give nothing away before the storm.
- Runoff arrives within three minutes and misses the flashing below the chimney, and eleven minutes
  of hose opens any hole that it reaches.
- The generator finishes, a numbered house stays the same, and worn shingles don't give a hole away.
- Houses can be solved. A scripted apprentice earns four stars in a sample of every kind. The
  generator doesn't check par, so a very rare house may not allow it.

NOTES.md has the finer rules, and AGENTS.md says where things are in the code.
