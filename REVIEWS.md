# Reviews

Every bug below has since been fixed, and the owner has settled every question. NOTES.md has today's
rules.

## Independent review, 2027-01-08

**Tried.** I read the code, the claims and the guards against SPEC.md and NOTES.md. I played the
built program with and without color, and gave it bad options, a hangup, and 36,000 random keys,
pastes and clicks at sizes from 0 by 0 to 500 by 300. I ran `stet test --for 2m`, and swept generated
houses for the rules about holes and par. Nothing panicked or hung.

### Bugs, both fixed
1. **A hole could be above another leak's trail.** `--house 252 --leaks 2` had one right over the
   other leak's stain, and house 93 one over its pipe. NOTES.md rules that out, and README.md called
   it proved, but the claim only covered timbers. It hit 2% of houses with two leaks, and 12% with
   four.
2. **Without color, the plan lost findings.** With `NO_COLOR=1`, touching a stain wiped it off the
   plan, and a note didn't fade when the next test began, as NOTES.md says that it does.

### For the owner to decide
The spec is silent on these, so the review left them as they were. The owner has since settled them
all, and NOTES.md has today's rules.

1. **Should marking every worn shingle earn three stars?** It did in all of 1,000 houses with one
   leak and 1,000 with four, with no hose and no touch. The verdict is "A journeyman's job", and the
   next house is harder. A limit on repairs, or time for each, would stop it.
2. **Should the roof give the hole away so often?** Decoys are centered on a hole. So the worn
   shingle with the most others within four steps was the hole in 45% of 5,000 one-leak houses, where
   a blind guess gets about 5%. Moving each cluster off center would help, and would change the roof
   of every numbered house.
3. **Should water that's on its way cost the star for dry floors?** In house 12 you can hose the
   hole, mark it and call the storm with the hose on and no pan set, and earn all four stars. The
   storm could let the house drain first.
4. **Should par depend on the house?** The scripted apprentice averages 22 of 55 minutes with one
   leak, and 55 of 160 with four. But she needs all 55 in house 915694, the worst of the first
   million.
5. **Should a mark stop the hose?** It doesn't, so she can't check a repair before the storm. This is
   NOTES.md's first question.

Two small things are also left. "Press any key" ignores keys with a modifier, such as Shift-Tab. And
Esc with another key within 50 ms is read as Alt, so both are dropped.

## Independent review, 2027-01-09

**Tried.** I read the code and the claims against SPEC.md, NOTES.md and the ticket on keeping watch,
looking hardest at watches, soaks, draining and the drawing. I played the built program, gave it bad
options, and sent it 48,000 random keys, pastes and clicks, with and without flashing and color, at
sizes from 1 by 1 to 300 by 100. In houses 0 to 9,999 with four leaks, plain and flashing, every path
ends on a floor, and the storm's longest account of a leak is short enough for its two lines. Nothing
panicked or hung. Squares below are (column, row), from 0.

### Bug
1. **Touching a ceiling from the room marks the attic's square as freshly dry, though its rafter is
   wet.** Run `--house 12`, and close the help.
   - Press `u`, Up five times, Right, `t`, `h` and `h`. She has felt the dry rafter under the hole at
     (10, 0), and started the hose on it. Her note fades, as it should.
   - Press Left, Down five times, `d`, Up five times, Right, `t` and Tab. She has felt the ceiling
     and the floor in the room below, and is looking at her sketch of the attic.

   The note at (10, 0) should still be faded, since she hasn't touched that rafter in this test.
   NOTES.md says that a note shows the wettest surface of its square as it was when she touched it,
   and fades when the next test begins. Instead it's a bright `·`, just as if she had felt the rafter
   in this test and found it dry. That rafter is wet, and is the very square that she's looking for.
   The sidebar and the storm stay right, and touching the rafter again mends the note.

### For the owner to decide
1. **Should a watch say "Nothing new" while water drips out of her sight?** This is NOTES.md's open
   question, and it can cost a star. In house 12, stand in the attic at (11, 0), hose (10, 0) and
   press `k`. It says "You keep watch for 10 min. Nothing new.", though a drip started four squares
   away, and the water has reached the floor. The ticket says "a drip", and so does the help.
   README.md says that she has to see it, but nothing in the game does.
2. **Should the side view show shingles and the timber under them in one cell?** The timber's note
   wins, however old it is. In house 12, touch (10, 0) in the attic, then hose it and touch it on the
   roof. The roof's plan says wet, and the side view's roof line still says dry.

## Second independent review, 2027-01-09

**Tried.** I read the code again, and then looked where the last review didn't.
- The terminal: Ctrl-Z and `fg` in the help, while aiming and in the storm, and shrinking the window
  in the storm. Piped input and output, a dumb or unset `TERM`, the C locale, keypad arrows, Num Lock
  and bytes that aren't UTF-8.
- Long jobs: 2,500 watches with the hose on took two seconds, and memory didn't grow. The house after
  4294967295 is house 0.
- Solving: the scripted apprentice earned four stars in houses 2,000,000 to 2,003,999, with each
  number of leaks, plain and flashing. The slower one solved the last 1,296 houses with four leaks,
  plain and flashing.
- Following the screen's own advice to the letter, and playing without color.

**I found no new bug.** The last review's bug is still open.

### For the owner to decide
Each case starts with the help closed. Squares are (column, row), from 0.

1. **Should the clock show eight minutes of hose when there have been fewer?** It drops the seconds,
   so a test that looks long enough can clear flashing that leaks. Run `--house 36 --flashing`, whose
   hole is at the vent at (3, 5). Press `u`, Left six times, `t`, `p`, `h`, Left and `h`, and then
   `w` three times, `t`, `t` and `p`. The sidebar says "Hose: on since 9:05" at 9:13. Press `o`, `w`
   and `t`, and the timber under the hole is dry. The storm says "Needs 8 min of water; your longest
   was 7 min." The hose had run for seven and a quarter.
2. **Should the help say that runoff needs longer than eight minutes of hose?** It recommends a high
   patch, and "Water's on!" says that eight minutes opens any hole. But those only start when the
   runoff arrives. In the same house, press `u`, Left six times, `h`, Right eight times, `h`, `w` four
   times and `t`. After eight and a half minutes of hose, the timber under the hole is dry. Press `o`,
   `w`, `w` and `t`, and it's wet. Nor does the help say that water from above never reaches the
   flashing below the chimney, though README.md does, and she can see it from the roof.
3. **Should the roof's sketch show the hose without color?** On the east slope it doesn't. With
   `NO_COLOR=1`, run `--house 12`, and press `h`, Right eight times, `h`, `w` and Tab twice. The sketch
   is just as it is with the hose off. NOTES.md only promises that stains and fading show.

One small thing is also left. At 80 by 24, three pans that start together can push the end of a
message off the screen. Run `--house 988 --leaks 3`, and put a pan under each stain. From the attic's
ladder, hose (12, 11), wait four times and climb. All three are announced, but the hint about worn
shingles ends at "but most …".
