// Her notes of what she has felt, as the player sees them.
import random
import ./grid { Square }
import ./harness { Game, arrow, to_the_hole, to_the_ladder }
import ./house
import ./job { Level }
import ./sample { go_to, leaky_lean_to }
import ./screen_parts { Age, note_at, plan_at, plan_row, side_view_at, sidebar_words }
import ./water { Patch }
import ./words

const over_the_hole = Square { x: 10, y: 0 }

// These are lines of the side view.
const ridge_line = 0
const ceiling_line = 5

test "a touch is reported, and noted on the plan" {
  var game = Game.new(leaky_lean_to())
  _ = game.press("u")
  _ = game.walk_to(sample.square(1))
  expect plan_row(game.press("t"), 0).contains("@·")
  screen = game.press("hhwt")
  expect screen.contains("You feel around: rafter wet, plaster dry.")
  expect plan_row(screen, 0).contains("@≈") and screen.contains("wet at 9:")
}

test "feeling a ceiling from the room leaves the attic's old note faded" {
  var game = Game.new(house.generate(12, 1))
  _ = game.press("u{to_the_hole}thh")
  rooms = game.frame_after("{to_the_ladder}d{to_the_hole}t")
  expect note_at(rooms, over_the_hole) == ('·', :fresh)
  expect sidebar_words(rooms.text()).contains("plaster dry at 9:11")
  expect note_at(game.frame_after("\t"), over_the_hole) == ('·', :faded)
}

test "a touch in the rooms isn't noted on the attic's plan, nor one in the attic on the rooms'" {
  by_the_ladder = Square { x: 9, y: 4 }
  var game = Game.new(house.generate(12, 1))
  expect note_at(game.frame_after("{to_the_hole}t\t"), over_the_hole) is none

  attic = game.frame_after("{to_the_ladder}u{arrow(:north)}t")
  expect note_at(attic, by_the_ladder) == ('·', :fresh)

  rooms = game.frame_after("\t\t")
  expect note_at(rooms, over_the_hole) == ('·', :fresh) and note_at(rooms, by_the_ladder) is none
}

const wettest_first: List<(Text, Char)> = [("wet", '≈'), ("damp", '~'), ("dry", '·')]

// The note for the wettest surface that these words tell of.
fn wettest(report: Str) -> Char {
  (wettest_first.first_where(((feel, _)) => report.contains(feel)) else panic("she felt nothing")).1
}

// A plain model. What each touch's message says goes on that level's plan, and fades with a test.
test "each plan shows just what she last felt on its own level" (number: u32, has_flashing: Bool) {
  set_time_limit(120s)
  var rng = random.new(number), game = Game.new(house.generate(number, 1, has_flashing))
  var model = Map<(Level, Square), (Char, Age)>()
  leak = copy game.state.job.house.secret_leaks()[0]
  for _ in 0..8 {
    if rng.chance(0.3) {
      game.state.perform(:start_hose(Patch { center: leak.entry }))
      for _, edit note in model { note.1 = :faded }
    }

    if rng.chance(0.2) { _ = game.press("o" + "w".repeat(rng.below(30))) }

    // With so few squares, she often comes back to one from another level.
    level = Level.all[rng.below(3)]
    at = if level is :rooms or rng.chance(0.6) { leak.stain } else { leak.entry }
    go_to(edit game.state.job, level, at)
    _ = game.press("t")
    model[(level, at)] = (wettest(game.state.message), :fresh)

    for sketch in Level.all {
      game.state.sketch = sketch
      frame = game.frame_after("")
      for square in [leak.stain, leak.entry] {
        // A drip that she can see is drawn over a note.
        if sketch == level and game.state.job.sees_drip(square) { continue }
        expect note_at(frame, square) == model.get((sketch, square))
      }
    }
  }
}

test "the sidebar and the side view give a ceiling's latest touch, from either side" {
  (first, second) = each((Level.rooms, Level.attic), (Level.attic, Level.rooms))
  stain = Square { x: 3, y: 3 }
  var game = Game.new(house.generate(12, 1))
  go_to(edit game.state.job, first, stain)
  expect game.press("t").contains("ceiling seam dry")

  game.state.perform(:start_hose(Patch { center: over_the_hole }))
  _ = game.press("wwwwwwo")
  go_to(edit game.state.job, second, stain)
  expect game.press("t").contains("ceiling seam wet")
  latest = "ceiling seam wet at {words.clock(game.state.job.water.now)}"

  go_to(edit game.state.job, first, stain)
  screen = game.press("")
  expect sidebar_words(screen).contains(latest)
  expect side_view_at(screen, stain.x)[ceiling_line].ends_with("≈")
}

test "the side view shows the timber's note, though the shingles over it have a later one" {
  var game = Game.new(house.generate(12, 1))
  screen = game.press("u{to_the_hole}t{to_the_ladder}u{to_the_hole}hht")
  expect plan_at(screen, over_the_hole) == "@≈"
  expect sidebar_words(screen).contains("shingles ← wet at 9:11")
  expect side_view_at(screen, over_the_hole.x)[ridge_line] == "@·"
}
