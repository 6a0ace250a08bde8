// The job that README.md walks through. Change the two together.
import ./harness { Game, arrow }
import ./house
import ./screen_parts { message, sidebar_words }

test "the first job goes from the stain to four stars" {
  (up, down, left, right) = (arrow(:north), arrow(:south), arrow(:west), arrow(:east))
  var game = Game.new(house.generate(12, 1))
  game.state.mode = :reading_help
  expect game.press(" ").contains("Stained: pantry")

  at_stain = game.press("{up}{left.repeat(6)}{up}p")
  expect at_stain.contains("@▒") and at_stain.contains("You set pan A here.")
  expect game.press("{down}{right.repeat(6)}{down}u").contains("You crawl into the attic.")
  expect sidebar_words(game.press(up.repeat(5) + left.repeat(2))).contains("nail in rafter pipe ↓")
  expect game.press("h{right.repeat(3)}h").contains("Water's on!")
  expect message(game.press("k")) == "You keep watch for 4 min. A drip starts."
  expect game.press("{right.repeat(3)}t").contains("You feel around: rafter wet")
  expect game.press("{right}t").contains("You feel around: rafter dry")
  expect game.press("{left}xo").contains("Hose: off")

  storm = game.sit_out_storm()
  expect storm.count("★") == 4 and storm.contains("A master's job!")
}
