// What the screen says of the hose.
import ./house
import ./view { Game, arrow }

// The sidebar's line about the hose.
fn hose_line(screen: Str) -> Text {
  "Hose: " + (screen.lines()[3].cut_text("Hose: ").1 else panic("it's the fourth line")).trim()
}

test "the sidebar counts whole minutes of hose, whatever the clock says" {
  var game = Game.new(house.generate(36, 1, has_flashing: true))
  screen = game.press("u{arrow(:west).repeat(6)}tph{arrow(:west)}h")
  expect hose_line(screen) == "Hose: 0 min, since 9:05"

  early = game.press("wwwttp")
  expect early.lines()[0].ends_with("9:13") and hose_line(early) == "Hose: 7 min, since 9:05"
  expect hose_line(game.press("pt")) == "Hose: 8 min, since 9:05"
  expect game.press("t").contains("You feel around: board seam wet")
  expect hose_line(game.press("hh")) == "Hose: 0 min, since 9:15"
}
