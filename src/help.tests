// The help: that it fits the screen, and the keys that close it.
import extra/tui { Key }
import ./harness { Game }
import ./house
import ./sample { leaky_lean_to }
import ./screen_parts { message }
import ./words

test "the help fits the screen, and the key that closes it does nothing else" {
  var game = Game.new(leaky_lean_to())
  screen = game.press("?")
  expect words.help(false).lines().all(line => screen.contains(line))
    and screen.contains("Press any key.")
  expect screen.contains("more wasted repairs than the house has leaks")
  expect game.press("u").contains("Rooms") and game.state.mode is :working
}

test "in a flashing house, the help and the messages explain flashing, and fit the screen" {
  var game = Game.new(house.generate(12, 1, has_flashing: true))
  for keys in ["", "hh", "uu"] {
    shown = message(game.press(keys))
    expect shown == game.state.message and shown.lower_ascii().contains("flashing")
    expect keys != "" or shown.contains("Eight minutes of water opens any hole.")
    expect keys != "hh" or shown.contains("eight unbroken minutes, or eleven below the patch.")
  }

  screen = game.press("?")
  expect (words.help(false).lines() + words.help(true).lines()).all(line => screen.contains(line))
  expect screen.contains("Eight minutes of water opens any hole")
  expect screen.contains("Follow the Drip Uphill") and screen.contains("Press any key.")
}

test "Shift-Tab, Shift-Up and the keypad's middle key close the help, and do nothing else" {
  var game = Game.new(leaky_lean_to())
  before = game.press("")
  _ = game.press("?")
  expect game.press(each("\x1b[Z", "\x1b[1;2A", "\x1b[E")) == before
}

test "any key closes the help and does nothing else, but for Ctrl-C and Ctrl-Z" (drawn: Key) {
  set_time_limit(120s)
  var working = Game.new(leaky_lean_to())
  before = working.press("u")
  _ = working.press("?")
  for key in [drawn, :char('c'), :char('z')] {
    for mods in tui.Mods.all {
      var game = Game { state: working.state }
      _ = game.press("")
      game.session.send_event(:key(key, mods))
      screen = game.press("")
      if mods is :ctrl and key is :char('c' | 'z') {
        expect game.state.mode is :reading_help and game.session.has_quit() == (key is :char('c'))
      } else {
        expect screen == before and not game.session.has_quit()
      }
    }
  }
}
