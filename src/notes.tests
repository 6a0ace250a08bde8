// Her notes of what she has felt, as the player sees them.
import ./grid { Square }
import ./house
import ./view { Game, arrow, note_at }

const over_the_hole = Square { x: 10, y: 0 }

// These go between house 12's ladder and the square of its hole, in the rooms or the attic.
const to_the_hole = arrow(:north).repeat(5) + arrow(:east)
const to_the_ladder = arrow(:west) + arrow(:south).repeat(5)

test "feeling a ceiling from the room leaves the attic's old note faded" {
  var game = Game.new(house.generate(12, 1))
  _ = game.press("u{to_the_hole}thh")
  rooms = game.frame_after("{to_the_ladder}d{to_the_hole}t")
  expect note_at(rooms, over_the_hole) == ('·', :fresh)
  expect view.sidebar_words(rooms.text()).contains("plaster dry at 9:11")
  expect note_at(game.frame_after("\t"), over_the_hole) == ('·', :faded)
}

test "a touch in the rooms isn't noted on the attic's plan, nor one in the attic on the rooms'" {
  by_the_ladder = Square { x: 9, y: 4 }
  var game = Game.new(house.generate(12, 1))
  expect note_at(game.frame_after("{to_the_hole}t\t"), over_the_hole) is none

  attic = game.frame_after("{to_the_ladder}u{arrow(:north)}t")
  expect note_at(attic, by_the_ladder) == ('·', :fresh)

  rooms = game.frame_after("\t\t")
  expect note_at(rooms, over_the_hole) == ('·', :fresh) and note_at(rooms, by_the_ladder) is none
}
