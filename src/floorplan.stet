// The rooms under the ceiling: two rows of three, with walls one square thick between them.
import random { Rng }
import ./grid { Square }

const room_names: List<Text> = [
  "kitchen", "parlor", "bedroom", "nursery", "study", "bath", "pantry", "den", "library",
]

// Both corners are inside the room.
pub data Room { name: Text, northwest: Square, southeast: Square }

// The ladder goes up through the attic to a hatch in the roof.
pub data Floorplan { rooms: List<Room>, doors: List<Square>, ladder: Square }

pub fn Room.holds(self, square: Square) -> Bool {
  @northwest.x <= square.x <= @southeast.x and @northwest.y <= square.y <= @southeast.y
}

// Whether the square is in the room, or in one of its walls or doorways.
pub fn Room.borders(self, square: Square) -> Bool {
  @northwest.x - 1 <= square.x <= @southeast.x + 1
    and @northwest.y - 1 <= square.y <= @southeast.y + 1
}

// Returns none for a wall or a doorway.
pub fn Floorplan.room_at(self, square: Square) -> read Room? {
  @rooms.first_where(room => room.holds(square))
}

pub fn Floorplan.is_wall(self, square: Square) -> Bool {
  @room_at(square) is none and not @doors.has(square)
}

pub fn generate(edit rng: Rng) -> Floorplan {
  var names = rng.sample(room_names, 6), rooms = List<Room>(), doors = List<Square>()
  middle = rng.between(5, 7)
  for (north, south) in [(0, middle - 1), (middle + 1, grid.depth - 1)] {
    first = rng.between(6, 8)
    second = rng.between(15, 17)
    for (west, east) in [(0, first - 1), (first + 1, second - 1), (second + 1, grid.width - 1)] {
      rooms.push(Room {
        name: names.pop() else panic("there's a name for each room"),
        northwest: Square { x: west, y: north },
        southeast: Square { x: east, y: south },
      })
    }

    for x in [first, second] {
      doors.push(Square { x, y: rng.between(north + 1, south - 1) })
    }
  }

  // These columns stay clear of the walls that meet the middle one.
  for (low, high) in [(1, 5), (9, 14), (18, 22)] {
    doors.push(Square { x: rng.between(low, high), y: middle })
  }

  ladder = Square {
    x: rng.between(9, 14),
    y: if rng.chance(0.5) { middle - 2 } else { middle + 2 },
  }

  Floorplan { rooms, doors, ladder }
}
