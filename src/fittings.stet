// What goes through the roof of a flashing house: a chimney and two vents, and the flashing that
// seals them.
import random { Rng }
import ./floorplan { Floorplan }
import ./grid { Direction, Square }
import ./roof

const vent_count = 2

// Both are kept clear of the eaves and the ridge. These are in squares from the nearer eave.
const least_rise = 3
const most_rise = 8

// It's two squares by two, and goes from the floor up through the roof.
pub data Chimney { northwest: Square }

pub data Fittings { chimney: Chimney, vents: List<Square> }

pub fn Chimney.holds(self, square: Square) -> Bool {
  0 <= square.x - @northwest.x <= 1 and 0 <= square.y - @northwest.y <= 1
}

// The column beside the chimney that's nearer the ridge.
pub fn Chimney.uphill_column(self) -> grid.Column {
  if roof.uphill(@northwest.x) is :east { @northwest.x + 2 } else { @northwest.x - 1 }
}

// Whether the square is the chimney's, or touches it, if only at a corner.
fn Chimney.borders(self, square: Square) -> Bool {
  -1 <= square.x - @northwest.x <= 2 and -1 <= square.y - @northwest.y <= 2
}

fn Chimney.shares_side(self, square: Square) -> Bool {
  not @holds(square) and Direction.all.any(side => square.step(side) is some(to) and @holds(to))
}

pub fn Fittings.is_flashing(self, square: Square) -> Bool {
  @vents.has(square) or @chimney.shares_side(square)
}

pub fn is_chimney(fitted: Fittings?, square: Square) -> Bool {
  fitted is some(found) and found.chimney.holds(square)
}

pub fn is_flashing(fitted: Fittings?, square: Square) -> Bool {
  fitted is some(found) and found.is_flashing(square)
}

fn is_mid_slope(x: Int) -> Bool {
  grid.Column.of(x) is some(column) and least_rise <= roof.rise(column) <= most_rise
}

// It fills the bay between two rafters. It has open floor all round, so it cuts nothing off.
fn Chimney.suits(self, plan: Floorplan) -> Bool {
  Square { x, y } = @northwest
  is_mid_slope(x)
    and is_mid_slope(x + 1)
    and y % roof.rafter_spacing == 1
    and not @borders(plan.ladder)
    and plan.rooms.any(room => {
      room.northwest.x < x < room.southeast.x - 1 and room.northwest.y < y < room.southeast.y - 1
    })
}

// It goes between rafters, and isn't over a wall, or the row where the plan has a room's name.
fn suits_vent(square: Square, plan: Floorplan) -> Bool {
  is_mid_slope(square.x)
    and square.y % roof.rafter_spacing != 0
    and square != plan.ladder
    and plan.room_at(square) is some(room)
    and square.y != room.northwest.y
}

pub fn place(edit rng: Rng, plan: Floorplan) -> Fittings {
  claim not result.chimney.holds(plan.ladder)

  squares = grid.all_squares()
  sites = squares.map(northwest => Chimney { northwest }).filter(site => site.suits(plan))
  chimney = rng.choice(sites) else panic("a corner room has space for a chimney")

  // The chimney takes two soaks to test, and each vent one. Par is too short for all four, so the
  // vents go on the other slope, where they seldom feed the same stain.
  across = squares.filter(square => roof.uphill(square.x) != roof.uphill(chimney.northwest.x))
  vents = rng.sample(across.filter(square => suits_vent(square, plan)), vent_count)
  Fittings { chimney, vents }
}
