// Houses that several modules' tests share.
import random
import ./fittings { Fittings }
import ./floorplan { Floorplan }
import ./grid { Direction, Square }
import ./house { House }
import ./job { Job, Level }
import ./structure { Layer, Material, Spot, Structure, Surface }

pub fn square(x: grid.Column) -> Square { Square { x, y: 0 } }

pub fn squares(places: [(Int, Int)]) -> List<Square> { places.map(((x, y)) => Square { x, y }) }

pub fn spot(x: grid.Column, layer: Layer) -> Spot { Spot { square: square(x), layer } }

fn sloping(material: Material, height: Int) -> Surface {
  Surface { material, height, open_sides: [Direction.east, Direction.west] }
}

// One row of six squares. The roof falls to the east, and its rafter has a nail at 3. Under that, a
// pipe falls back to the west and ends at 2.
pub fn lean_to() -> Structure {
  var surfaces = Map<Spot, Surface>()
  for x in 0..6 {
    surfaces[spot(x, :roof)] = sloping(:shingles, 5000 - 100 * x)
    surfaces[spot(x, :framing)] = Surface { ..sloping(:rafter, 4950 - 100 * x), has_nail: x == 3 }
    surfaces[spot(x, :ceiling)] = Surface { material: :plaster, height: 2400 }
    surfaces[spot(x, :floor)] = Surface { material: :floor, height: 0 }
  }

  for x in 2..5 { surfaces[spot(x, :plumbing)] = sloping(:pipe, 3000 + 10 * x) }
  Structure { surfaces }
}

// House 1, with the lean-to in place of its northwest corner, and one hole, at 1.
pub fn leaky_lean_to() -> House {
  home = house.generate(1, 1)
  var built = home.structure
  built.surfaces.retain((at, _) => at.square.y > 0 or at.layer is not :plumbing)
  for at, surface in lean_to().surfaces { built.surfaces[at] = surface }
  built.surfaces[spot(5, :roof)].open_sides = [:west]
  house.rebuilt(home, built, [square(1)])
}

// A random floorplan, with a chimney and vents that suit it. It has its own stream of numbers, so
// that a test can build the structure from the same seed.
pub fn placed(seed: u32) -> (Floorplan, Fittings) {
  var rng = random.stream(seed, 1)
  plan = floorplan.generate(edit rng)
  fitted = fittings.place(edit rng, plan)
  (plan, fitted)
}

pub fn chimney_squares(home: House) -> List<Square> {
  grid.all_squares().filter(at => home.is_chimney(at))
}

pub fn vent_squares(home: House) -> List<Square> {
  grid.all_squares().filter(at => home.is_vent(at))
}

pub fn flashing_squares(home: House) -> List<Square> {
  grid.all_squares().filter(at => home.is_flashing(at))
}

// The shortest way for her to get to a square on her level.
pub fn way_to(work: Job, goal: Square) -> List<Direction> {
  var ways = Map<Square, List<Direction>>(), edge = Deque<Square>()
  ways[work.square] = []
  edge.push_back(work.square)
  while not ways.has(goal) {
    from = edge.pop_front() else panic("there's no way there")
    for direction in Direction.all {
      to = from.step(direction) else continue
      if ways.has(to) or work.house.is_chimney(to) { continue }
      if work.level is :rooms and work.house.plan.is_wall(to) { continue }
      ways[to] = ways[from] + [direction]
      edge.push_back(to)
    }
  }

  ways[goal]
}

pub fn go_to(edit work: Job, level: Level, goal: Square) {
  if work.level != level {
    for direction in way_to(work, work.house.plan.ladder) { work.walk(direction) }
    while Int(work.level) < Int(level) { work.climb_up() }
    while Int(work.level) > Int(level) { work.climb_down() }
  }

  for direction in way_to(work, goal) { work.walk(direction) }
}
