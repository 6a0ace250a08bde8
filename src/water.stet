// The hose's water as it moves through a house, one tick at a time, and the dampness that it
// leaves.
part draining

import ./grid { Square }
import ./house { House, Leak }
import ./soaks { Soaks }
import ./structure { Material, Spot }
import ./timing { seconds_in }

// Where the hose is aimed: a square and the eight around it. It wets those that aren't the chimney.
pub data Patch { center: Square }

pub data Drop { spot: Spot, leaves_at: Int }

pub data Move { from: Spot, to: Spot }

// A surface feels wet for the first third of its drying time, and damp for the rest.
pub type Dampness = dry | damp | wet

pub type Water {
  pub readonly now: Size = 0,
  pub readonly drops: List<Drop> = [],
  // The latest tick at which each spot had water on it.
  pub readonly last_wet: Map<Spot, Size> = Map(),
  // Where the drips of the latest tick landed, or would have but for a pan.
  pub readonly landings: List<Spot> = [],
  // The ticks in which water reached the owner's floor.
  pub readonly spilled_ticks: Size = 0,
  soaks: Soaks = Soaks.new(),
}
  claim every drop in @drops { drop.spot.layer is not :roof or drop.leaves_at <= @now + 1 }
  claim every _, tick in @last_wet { tick <= @now }
  claim every drop in @drops { @last_wet.has(drop.spot) }
  claim (@spilled_ticks > 0) == has_floor(@last_wet)

pub spec fn has_floor(wetted: Map<Spot, Size>) -> Bool {
  any spot, _ in wetted { spot.layer is :floor }
}

pub fn Patch.covers(self, square: Square) -> Bool {
  claim result
    == (@center.x - 1 <= square.x <= @center.x + 1 and @center.y - 1 <= square.y <= @center.y + 1)

  (square.x - @center.x).abs() <= 1 and (square.y - @center.y).abs() <= 1
}

pub fn Patch.wets(self, home: House, square: Square) -> Bool {
  @covers(square) and not home.is_chimney(square)
}

fn Patch.spots(self, home: House) -> List<Spot> {
  claim every spot in result { spot.layer is :roof and @wets(home, spot.square) }
  claim every square: Square {
    not @wets(home, square) or result.has(Spot { square, layer: :roof })
  }

  grid.all_squares().filter(square => @wets(home, square)).map(on_roof)
}

fn Move.is_drip(self) -> Bool { @from.square == @to.square }

// Whether all the water indoors, and all that it has ever wetted, is on the house's leaks' paths.
pub spec fn Water.keeps_to_paths(self, home: House) -> Bool {
  (every drop in @drops { home.is_exposed(drop.spot) })
    and every spot, _ in @last_wet { home.is_exposed(spot) }
}

// Water moves at most one square at a time, so it can't have crossed a chimney that it never
// wetted.
pub spec fn Water.avoids_chimney(self, home: House) -> Bool {
  every spot, _ in @last_wet { not home.is_chimney(spot.square) }
}

spec fn Water.is_on(self, spot: Spot) -> Bool { @drops.any(drop => drop.spot == spot) }

fn on_roof(square: Square) -> Spot { Spot { square, layer: :roof } }

pub fn Water.longest_soak(self, square: Square) -> Size { @soaks.longest(square) }

// Whether all that the patch wets has had water on it for the last `ticks` ticks, or longer.
pub spec fn Water.has_soaked(self, home: House, patch: Patch, ticks: Int) -> Bool {
  ticks == 0 or every square: Square {
    if patch.wets(home, square) { @is_on(on_roof(square)) and @soaks.ticks(square) >= ticks }
  }
}

pub fn Water.new() -> Water { Water {} }

// Whether the clock, and each spot's last wetting, are no earlier than they were in `before`.
pub spec fn Water.follows(self, before: Water) -> Bool {
  @now >= before.now
    and every spot, then in before.last_wet { @last_wet.has(spot) and @last_wet[spot] >= then }
}

// The drying times that the rules promise. They don't come from Material's table, so that a slip
// there breaks a claim.
spec fn promised_drying_seconds(material: Material) -> Int {
  60 * match material {
    :boards | :board_seam | :rafter => 60
    :ceiling_seam | :plaster => 90
    :floor => 30
    :pipe | :shingles | :flashing => 10
  }
}

// How a spot has to feel. It's wet for the ticks that end in the first third.
pub spec fn Water.promised_feel(self, spot: Spot, material: Material) -> Dampness {
  then = @last_wet.get(spot) else return :dry
  seconds = seconds_in(@now - then)
  if seconds >= promised_drying_seconds(material) { return :dry }
  if 3 * (seconds + seconds_in(1)) <= promised_drying_seconds(material) { :wet } else { :damp }
}

pub fn Water.dampness(self, spot: Spot, material: Material) -> Dampness {
  claim result == @promised_feel(spot, material)

  since = @now - (@last_wet.get(spot) else return :dry)
  if since < material.drying / 3 { :wet } else if since < material.drying { :damp } else { :dry }
}

// Whether this many ticks make up the leak's soak time.
spec fn is_time_up(leak: Leak, soaked_ticks: Int) -> Bool {
  seconds_in(soaked_ticks) >= 60 * leak.soak_minutes
}

spec fn has_opened(home: House, soaked: Soaks, spot: Spot) -> Bool {
  spot.layer is :roof and any leak in home.secret_leaks() {
    leak.entry == spot.square and is_time_up(leak, soaked.ticks(spot.square))
  }
}

// At a hole that has had its soak, some of the water goes in and the rest runs on down the roof.
spec fn leads_to(home: House, soaked: Soaks, from: Spot, to: Spot) -> Bool {
  home.structure.next(from) == to
    or (has_opened(home, soaked, from) and home.structure.fall_from(from) == to)
}

spec fn is_caught(covered: [Spot], from: Spot, to: Spot) -> Bool {
  to.square == from.square and covered.has(to)
}

// Whether water goes from one spot to the next, and doesn't drip into a pan on the way.
spec fn flows_to(home: House, soaked: Soaks, covered: [Spot], from: Spot, to: Spot) -> Bool {
  leads_to(home, soaked, from, to) and not is_caught(covered, from, to)
}

fn moves_from(home: House, soaked: Soaks, from: Spot) -> List<Move> {
  claim every to: Spot {
    result.has(Move { from, to }) == leads_to(home, soaked, from, to)
  }

  claim every move in result { move.from == from and home.structure.allows(from, move.to) }
  claim if home.is_exposed(from) {
    every move in result { home.is_exposed(move.to) }
  }

  var moves = List<Move>()
  if home.structure.next(from) is some(to) { moves.push(Move { from, to }) }
  if from.layer is :roof
      and home.lets_in(from.square, soaked.ticks(from.square))
      and home.structure.fall_from(from) is some(to) {
    moves.push(Move { from, to })
  }

  moves
}

// Whether one of these drops was due to leave by `now`, and could have gone straight to `spot`.
spec fn can_feed(drops: [Drop], now: Int, home: House, spot: Spot) -> Bool {
  any drop in drops {
    drop.leaves_at <= now and home.structure.allows(drop.spot, spot)
  }
}

fn Water.due_moves(self, home: House) -> List<Move> {
  claim every move in result { can_feed(@drops, @now, home, move.to) }
  claim every move in result { home.structure.has(move.to) }
  claim every move in result {
    @is_on(move.from) and leads_to(home, @soaks, move.from, move.to)
  }

  claim every drop in @drops {
    every to: Spot {
      if drop.leaves_at <= @now and leads_to(home, @soaks, drop.spot, to) {
        result.has(Move { from: drop.spot, to })
      }
    }
  }

  claim if every drop in @drops { home.is_exposed(drop.spot) } {
    every move in result { home.is_exposed(move.to) }
  }

  var moves = List<Move>()
  for drop in @drops {
    if drop.leaves_at <= @now { moves.append(moves_from(home, @soaks, drop.spot)) }
  }

  moves
}

// A pan keeps drips off the spots in `covered`, but not water that runs there along a surface.
pub fn Water.tick(edit self, home: House, hose: Patch?, covered: [Spot]) {
  claim @now == old @now + 1

  // Water only comes from the hose, or by one legal move from where it already was.
  claim every drop in @drops {
    (old @drops).has(drop)
      or (drop.spot.layer is :roof and hose is some(patch) and patch.covers(drop.spot.square))
      or can_feed(old @drops, @now, home, drop.spot)
  }

  // With the hose off, it only goes where the house leads it, and never gets past a pan.
  claim if hose is none {
    every drop in @drops {
      (old @drops).has(drop)
        or any source in old @drops { flows_to(home, old @soaks, covered, source.spot, drop.spot) }
    }
  }

  // None is lost. A drop stays until it's due, and then goes on, unless it drips into a pan.
  claim every drop in old @drops { drop.leaves_at <= @now or @drops.has(drop) }
  claim every drop in old @drops {
    every to: Spot {
      if drop.leaves_at <= @now and flows_to(home, old @soaks, covered, drop.spot, to) {
        @is_on(to)
      }
    }
  }

  // The hose wets the whole of its patch, but for the chimney.
  claim every square: Square {
    if hose is some(patch) and patch.covers(square) and not home.is_chimney(square) {
      @is_on(Spot { square, layer: :roof })
    }
  }

  // It gets in nowhere but at a hole.
  claim if (old self).keeps_to_paths(home) { @keeps_to_paths(home) }

  claim if (old self).avoids_chimney(home) { @avoids_chimney(home) }

  // A soak goes on for as long as water is on the square, and any break starts it again.
  claim every square: Square {
    @soaks.ticks(square) == if @is_on(on_roof(square)) { (old @soaks).ticks(square) + 1 } else { 0 }
  }

  claim every square: Square {
    @longest_soak(square) == max((old self).longest_soak(square), @soaks.ticks(square))
  }

  // Wherever the hose is, nothing gets indoors through a hole whose soak time isn't up.
  claim every drop in @drops {
    drop.spot.layer is :roof or (old @drops).has(drop) or any source in old @drops {
      flows_to(home, old @soaks, covered, source.spot, drop.spot)
        and (source.spot.layer is not :roof or has_opened(home, old @soaks, source.spot))
    }
  }

  // Once it's up, water on the hole always gets in.
  claim every drop in old @drops {
    if has_opened(home, old @soaks, drop.spot)
        and home.structure.fall_from(drop.spot) is some(under) {
      @is_on(under) or covered.has(under)
    }
  }

  // Water that has just arrived can't go on until a later tick.
  claim every drop in @drops { drop.leaves_at > @now }

  // A spot gets wet just when water is on it, and nothing else changes how long it has been drying.
  claim every spot: Spot {
    @last_wet.get(spot) == if @is_on(spot) { @now } else { (old @last_wet).get(spot) }
  }

  @now += 1
  moves = @due_moves(home)
  @landings = moves.filter(move => move.is_drip()).map(move => move.to)
  reached = reached_spots(home, moves, hose, covered)
  if reached.any(spot => spot.layer is :floor) { @spilled_ticks += 1 }
  move_drops(edit @drops, home, reached, @now)
  mark_wet(edit @last_wet, @drops, @now)
  @soaks.count(roof_squares(@drops))
}

// Where water arrives in a tick: by the moves that no pan catches, and from the hose.
fn reached_spots(home: House, moves: [Move], hose: Patch?, covered: [Spot]) -> List<Spot> {
  claim every spot: Spot {
    result.has(spot)
      == ((any move in moves { move.to == spot and not is_caught(covered, move.from, spot) })
        or (spot.layer is :roof and hose is some(patch) and patch.wets(home, spot.square)))
  }

  var reached =
    moves.filter(move => not (move.is_drip() and covered.has(move.to))).map(move => move.to)
  if hose is some(patch) { reached.append(patch.spots(home)) }
  reached
}

// The drops that were due have left, and each spot that was reached has a new one.
fn move_drops(edit drops: List<Drop>, home: House, reached: [Spot], now: Size) {
  claim every drop in old drops { drop.leaves_at <= now or drops.has(drop) }
  claim every spot in reached { drops.any(drop => drop.spot == spot) }
  claim every drop in drops { drop.leaves_at > now }
  claim every drop in drops {
    (old drops).has(drop)
      or (reached.has(drop.spot) and (drop.spot.layer is not :roof or drop.leaves_at == now + 1))
  }

  drops.retain(drop => drop.leaves_at > now)
  for spot in reached {
    drops.push_unique(Drop { spot, leaves_at: now + home.structure.at(spot).material.crossing })
  }
}

fn mark_wet(edit last_wet: Map<Spot, Size>, drops: [Drop], now: Size) {
  claim every spot: Spot {
    last_wet.get(spot)
      == if drops.any(drop => drop.spot == spot) { now } else { (old last_wet).get(spot) }
  }

  for drop in drops { last_wet[drop.spot] = now }
}

fn roof_squares(drops: [Drop]) -> List<Square> {
  claim every square: Square {
    result.has(square) == drops.any(drop => drop.spot == on_roof(square))
  }

  drops.filter(drop => drop.spot.layer is :roof).map(drop => drop.spot.square)
}
