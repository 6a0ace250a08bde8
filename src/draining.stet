// What becomes of the water once the hose is off, and the proof that draining it finds every spill.
part of water

// Whether water has a way from here to a floor, past the pans, with no hole to go through.
spec fn flows_to_floor(home: House, covered: [Spot], from: Spot) -> Bool {
  decreases (home.structure.surfaces.get(from)?.height else 0) - Int.min_value()

  from.layer is :floor or any to: Spot {
    home.structure.next(from) == to
      and not is_caught(covered, from, to)
      and flows_to_floor(home, covered, to)
  }
}

// With the hose off, the water on the roof runs down one square in each tick.
spec fn Water.will_be_on(self, home: House, square: Square, ticks: Int) -> Bool {
  if ticks <= 0 { return @is_on(on_roof(square)) }
  any from: Square {
    home.structure.next(on_roof(from)) == on_roof(square) and @will_be_on(home, from, ticks - 1)
  }
}

spec fn Water.will_have_soaked(self, home: House, square: Square, ticks: Int) -> Int {
  if ticks <= 0 { return @soaks.ticks(square) }
  if @will_be_on(home, square, ticks) { @will_have_soaked(home, square, ticks - 1) + 1 } else { 0 }
}

// A number of ticks, however large.
spec data Wait { ticks: Int }

// Whether, after this wait, water will be on the hole and have soaked it for long enough.
spec fn Water.will_open(self, home: House, leak: Leak, wait: Wait) -> Bool {
  wait.ticks >= 0
    and @will_be_on(home, leak.entry, wait.ticks)
    and is_time_up(leak, @will_have_soaked(home, leak.entry, wait.ticks))
}

spec fn Water.ever_opens(self, home: House, leak: Leak) -> Bool {
  any wait: Wait { @will_open(home, leak, wait) }
}

spec fn leaks_to_floor(home: House, covered: [Spot], leak: Leak) -> Bool {
  home.structure.fall_from(on_roof(leak.entry)) is some(under)
    and not covered.has(under)
    and flows_to_floor(home, covered, under)
}

// Whether any of this water has reached a floor, or will if the pans stay over `covered`.
pub spec fn Water.ever_spills(self, home: House, covered: [Spot]) -> Bool {
  has_floor(@last_wet)
    or (any drop in @drops { flows_to_floor(home, covered, drop.spot) })
    or any leak in home.secret_leaks() {
      leaks_to_floor(home, covered, leak) and @ever_opens(home, leak)
    }
}

// Whether the roof's water in `later` is this water, one tick further down.
spec fn Water.runs_off_to(self, later: Water, home: House) -> Bool {
  every square: Square {
    later.is_on(on_roof(square)) == @will_be_on(home, square, 1)
      and later.soaks.ticks(square) == @will_have_soaked(home, square, 1)
  }
}

proof fn same_forecast(water: Water, later: Water, home: House, ticks: Int) {
  require water.runs_off_to(later, home) and ticks >= 0
  claim every square: Square {
    later.will_be_on(home, square, ticks) == water.will_be_on(home, square, ticks + 1)
  }

  claim every square: Square {
    later.will_have_soaked(home, square, ticks) == water.will_have_soaked(home, square, ticks + 1)
  }

  if ticks > 0 { same_forecast(water, later, home, ticks - 1) }
}

proof fn opens_now_or_later(water: Water, later: Water, home: House, leak: Leak) {
  require water.runs_off_to(later, home)
  claim water.ever_opens(home, leak)
    == (water.will_open(home, leak, Wait { ticks: 0 }) or later.ever_opens(home, leak))

  prove every wait: Wait {
    if later.will_open(home, leak, wait) { water.ever_opens(home, leak) }
  } by {
    if later.will_open(home, leak, wait) { same_forecast(water, later, home, wait.ticks) }
  }

  prove every wait: Wait {
    if wait.ticks > 0 and water.will_open(home, leak, wait) { later.ever_opens(home, leak) }
  } by {
    if wait.ticks > 0 and water.will_open(home, leak, wait) {
      same_forecast(water, later, home, wait.ticks - 1)
    }
  }
}

// Water only gets to a square of the roof by running down from another, and no pan can stop it.
proof fn roof_feeds_roof(home: House, soaked: Soaks, covered: [Spot], from: Spot, square: Square) {
  claim flows_to(home, soaked, covered, from, on_roof(square))
    == (from == on_roof(from.square) and home.structure.next(from) == on_roof(square))
}

proof fn dry_roof_stays_dry(water: Water, home: House, ticks: Int) {
  require water.drops.is_empty()
  claim every square: Square { not water.will_be_on(home, square, ticks) }

  if ticks > 0 { dry_roof_stays_dry(water, home, ticks - 1) }
}

// A tick with the hose off brings the spill nearer, but doesn't change whether there is one.
fn Water.drain_a_tick(edit self, home: House, covered: [Spot]) {
  claim @ever_spills(home, covered) == (old self).ever_spills(home, covered)
  claim if (old self).avoids_chimney(home) { @avoids_chimney(home) }

  spec before = self
  @tick(home, none, covered)

  // The roof's water has done as forecast, so the same holes will open, but for those that just
  // did.
  prove every drop in @drops {
    if drop.spot.layer is :roof { before.will_be_on(home, drop.spot.square, 1) }
  } by {
    if drop.spot.layer is :roof {
      prove every source in before.drops {
        if flows_to(home, before.soaks, covered, source.spot, drop.spot) {
          before.will_be_on(home, drop.spot.square, 1)
        }
      } by {
        roof_feeds_roof(home, before.soaks, covered, source.spot, drop.spot.square)
      }
    }
  }

  prove every square: Square {
    @is_on(on_roof(square)) == before.will_be_on(home, square, 1)
  }

  prove every leak in home.secret_leaks() {
    before.ever_opens(home, leak)
      == (before.will_open(home, leak, Wait { ticks: 0 }) or @ever_opens(home, leak))
  } by {
    opens_now_or_later(before, self, home, leak)
  }

  // Water that has moved has a way to a floor just if it had one before.
  prove every source in before.drops {
    every to: Spot {
      if flows_to(home, before.soaks, covered, source.spot, to)
          and flows_to_floor(home, covered, to) {
        before.ever_spills(home, covered)
      }
    }
  }

  prove every leak in home.secret_leaks() {
    if leaks_to_floor(home, covered, leak) and before.will_open(home, leak, Wait { ticks: 0 }) {
      @ever_spills(home, covered)
    }
  }

  prove every drop in @drops {
    if flows_to_floor(home, covered, drop.spot) { before.ever_spills(home, covered) }
  }

  prove if has_floor(@last_wet) { before.ever_spills(home, covered) }
}

// The water once it has all run its course with the hose off. That ends, since it only goes down.
pub fn Water.drained(self, home: House, covered: [Spot]) -> Water {
  claim (result.spilled_ticks > 0) == @ever_spills(home, covered)
  claim if @avoids_chimney(home) { result.avoids_chimney(home) }

  var water = self
  while not water.drops.is_empty() {
    invariant water.ever_spills(home, covered) == @ever_spills(home, covered)

    water.drain_a_tick(home, covered)
  }

  prove every wait: Wait {
    every square: Square { not water.will_be_on(home, square, wait.ticks) }
  } by {
    dry_roof_stays_dry(water, home, wait.ticks)
  }

  water
}
