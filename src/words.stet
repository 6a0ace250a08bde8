// How times, surfaces and findings are put into words.
import ./grid { Square }
import ./house { House }
import ./job { Job, Level, News }
import ./storm { Outcome }
import ./structure { Spot, minute }

const start_of_day = 9 * 60

pub fn clock(tick: Int) -> Text {
  minutes = start_of_day + tick / minute
  "{minutes / 60 % 24}:{(minutes % 60).zero_pad(2)}"
}

pub fn minutes(ticks: Int) -> Text { "{ticks.ceil_div(minute)} min" }

// A surface, with an arrow for the way that it falls.
pub fn surface(home: House, spot: Spot) -> Text {
  found = home.structure.at(spot)
  if found.has_nail { return "nail in {found.material.title}" }
  to = home.structure.run_from(spot) else return found.material.title
  "{found.material.title} {arrow(to.square.x - spot.square.x, to.square.y - spot.square.y)}"
}

table arrow(dx: Int, dy: Int) -> Char {
  1  | _ => '→'
  -1 | _ => '←'
  _  | 1 => '↓'
  _  | _ => '↑'
}

pub fn plan_title(home: House, subject: Str) -> Text {
  subject + if home.has_flashing() { " - flashing house" } else { "" }
}

pub table welcome(has_flashing: Bool) -> Str {
  false => "Find the stains, and then climb the ladder (H) to the attic. Press ? for help."
  true  => "This house has flashing at its chimney (#) and vents (V), which leaks only after a soak. Eight minutes of water opens any hole. Press ? for help."
}

pub table water_on(has_flashing: Bool) -> Str {
  false => "\"Water's on!\" It runs down the roof from that patch, and takes a while to show inside."
  true  => "\"Water's on!\" Give flashing eight unbroken minutes, or eleven below the patch."
}

pub table arrival(level: Level, has_flashing: Bool) -> Str {
  :rooms | _     => "You're back in the rooms."
  :attic | _     => "You crawl into the attic. The ridge runs down the middle, and rafters fall away from it."
  :roof  | false => "You climb out on the roof. Every hole is at a worn shingle (%), but most of those are sound."
  :roof  | true  => "You climb out on the roof. Every hole is at a worn shingle (%) or at flashing (=)."
}

pub fn touch_report(work: Job) -> Text {
  findings = work.spots_in_reach().map(spot => {
    "{work.house.structure.at(spot).material.title} {work.notes[spot].feel.name}"
  })

  "You feel around: {findings.join(", ")}."
}

// A pan that starts to ring is announced whatever she was doing, so it isn't mentioned here.
pub fn watch_report(ticks: Int, news: News) -> Text {
  "You keep watch for {minutes(ticks)}." + match news {
    :pan => ""
    :drip => " A drip starts."
    :nothing => " Nothing new that you can see or hear."
  }
}

// What the owner reports.
pub fn stained_rooms(home: House) -> Text {
  home.plan.rooms.filter(room => home.is_stained(room)).map(room => room.name).join(", ")
}

pub fn room(home: House, stain: Square) -> Text {
  (home.plan.room_at(stain) else panic("a stain is in a room")).name
}

// How her repairs did against a leak, and the surfaces that its water crosses.
pub fn debrief(work: Job, outcome: Outcome, wasted_repairs: [Square]) -> Text {
  leak = outcome.leak
  nearest = wasted_repairs.map(repair => repair.steps_to(leak.entry)).min()

  // A slow leak's soak has to fit on the first line too.
  nearest_try = if leak.is_slow() { "Nearest try:" } else { "Your nearest try is" }
  opening = match nearest {
    _ if outcome.is_fixed => "Fixed."
    some(steps) => "{nearest_try} {steps.with_noun("square", "squares")} off."
    none => "You didn't find this one."
  }

  var surfaces = leak.route[1..].map(stop => work.house.structure.at(stop.spot).material.title)
  surfaces.dedup()
  took = if outcome.is_fixed { "took" } else { "takes" }
  way = "Water {took} {minutes(leak.route[leak.route.size - 1].ticks)}: {surfaces.join(" → ")}."
  if leak.is_slow() { "{opening} {soak_report(outcome)}\n{way}" } else { "{opening} {way}" }
}

// Her longest is rounded down, so it's only enough if the hole did open.
fn soak_report(outcome: Outcome) -> Text {
  longest = outcome.longest_soak / minute
  "Needs {outcome.leak.soak_minutes} min of water; your longest was {longest} min."
}

pub table verdict(stars: Int, is_guesswork: Bool) -> Str {
  0 | _    => "The owner calls back. Stars need every leak fixed."
  _ | true => "Too many wasted repairs to earn more stars."
  1 | _    => "Dry, at a price."
  2 | _    => "A sound day's work."
  3 | _    => "A journeyman's job."
  _ | _    => "A master's job!"
}

expect clock(0) == "9:00"
  and clock(65 * minute + 3) == "10:05"
  and clock(15 * 60 * minute) == "0:00"
