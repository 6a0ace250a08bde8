// What the game says: its help, messages, refusals, questions and verdicts. Only titles, labels and
// legends are elsewhere, beside what they name.
import ./grid { Square }
import ./house { House }
import ./job { Job, Level, News, Refusal }
import ./storm { Outcome }
import ./structure { Spot }
import ./timing { minute, minutes_rounded_down, minutes_rounded_up }

const start_of_day = 9 * 60

pub fn clock(tick: Int) -> Text {
  minutes = start_of_day + minutes_rounded_down(tick)
  "{minutes / 60 % 24}:{(minutes % 60).zero_pad(2)}"
}

pub fn time_rounded_up(ticks: Int) -> Text { "{minutes_rounded_up(ticks)} min" }

// A surface, with an arrow for the way that it falls.
pub fn surface(home: House, spot: Spot) -> Text {
  found = home.structure.at(spot)
  if found.has_nail { return "nail in {found.material.title}" }
  to = home.structure.run_from(spot) else return found.material.title
  "{found.material.title} {arrow(to.square.x - spot.square.x, to.square.y - spot.square.y)}"
}

table arrow(dx: Int, dy: Int) -> Char {
  1  | _ => '→'
  -1 | _ => '←'
  _  | 1 => '↓'
  _  | _ => '↑'
}

pub fn plan_title(home: House, subject: Str) -> Text {
  subject + if home.has_flashing() { " - flashing house" } else { "" }
}

const help_on_water = """
  A ceiling stain is seldom right below its hole. Water creeps down boards
  and rafters, turns at seams, drips from nails, and rides along pipes.
  """

const help_on_steps = """
  1. Walk the rooms (arrows) to find the stains. Set a pan (p) under each.
  2. Climb the ladder (u, d), and work out what could feed each stain.
  3. Have your helper hose a patch of roof (h). Wait (w), or keep watch (k)
     for a drip. The roof below gets wet too, so a high patch tests more.
     A watch only notices a drip in your sight. You hear pans from anywhere.
  4. Touch the timbers (t), and follow the wet uphill. The hole is over
     the highest wet one. Turn the hose off (o) when you're done.
  5. Mark that very square (x), and call the test storm (s). Don't guess:
     with more wasted repairs than the house has leaks, you earn one star
     at most, and don't move up to a harder house.
  """

const help_on_clues = """
  Wood stays wet for an hour after a test, and pipes for ten minutes. Only
  a drip or a ringing pan shows that water is running now. The roof's worn
  shingles narrow the search. One stain can have two leaks behind it.
  """

const help_on_flashing = """
  The flashing (=) at the chimney (#) and the vents (V) can leak too, but
  only after a soak, from the hose or its runoff. Any break starts the count
  again. Eight minutes of water opens any hole, so wait before you touch.
  Runoff can take three minutes to arrive, so allow eleven below the patch.
  The flashing below the chimney needs the hose right on it.
  """

// A flashing house's help has only one row to spare for a blank line.
pub fn help(has_flashing: Bool) -> Text {
  paragraphs = [help_on_water, help_on_steps, help_on_clues]
  if has_flashing {
    "{paragraphs.join("\n")}\n\n{help_on_flashing}"
  } else {
    paragraphs.join("\n\n")
  }
}

pub fn too_small(least_columns: Int, least_rows: Int) -> Text {
  "Make the terminal at least {least_columns} by {least_rows}, or press q to quit."
}

pub table welcome(has_flashing: Bool) -> Str {
  false => "Find the stains, and then climb the ladder (H) to the attic. Press ? for help."
  true  => "This house has flashing at its chimney (#) and vents (V), which leaks only after a soak. Eight minutes of water opens any hole. Press ? for help."
}

pub table refusal(reason: Refusal) -> Str {
  :wall              => "There's a wall in the way."
  :chimney           => "The chimney is in the way."
  :edge              => "That's the edge of the house."
  :off_ladder        => "You need to be at the ladder to climb."
  :no_such_level     => "The ladder goes no further."
  :hose_is_off       => "The hose is already off."
  :pan_on_roof       => "A pan would only slide off the roof."
  :out_of_pans       => "All three pans are out. Stand at one and press p to pick it up."
  :roof_out_of_reach => "You can only mark the roof from the attic or from on top."
}

pub const aiming = "Aim the hose with the arrows. Enter or h starts the water, and Esc cancels."

pub table water_on(has_flashing: Bool) -> Str {
  false => "\"Water's on!\" It runs down the roof from that patch, and takes a while to show inside."
  true  => "\"Water's on!\" Give flashing eight unbroken minutes, or eleven below the patch."
}

pub const water_off = "\"Water's off!\" What's already inside will keep coming for a while."

pub table arrival(level: Level, has_flashing: Bool) -> Str {
  :rooms | _     => "You're back in the rooms."
  :attic | _     => "You crawl into the attic. The ridge runs down the middle, and rafters fall away from it."
  :roof  | false => "You climb out on the roof. Every hole is at a worn shingle (%), but most of those are sound."
  :roof  | true  => "You climb out on the roof. Every hole is at a worn shingle (%) or at flashing (=)."
}

pub fn touch_report(work: Job) -> Text {
  findings = work.spots_in_reach().map(spot => {
    "{work.house.structure.at(spot).material.title} {work.notes[spot].feel.name}"
  })

  "You feel around: {findings.join(", ")}."
}

pub fn pan_report(work: Job) -> Text {
  if work.pan_at(work.level, work.square) is some(pan) {
    "You set pan {pan.letter} here. You'll hear it from anywhere."
  } else {
    "You pick up the pan and empty it."
  }
}

pub fn pan_rings(letter: Char) -> Text { "Plink! Pan {letter} starts to ring." }

pub fn repair_report(work: Job) -> Text {
  if work.repairs.has(work.square) {
    "You chalk this square for repair. When you've marked every leak, press s for the storm."
  } else {
    "You rub out the mark."
  }
}

pub const wait_report = "You wait two minutes."

// A pan that starts to ring is announced whatever she was doing, so it isn't mentioned here.
pub fn watch_report(ticks: Int, news: News) -> Text {
  "You keep watch for {time_rounded_up(ticks)}." + match news {
    :pan => ""
    :drip => " A drip starts."
    :nothing => " Nothing new that you can see or hear."
  }
}

pub fn storm_question(repairs: Int) -> Text {
  "Make {repairs.with_noun("repair", "repairs")} and call the test storm?"
}

pub const quit_question = "Walk off the job? It isn't saved."

// What the owner reports.
pub fn stained_rooms(home: House) -> Text {
  home.plan.rooms.filter(room => home.is_stained(room)).map(room => room.name).join(", ")
}

pub fn room(home: House, stain: Square) -> Text {
  (home.plan.room_at(stain) else panic("a stain is in a room")).name
}

// How her repairs did against a leak, and the surfaces that its water crosses.
pub fn debrief(work: Job, outcome: Outcome, wasted_repairs: [Square]) -> Text {
  leak = outcome.leak
  nearest = wasted_repairs.map(repair => repair.steps_to(leak.entry)).min()

  // A flashing hole's soak has to fit on the first line too.
  nearest_try = if leak.needs_soak() { "Nearest try:" } else { "Your nearest try is" }
  opening = match nearest {
    _ if outcome.is_fixed => "Fixed."
    some(steps) => "{nearest_try} {steps.with_noun("square", "squares")} off."
    none => "You didn't find this one."
  }

  var surfaces = leak.route[1..].map(stop => work.house.structure.at(stop.spot).material.title)
  surfaces.dedup()
  took = if outcome.is_fixed { "took" } else { "takes" }
  time = time_rounded_up(leak.route[leak.route.size - 1].ticks)
  way = "Water {took} {time}: {surfaces.join(" → ")}."
  if leak.needs_soak() { "{opening} {soak_report(outcome)}\n{way}" } else { "{opening} {way}" }
}

// Her longest is rounded down, so it's only enough if the hole did open.
fn soak_report(outcome: Outcome) -> Text {
  longest = minutes_rounded_down(outcome.longest_soak)
  "Needs {outcome.leak.soak_minutes} min of water; your longest was {longest} min."
}

pub table verdict(stars: Int, is_guesswork: Bool) -> Str {
  0 | _    => "The owner calls back. Stars need every leak fixed."
  _ | true => "Too many wasted repairs to earn more stars."
  1 | _    => "Dry, at a price."
  2 | _    => "A sound day's work."
  3 | _    => "A journeyman's job."
  _ | _    => "A master's job!"
}

expect clock(0) == "9:00"
  and clock(65 * minute + 3) == "10:05"
  and clock(15 * 60 * minute) == "0:00"
