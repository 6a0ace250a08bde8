// The state of the interface, and what the player can do to it. It knows nothing of keys or cells.
import ./grid { Direction, Square }
import ./house { House }
import ./job { Job, Level }
import ./storm { Outcome, Report }
import ./water { Patch }
import ./words

pub type Command =
  | walk(Direction)
  | climb_up
  | climb_down
  | touch
  | start_hose(Patch)
  | stop_hose
  | wait
  | keep_watch
  | toggle_pan
  | toggle_repair

// The storm as it plays. `selected` is the leak that's being explained.
pub data Replay { report: Report, tick: Int = 0, selected: Size = 0 }

// These end the job for good, so they're asked about first.
pub type Ending = storm | quit

pub type Mode = working | aiming(Patch) | reading_help | confirming(Ending) | storm(Replay)

pub data App {
  job: Job,
  mode: Mode = :working,
  // The level that's drawn. She can look back at her sketch of one that she isn't on.
  sketch: Level = :rooms,
  message: Text,
}

// Whether the storm, if it's showing, is the verdict on this job.
pub spec fn App.reports_truly(self) -> Bool {
  if @mode is :storm(replay) { replay.report == storm.assess(@job) } else { true }
}

pub fn App.new(take home: House) -> App {
  App { message: words.welcome(home.has_flashing()), job: Job.new(home) }
}

pub fn App.perform(edit self, command: Command) {
  // Only the command to mark changes a mark, and then just the one where she stands.
  claim every square: Square {
    (@job.repairs.has(square) != (old @job.repairs).has(square))
      == (command is :toggle_repair and old @job.level is not :rooms and square == old @job.square)
  }

  claim command is :toggle_repair or @job.repairs == old @job.repairs
  claim @job.continues(old @job) and @mode is :working

  @mode = :working
  started_at = @job.water.now
  @message = @carry_out(command) catch refusal { words.refusal(refusal) }
  for pan in @job.pans {
    if pan.spell is some(spell) and spell.first > started_at {
      @message = "{words.pan_rings(pan.letter)} {@message}"
    }
  }

  @sketch = @job.level
}

// Returns what to tell the player.
fn App.carry_out(edit self, command: Command) -> Text {
  match command {
    :walk(direction) => {
      @job.walk(direction)
      ""
    }
    :climb_up => {
      @job.climb_up()
      words.arrival(@job.level, @job.house.has_flashing())
    }
    :climb_down => {
      @job.climb_down()
      words.arrival(@job.level, @job.house.has_flashing())
    }
    :touch => {
      @job.touch()
      words.touch_report(@job)
    }
    :start_hose(patch) => {
      @job.start_hose(patch)
      words.water_on(@job.house.has_flashing())
    }
    :stop_hose => {
      @job.stop_hose()
      words.water_off
    }
    :wait => {
      @job.wait()
      words.wait_report
    }
    :keep_watch => {
      started_at = @job.water.now
      news = @job.keep_watch()
      words.watch_report(@job.water.now - started_at, news)
    }
    :toggle_pan => {
      @job.toggle_pan()
      words.pan_report(@job)
    }
    :toggle_repair => {
      @job.toggle_repair()
      words.repair_report(@job)
    }
  }
}

pub fn App.flip_sketch(edit self) { @sketch = Level.all[(Int(@sketch) + 1) % Level.all.size] }

pub fn App.start_aiming(edit self) { @mode = :aiming(Patch { center: @job.square }) }

pub fn App.move_aim(edit self, direction: Direction) {
  if @mode is :aiming(patch) and patch.center.step(direction) is some(center) {
    @mode = :aiming(Patch { center })
  }
}

// The first leak that she missed is the one that she has most to learn from.
pub fn App.start_storm(edit self) {
  claim identical(@job, old @job)
  claim @mode is :storm(_) and @reports_truly()

  report = storm.assess(@job)
  selected = report.outcomes.find_where(outcome => not outcome.is_fixed) else 0
  @mode = :storm(Replay { report, selected })
}

pub fn App.next_house(self, report: Report) -> House {
  claim result.secret_leaks().size == report.next_leak_count()
  claim result.has_flashing() == report.next_has_flashing()

  house.generate(@job.house.number +% 1, report.next_leak_count(), report.next_has_flashing())
}

pub fn Replay.outcome(self) -> read Outcome { @report.outcomes[@selected] }

pub fn Replay.is_over(self) -> Bool { @tick >= @report.storm_ticks() }

pub fn Replay.select_next(edit self) { @selected = (@selected + 1) % @report.outcomes.size }
