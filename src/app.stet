// The state of the interface, and what the player can do to it. It knows nothing of keys or cells.
import ./grid { Direction }
import ./house { House }
import ./job { Job }

pub type Command = walk(Direction) | climb_up | climb_down

pub data App { job: Job, message: Text }

pub fn App.new(take home: House) -> App {
  App {
    job: Job.new(home),
    message: "Find the stains, and then climb the ladder (H) to the attic.",
  }
}

pub fn App.perform(edit self, command: Command) {
  @message.clear()
  @carry_out(command) catch refusal { @message = refusal.message }
}

fn App.carry_out(edit self, command: Command) {
  match command {
    :walk(direction) => @job.walk(direction)
    :climb_up => @job.climb_up()
    :climb_down => @job.climb_down()
  }
}
