// The work on one room.
import ./describe
import ./measure { Length }
import ./protocol { JobCommand, Verb }
import ./reply { ok, Reply }
import ./survey { Survey }

pub type Job { survey: Survey }

pub fn Job.new(height: Length) -> Job { Job { survey: Survey(height) } }

// What the worker is asked for next.
pub fn Job.prompt(self) -> Text { "wall {@survey.walls.size + 1}: {Verb.wall.usage()}" }

pub fn Job.set_height(edit self, height: Length) { @survey.set_height(height) }

pub fn Job.run(edit self, command: JobCommand) -> Reply {
  match command {
    :add_wall(leg) => {
      @survey.add_wall(leg)
      ok(describe.wall(@survey.walls.size - 1, leg))
    }
    :show => ok("the ceiling is {@survey.height} mm high", describe.measurements(@survey))
  }
}
