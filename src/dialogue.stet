// One worker's conversation: a line goes in, and a reply and the next question come out.
import server/saved_state
import ./describe
import ./doubts
import ./jobs { Address, database, Hold, Interrupted, JobError, StorageError }
import ./names { Name }
import ./orders { OrderRefusal }
import ./protocol { Command, ParseError, RoomCommand, Verb }
import ./refusals
import ./reply { ok, Reply }
import ./saving
import ./survey { SurveyError }
import ./swaps { Swap }
import ./worksheet { BadOutline, BadProduct, SavedRoom, TooEarly, Worksheet }

// After a swap, `sheet`'s finishes may be out of date, so whatever uses them gets the stored ones.
pub type Dialogue {
  sheet: Worksheet? = none,  // There's none until the ceiling's height is known.
  hold: Hold? = none,        // There's none unless the room is saved.
  pub readonly is_over: Bool = false,
}

pub fn Dialogue.new() -> Dialogue { Dialogue {} }

pub fn Dialogue.greeting(self) -> Text {
  @with_prompt(ok("room measuring", [
    "Start in a corner, and walk along each wall in turn.",
    "Lengths are in mm, unless they end in cm or m. Type help for the commands.",
  ]))
}

pub fn Dialogue.respond(edit self, line: [u8]) -> Text {
  // Whatever the line holds, the worker loses nothing unless the reply says OK.
  claim (succeeds and result.starts_with("OK ")) or self == old self

  if line.trim().is_empty() { return @with_prompt(ok("still here")) }
  answer = @run(protocol.parse(line)) catch e {
    match e {
      ParseError(error) => refusals.of_line(error)
      TooEarly(error) => refusals.of_early_command(error)
      SurveyError(error) => refusals.of_measurement(error)
      BadOutline(error) => refusals.of_outline(error)
      BadProduct(error) => refusals.of_product(error)
      OrderRefusal(error) => refusals.of_order(error)
      JobError(error) => refusals.of_job(error)
      StorageError(error) => refusals.of_storage(error)
      Interrupted(error) => fail error
    }
  }

  if @is_over { answer.lines() } else { @with_prompt(answer) }
}

pub fn Dialogue.export(self) -> Reply? { @sheet?.export() }

pub fn Dialogue.with_prompt(self, answer: Reply) -> Text {
  claim if answer.is_ok() { result.starts_with("OK ") }

  prompt = @sheet?.prompt() else "ceiling: {Verb.height.usage()}"
  "{answer.lines()}? {prompt}\n"
}

spec fn has_caught_up(before: Worksheet?, after: Worksheet, stored: SavedRoom) -> Bool {
  before is some(was)
    and after.saved().survey == was.saved().survey
    and after.saved().is_checked == was.saved().is_checked
    and after.saved().chosen == stored.chosen
}

fn Dialogue.run(edit self, command: Command) -> Reply {
  claim if succeeds { result.is_ok() } else { self == old self }

  // A saved room doesn't change until the store has accepted that very change from its holder,
  // except to catch up with the finishes that are stored for it.
  claim if command is :room(_) and @hold is some(hold) and @sheet is some(sheet) {
    (old @sheet)?.saved() == sheet.saved()
      or (any saving.write(by, room, _) returned _ { by == hold and room == sheet.saved() })
      or any jobs.Jobs.held_room(_, by) returned stored {
        by == hold and has_caught_up(old @sheet, sheet, stored)
      }
  }

  // A finish is written only by the line that chooses or skips it, so no other can undo a swap.
  claim before saving.write(_, _, change) {
    match command {
      :room(:choose(choice)) => change == :finish(choice.product.finish())
      :room(:skip(skipped)) => change == :finish(skipped)
      else => change is not :finish(_)
    }
  }

  match command {
    :room(room_command) => @work_on_room(room_command)
    :save(address) => @save(address)
    :open(address) => @open(address)
    :jobs => list_jobs()
    :rooms(job) => list_rooms(job)
    :forget(address) => {
      jobs.change((edit saved, _) => saved.forget(address))
      ok("forgot {address.0} {address.1}")
    }
    :order(job) => {
      order = orders.for_job(job)
      ok("order for {job}: {describe.room_count(order.room_count)}", describe.order(order))
    }
    :swap(job, wanted) => swap_product(job, wanted)
    :new => {
      @sheet = none
      @hold = none
      ok("new room")
    }
    :help => ok("commands", Verb.all.map(verb => "{verb.usage()} - {protocol.purpose(verb)}"))
    :quit => {
      @is_over = true
      ok("goodbye")
    }
  }
}

// ## The room at hand

fn Dialogue.check_hold(self) {
  if @hold is some(hold) { database.state().check_hold(hold) }
}

fn Dialogue.work_on_room(edit self, command: RoomCommand) -> Reply {
  (next, answer) = match (@sheet, command) {
    (some(sheet), _) => saving.run_and_save(sheet, @hold, command)
    (none, :set_height(height)) => saving.run_and_save(Worksheet(height), @hold, command)
    (none, _) => fail TooEarly.no_height
  }

  @sheet = next
  answer
}

fn Dialogue.save(edit self, address: Address) -> Reply {
  @check_hold()
  sheet = @sheet else fail TooEarly.no_height
  @hold = jobs.change((edit saved, _) => {
    // The original is read in this change, so that a copy can't miss a swap.
    room = if @hold is some(hold) { saved.held_room(hold) } else { Frozen.of(sheet.saved()) }
    saved.add(address, room, jobs.new_token())
  })

  ok("saved as {address.0} {address.1}")
}

fn Dialogue.open(edit self, address: Address) -> Reply {
  (hold, room) = jobs.change((edit saved, edit tx) => {
    tx.allow_when_full()  // A server that's short of memory can still open what it has.
    saved.take_over(address, jobs.new_token())
  })

  @sheet = worksheet.restore(room)
  @hold = hold
  ok("opened {address.0} {address.1}: {describe.saved_room(room)}")
}

// ## Whole jobs

fn list_jobs() -> Reply {
  lines = database.state().list().map(((job, count)) => "{job}: {describe.room_count(count)}")
  ok(lines.size.with_noun("job", "jobs"), lines)
}

fn list_rooms(job: Name) -> Reply {
  rooms = database.state().rooms_of(job)
  lines = rooms.map(((name, room)) => "{name}: {describe.saved_room(room)}")
  ok("{job}: {describe.room_count(rooms.size)}", lines)
}

fn swap_product(job: Name, wanted: Swap) -> Reply {
  // The whole swap is one change, which the store has accepted before the OK.
  claim saved_state.Database.change.calls.size <= 1
  claim if succeeds { saved_state.Database.change returned _ }
  claim if succeeds {
    any jobs.Jobs.swap(_, in_job, made) returned _ { in_job == job and made == wanted }
  }

  rooms = jobs.change((edit saved, _) => saved.swap(job, wanted))
  ok(
    "swapped {wanted.old_name} in {describe.room_count(rooms.size)}: {rooms.join(", ")}",
    describe.doubted(doubts.about_product(wanted.product)),
  )
}
