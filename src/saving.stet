// How a command about the room at hand is run and saved, without undoing a swap.
//
// A swap changes a saved room's finishes behind its holder's back, even while one of their commands
// is under way. So a command starts from the finishes that are stored, and when it's saved, it
// writes no finish but the one that it chose or skipped.
import cores
import server/saved_state
import ./jobs { database, Hold, Interrupted }
import ./protocol { RoomCommand }
import ./reply { Reply }
import ./shopping { Finish }
import ./worksheet { SavedRoom, Worksheet }

// What a command alters of a saved room.
pub type RoomChange = measurements_or_check | finish(Finish)

// Returns none if there's nothing to save. Entering a wall undoes the room's check.
pub fn change_made_by(command: RoomCommand) -> RoomChange? {
  match command {
    :set_height(_) | :add_wall(_) | :correct(_) => :measurements_or_check
    :add_opening(_) | :remove_opening(_) | :enter(_) | :check => :measurements_or_check
    :choose(choice) => :finish(choice.product.finish())
    :skip(finish) => :finish(finish)
    :leave | :plan(_) | :estimate | :show | :export => none
  }
}

// Returns the worker's next sheet and their reply. A room with no `hold` isn't saved.
pub fn run_and_save(sheet: Worksheet, hold: Hold?, command: RoomCommand) -> (Worksheet, Reply) {
  holder = hold else return run(sheet, command)
  stored = database.state().held_room(holder)
  (next, answer) = run(sheet, command, stored)

  // This saves even a room that looks unchanged, since a change that failed may be on the disk.
  if change_made_by(command) is some(change) { write(holder, Frozen.of(next.saved()), change) }
  (next, answer)
}

// ## Running the command

// A large plan takes a tenth of a second, so it's worked out where it can't hold up other workers.
// That costs a second copy of the room, which is more than a new height takes.
fn run(
  sheet: Worksheet,
  command: RoomCommand,
  stored: Frozen<SavedRoom>? = none,
) -> (Worksheet, Reply) {
  claim if succeeds { result.1.is_ok() }

  // A command that isn't saved only catches up with the stored finishes.
  claim if succeeds and change_made_by(command) is none and stored is some(room) {
    result.0.saved().survey == sheet.saved().survey
      and result.0.saved().is_checked == sheet.saved().is_checked
      and result.0.saved().chosen == room.chosen
  }

  if command is :set_height(_) { return run_on_draft(sheet, command, stored) }
  cores.compute(() => run_on_draft(sheet, command, stored)) else fail Interrupted {}
}

fn run_on_draft(
  take draft: Worksheet,
  command: RoomCommand,
  stored: Frozen<SavedRoom>?,
) -> (Worksheet, Reply) {
  if stored is some(room) { draft.copy_finishes(room) }
  answer = draft.run(command)
  (draft, answer)
}

// ## Saving its change

pub fn write(hold: Hold, room: Frozen<SavedRoom>, change: RoomChange) {
  claim if succeeds {
    any jobs.Jobs.update(_, by, value, made) returned _ {
      by == hold and value == room and made == change
    }
  }

  claim if succeeds { saved_state.Database.change returned _ }

  jobs.change((edit saved, _) => saved.update(hold, room, change))
}

// Returns what `Jobs.update` puts in place of `stored`, which may have had a swap since the command
// began. That's the holder's `room`, with the stored finishes that the change isn't about.
pub fn merged(stored: SavedRoom, room: Frozen<SavedRoom>, change: RoomChange) -> Frozen<SavedRoom> {
  var chosen = copy stored.chosen
  if change is :finish(finish) {
    match room.chosen.get(finish) {
      some(choice) => chosen[finish] = choice
      none => _ = chosen.swap_remove(finish)
    }
  }

  // Copying a large room's measurements is only worth it after a swap.
  // allow(slow-guard): a room has at most three finishes.
  if chosen == room.chosen { room } else { Frozen.of(SavedRoom { ..room.value, chosen }) }
}
