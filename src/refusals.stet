// What the worker is told when a line is refused.
import ./cutting
import ./describe
import ./flooring
import ./jobs { JobError, StorageError }
import ./measure
import ./names
import ./orders { OrderRefusal }
import ./outline { Fault }
import ./protocol { ParseError }
import ./reply { refused, Reply }
import ./survey { SurveyError }
import ./worksheet { BadOutline, BadProduct, TooEarly }

pub fn of_line(error: ParseError) -> Reply {
  match error {
    :unknown => refused("unknown", "that isn't a command, and help lists them")
    :usage(verb) => refused("usage", verb.usage())
    :bad_pack_size => refused("usage", "a pack holds from 1 to {flooring.max_pack_size} boards")
    :bad_name => refused("usage", "a name is 1 to {names.max_size} letters, digits or hyphens")
    :repeat_too_long => refused("short", "the paper's repeat is longer than its roll")
    :layout_in_a_swap => refused("usage", "each floor keeps its own direction and stagger")
    :bad_length => refused(
      "length",
      "write a length as 3450, 345cm or 3.45m, from 1 to {measure.max_length} whole mm",
    )
  }
}

pub table of_early_command(error: TooEarly) -> Reply {
  :no_height     => refused("order", "give the ceiling's height first")
  :not_in_a_wall => refused("order", "enter a wall first")
  :not_checked   => refused("order", "the outline has to pass check first")
  :not_chosen    => refused("order", "choose the finish first")
}

pub fn of_measurement(error: SurveyError) -> Reply {
  match error {
    :too_many_walls => refused("limit", "a room can have {survey.max_walls} walls")
    :too_many_openings => refused("limit", "a wall can have {survey.max_openings} openings")
    :no_such_wall => refused("missing", "there's no such wall")
    :no_such_opening => refused("missing", "this wall has no such opening")
    :past_the_end(opening, wall_length) => refused(
      "fit",
      "the {describe.opening(opening)} ends at {opening.end()} mm, in a wall of {wall_length} mm",
    )
    :above_the_ceiling(opening, ceiling) => refused(
      "fit",
      "the {describe.opening(opening)} reaches {opening.top()} mm, under a ceiling of {ceiling} mm",
    )
    :overlaps(other) => refused("overlap", "the {describe.opening(other)} is in the way")
  }
}

pub fn of_outline(error: BadOutline) -> Reply {
  code = if error.fault is :crossing(_, _) { "crossing" } else { "open" }
  var advice = describe.advice(error.advice)
  if advice.is_empty() {
    advice.push("no one slip explains it, so type show and go round again")
  }

  refused(code, explain_fault(error.fault), advice)
}

fn explain_fault(fault: Fault) -> Text {
  match fault {
    :too_few_walls => "a room has at least 4 walls"
    :gap(end) => {
      "the walls miss the start by {end.x.abs()} mm along wall 1, and {end.y.abs()} mm across it"
    }
    :last_turn => "the last turn doesn't lead into wall 1"
    :crossing(earlier, later) => "wall {later + 1} runs into wall {earlier + 1}"
  }
}

pub fn of_product(error: BadProduct) -> Reply {
  finish = error.finish.name
  match error.reason {
    :too_long(needed, usable) => refused(
      "short",
      "the {finish} has to give {needed} mm in one piece, and only {usable} mm can be relied on",
    )
    :too_many_pieces => refused("limit", "the {finish} would take over {cutting.max_pieces} pieces")
  }
}

pub fn of_order(error: OrderRefusal) -> Reply {
  match error {
    :unchecked(room) => of_early_command(:not_checked).with_detail("room {room}")
    :unplanned(room, product) => of_product(product).with_detail("room {room}")
  }
}

pub fn of_job(error: JobError) -> Reply {
  match error {
    :no_such_job => refused("missing", "there's no such job")
    :no_such_room => refused("missing", "that job has no such room")
    :no_such_product => refused("missing", "no room of that job has that finish with that name")
    :room_name_taken => refused("taken", "that job already has a room with that name")
    :product_name_taken(room) => refused(
      "taken",
      "that job already has that name for a product with other sizes",
      ["room {room}"],
    )
    :gone => refused("gone", "this room was taken over or forgotten, so type open or new")
    :job_is_full => refused("limit", "a job can have {jobs.max_rooms_in_a_job} rooms")
    :server_is_full => refused("limit", "the server can have {jobs.max_rooms} rooms")
  }
}

pub fn of_storage(error: StorageError) -> Reply {
  outcome = if error.may_have_been_saved { "may not have been" } else { "couldn't be" }
  refused("storage", "that {outcome} saved, so try it again")
}
