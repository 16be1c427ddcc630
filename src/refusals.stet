// What the worker is told when a line is refused.
import ./measure
import ./protocol { ParseError }
import ./reply { refused, Reply }
import ./survey { SurveyError }

pub fn of_line(error: ParseError) -> Reply {
  match error {
    :unknown => refused("unknown", "that isn't a command, and help lists them")
    :usage(verb) => refused("usage", verb.usage())
    :bad_length => refused(
      "length",
      "write a length as 3450, 345cm or 3.45m, from 1 to {measure.max_length} whole mm",
    )
  }
}

pub fn of_measurement(error: SurveyError) -> Reply {
  match error {
    :too_many_walls => refused("limit", "a room can have {survey.max_walls} walls")
  }
}
