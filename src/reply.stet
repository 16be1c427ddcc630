// The form of a reply: a status line, and then any details, which are indented.

pub type Reply { status: Text, details: List<Text> }

pub spec fn Reply.is_ok(self) -> Bool { @status.starts_with("OK ") }

pub fn ok(summary: Str, take details: List<Text> = []) -> Reply {
  claim result.is_ok()

  Reply { status: "OK {summary}", details }
}

// `code` is one word for a program to match on, and `reason` is for a person.
pub fn refused(code: Str, reason: Str, take details: List<Text> = []) -> Reply {
  Reply { status: "ERR {code}: {reason}", details }
}

pub fn Reply.lines(self) -> Text {
  claim if @is_ok() { result.starts_with("OK ") }

  var text = "{@status}\n"
  for detail in @details { text.add("  {detail}\n") }
  text
}

pub fn Reply.with_detail(take self, take detail: Text) -> Reply {
  @details.push(detail)
  self
}
