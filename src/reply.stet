// The form of a reply: a status line, and then any details, which are indented.

pub type Reply { status: Text, details: List<Text> }

pub fn ok(summary: Str, take details: List<Text> = []) -> Reply {
  Reply { status: "OK {summary}", details }
}

// `code` is one word for a program to match on, and `reason` is for a person.
pub fn refused(code: Str, reason: Str, take details: List<Text> = []) -> Reply {
  Reply { status: "ERR {code}: {reason}", details }
}

pub fn Reply.lines(self) -> Text {
  var text = "{@status}\n"
  for detail in @details { text.add("  {detail}\n") }
  text
}
