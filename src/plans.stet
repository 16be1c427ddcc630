// Writes out a layout for the fitter, with a line for each piece.
import ./cutting { Cut, CutList }
import ./flooring { Boards }
import ./measure { Length }
import ./outline { Room }
import ./reply { ok, Reply }
import ./shopping { Product }
import ./trim
import ./wallpaper { Paper }

pub fn write_out(room: Room, product: Product) -> Reply {
  match product {
    :floor(boards) => floor_plan(room, boards)
    :trim(length) => trim_plan(room, length)
    :paper(paper) => paper_plan(room, paper)
  }
}

fn floor_plan(room: Room, boards: Boards) -> Reply {
  floor = flooring.lay(room, boards)
  (lengthways, sideways) = if boards.direction is :along { ("x", "y") } else { ("y", "x") }
  lines = by_run(floor.boards, "board", "{lengthways} ", index => {
    row = floor.rows[index]
    "row {index + 1}: {row.length()} mm wide, at {sideways} {row.from}"
  })

  rows = floor.rows.size.with_noun("row", "rows")
  ok("{rows}; from the start of wall 1, x is along it and y is into the room", lines)
}

fn trim_plan(room: Room, length: Length) -> Reply {
  list = trim.fit(room, length)
  lines = by_run(list, "length", "", wall => "wall {wall + 1}")
  pieces = list.cuts.size.with_noun("piece", "pieces")
  ok("{pieces}, each with {trim.mitre_allowance} mm over for mitres", lines)
}

fn paper_plan(room: Room, paper: Paper) -> Reply {
  hanging = wallpaper.hang(room, paper)
  lines = by_run(hanging.rolls, "roll", "depth ", index => {
    strip = hanging.strips[index]
    "strip {index + 1}: wall {strip.wall + 1}, at {strip.offset}"
  })

  strips = hanging.strips.size.with_noun("strip", "strips")
  datum = if paper.repeat > 1 { "; measure every roll from the same motif" } else { "" }
  ok("{strips}, with {wallpaper.trimming} mm over at both ends of each piece{datum}", lines)
}

// Lists the pieces in the order that they're fitted, under a heading for each run.
fn by_run(list: CutList, item_name: Str, axis: Str, heading: fn(Size) -> Text) -> List<Text> {
  cuts = list.cuts.sorted_by(cut => (cut.piece.run, cut.piece.from))
  var lines = List<Text>()
  for run in cuts.chunks_by(cut => cut.piece.run) {
    lines.push(heading(run[0].piece.run))
    for Cut { piece, item, start } in run {
      source = "{item_name} {item + 1}, {start} to {start + piece.length}"
      lines.push("  {piece.length} mm at {axis}{piece.from}: {source}")
    }
  }

  lines
}
