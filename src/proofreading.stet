// Prints the board after each version as text, so that the owner can check it.
import ./board { Board }
import ./film { Settings }
import ./layout
import ./menu { Version }
import ./row { Part, Row }

fn part_text(part: Part, row: Row) -> Text {
  start = if row.kind == :heading { "# " } else if part.indent > 0 { "  " } else { "" }
  words = (part.name + part.price).map(word => {
    if word.is_replaced or row.is_sold_out() { "~{word.text}~" } else { word.text }
  })

  "{start}{words.join(" ")}\n"
}

fn row_text(row: Row) -> Text {
  if row.kind == :divider { return "|\n" }
  row.parts().map(part => part_text(part, row)).join("")
}

pub fn boards(versions: [Version], settings: Settings) -> Text {
  space = layout.fit(versions, settings.shape, settings.spare_rows, settings.wrap).space
  var board = Board {}, text = ""
  for number, version in versions {
    board = board.after(version, number, space)
    text.add("@ {version.time}\n")
    for row in board.rows { text.add(row_text(row)) }
  }

  text
}
