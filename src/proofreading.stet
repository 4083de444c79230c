// Prints the board after each version as text, so that the owner can check it.
import ./board { Board }
import ./entry { Entry, Row }
import ./film { Settings }
import ./layout
import ./menu { Version }

fn row_text(row: Row, entry: Entry) -> Text {
  start = if entry.kind == :heading { "# " } else if row.indent > 0 { "  " } else { "" }
  words = (row.name + row.price).map(word => {
    if word.is_replaced or entry.is_sold_out() { "~{word.text}~" } else { word.text }
  })

  "{start}{words.join(" ")}\n"
}

fn entry_text(entry: Entry) -> Text {
  if entry.kind == :divider { return "|\n" }
  entry.rows().map(row => row_text(row, entry)).join("")
}

pub fn boards(versions: [Version], settings: Settings) -> Text {
  space = layout.fit(versions, settings.shape, settings.spare_rows, settings.wrap).space
  var board = Board {}, text = ""
  for number, version in versions {
    board = board.after(version, number, space)
    text.add("@ {version.time}\n")
    for entry in board.entries { text.add(entry_text(entry)) }
  }

  text
}
