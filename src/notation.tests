// The tests' short way to write a version or a board. Lines are separated by commas, and an entry
// that starts with ~ is sold out.
import ./entry { Entry, Source }
import ./menu { Line }

pub fn parse_lines(version: Str) -> List<Line> {
  version.split(',').map(text => menu.parse_line(text))
}

pub fn parse_entries(board: Str) -> List<Entry> {
  var entries = List<Entry>()
  for text in board.split(',') {
    source = Source { version: 0, line: entries.size }
    fresh = Entry.fresh(menu.parse_line(text.trim_prefix("~")), source)
    entries.push(Entry { ..fresh, sold_out_in: if text.starts_with("~") { 0 } else { none } })
  }

  entries
}

// This leaves out their prices.
pub fn show_names(entries: [Entry]) -> Text {
  entries
    .map(entry => {
      if entry.kind == :divider { return "|" }
      mark = if entry.is_sold_out() { "~" } else { "" }
      "{mark}{if entry.kind == :heading { "# " } else { "" }}{entry.line().name.join(" ")}"
    })
    .join(",")
}

// The width of one line, written on one row.
pub fn width_of(line: Line) -> Int { Entry.fresh(line, Source { version: 0, line: 0 }).width() }
