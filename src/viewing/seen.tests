// Reads the board from the words that the viewer sees. An entry here is the words of one line of
// the menu, from all its rows.
import ../layout { Layout }
import ../lettering { row_height }
import ./viewer { Picture, Seen }

// Stands for the line between the columns, among the entries.
fn divider_entry(ink: viewer.Box) -> List<Seen> {
  [
    Seen {
      number: -1,
      text: "|",
      color: "divider",
      x: 0,
      y: 0,
      ink,
      is_finished: true,
      is_crossed: false,
      brightness: 1.0,
    },
  ]
}

pub fn is_divider(entry: [Seen]) -> Bool { entry.first()?.color == "divider" }

// The board's entries, with the left column first. No word may be off its edge (rule 3).
pub fn entries_at(picture: Picture, now: Duration, layout: Layout) -> List<List<Seen>> {
  words = picture.at(now.ms())
  expect words.all(word => picture.slate.holds(word.ink))
  line = picture.divider else return entries_in_column(words, layout.left, layout)
  expect picture.slate.holds(line) and (line.left + line.right - picture.width).abs() <= 1
  entries_in_column(words.filter(word => word.x < line.left), layout.left, layout)
    + [divider_entry(line)]
    + entries_in_column(words.filter(word => word.x >= line.left), layout.left_of(:right), layout)
}

// The entries of one column, down to its last. An indented row is joined to the one above.
fn entries_in_column(words: [Seen], left: Int, layout: Layout) -> List<List<Seen>> {
  var rows = List<List<Seen>>()
  for word in words {
    expect word.is_finished and (word.y - layout.top) % row_height == 0
    expect if word.is_crossed { 0.5 <= word.brightness < 1.0 } else { word.brightness == 1.0 }
    expect word.ink.left > left and word.ink.right < left + layout.space.width
    row = (word.y - layout.top) / row_height
    rows.grow_to(row + 1, [])
    rows[row].push(word)
  }

  expect rows.size <= layout.space.rows
  joined(rows, left)
}

// An indented row has to carry on a name that's just above it (rule 9).
fn joined(rows: [List<Seen>], left: Int) -> List<List<Seen>> {
  var dishes = List<List<Seen>>()
  for row in rows {
    if row.is_empty() or is_heading(row) or row[0].x == left {
      dishes.push(row)
      continue
    }

    edit dish = dishes[dishes.size - 1]
    expect row[0].x == left + lettering.indent and row[0].color == "dish"
    expect not dish.is_empty() and dish.all(word => word.color == "dish")
    dish.extend(row)
  }

  dishes
}

// The rows that an entry takes.
pub fn rows_of(entry: [Seen]) -> List<List<Seen>> {
  entry.chunks_by(word => word.y).map(row => copy row)
}

pub fn height_of(entry: [Seen]) -> Int { max(rows_of(entry).size, 1) }

pub fn is_all_crossed(entry: [Seen]) -> Bool {
  not entry.is_empty() and entry.all(word => word.is_crossed)
}

pub fn uncrossed_text(entry: [Seen]) -> Text {
  entry.filter(word => not word.is_crossed).map(word => word.text).join(" ")
}

pub fn text_in(entry: [Seen]) -> Text { entry.map(word => word.text).join(" ") }
pub fn is_heading(entry: [Seen]) -> Bool { entry.any(word => word.color == "heading") }

pub fn name_in(entry: [Seen]) -> List<Seen> { entry.filter(word => word.color == "dish") }

pub fn numbers_in(entry: [Seen]) -> List<Int> { entry.map(word => word.number) }

pub fn numbers_by_row(entry: [Seen]) -> List<List<Int>> {
  rows_of(entry).map(row => numbers_in(row))
}

pub fn share_a_word(entry: [Seen], other: [Seen]) -> Bool {
  entry.any(word => other.any(each => each.number == word.number))
}

pub fn is_on(entry: [Seen], entries: [List<Seen>]) -> Bool {
  entries.any(other => share_a_word(entry, other))
}

// An entry, and the heading that it's under or that it is. That's empty if there's none.
pub data Listed { entry: List<Seen>, heading: List<Seen>, is_on_right: Bool }

pub fn with_headings(entries: [List<Seen>]) -> List<Listed> {
  var listed = List<Listed>(), heading = List<Seen>(), is_on_right = false
  for entry in entries {
    if is_heading(entry) { heading = entry }
    if is_divider(entry) { (heading, is_on_right) = ([], true) }
    listed.push(Listed { entry, heading, is_on_right })
  }

  listed
}

// Each entry as --boards prints it.
pub fn printed(entries: [List<Seen>]) -> Text {
  lines = entries.map(entry => {
    rows = rows_of(entry).map(row => {
      row.map(word => if word.is_crossed { "~{word.text}~" } else { word.text }).join(" ")
    })

    "{if is_heading(entry) { "# " } else { "" }}{rows.join("\n  ")}\n"
  })

  lines.join("")
}
