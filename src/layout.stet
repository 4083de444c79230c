// Sizes the board to suit the menu.
import ./board { Board, Space }
import ./columns { Column }
import ./entry { Entry, Source, total_width, uncrossed_texts }
import ./lettering { row_height }
import ./menu { Version }
import ./shape { Shape }
import ./spelling { name_keys }
import ./wrapping { Wrap }

// The whole picture, and the corner at which its first column starts.
pub data Layout { width: Int, height: Int, left: Int, top: Int, space: Space, is_divided: Bool }

// The room between two columns, which has the chalk line down its middle.
pub const column_gap = 500

pub fn Layout.left_of(self, column: Column) -> Int {
  if column == :left { @left } else { @left + @space.width + column_gap }
}

// Even a tiny menu gets a board of this size, so that its letters aren't huge.
const least_rows = 5
const least_width = 3000

// Every row gets at least this much more, for words that are crossed out.
const spare_width = 1000

// The margin on each side is one of this many parts of the picture's shorter side.
const margin_parts = 10

// On a wide screen, a column is only an eighth wider than it has to be, so that prices stay near
// enough to their dishes to be read with them.
fn most_width(needed: Int) -> Int {
  width = max(needed, least_width)
  width + width / 8
}

// The version with this number, as it would be written on an empty board.
fn written_afresh(version: Version, number: Int, wrap: Wrap?) -> Board {
  entries = List.filled_by(version.lines.size, at => {
    Entry.fresh(version.lines[at], Source { version: number, line: at }, wrap)
  })

  Board { entries }
}

// The width in which each row has room to spare, and a dish's last has room for any other price
// that its name has.
fn width_needed(entries: [Entry]) -> Int {
  var widest = 0
  for _, namesakes in entries.group_by(entry => (entry.kind, name_keys(entry.line()))) {
    var prices = namesakes.map(entry => entry.price).sorted_by(price => -total_width(price))
    prices.dedup_by(price => uncrossed_texts(price))
    for entry in namesakes {
      widest = max(widest, entry.width() + spare_width)
      own = uncrossed_texts(entry.price)
      other = prices.first_where(price => uncrossed_texts(price) != own) else continue
      widest = max(widest, Entry { ..entry, price: other + entry.price }.width())
    }
  }

  widest
}

// The smallest picture of this shape that holds every version, with rows to spare for sold-out
// dishes.
pub fn fit(versions: [Version], shape: Shape, spare_rows: Size, wrap: Wrap? = none) -> Layout {
  claim result.space.wrap == wrap

  var rows = least_rows, all_written = List<Entry>()
  for number, version in versions {
    written = written_afresh(version, number, wrap)
    rows = max(rows, written.tallest() + spare_rows)
    all_written.append(written.entries)
  }

  widest = width_needed(all_written)
  is_divided = versions.any(version => version.lines.has(menu.divider))
  (count, gap) = if is_divided { (2, column_gap) } else { (1, 0) }

  // The margin sets the size of everything else, so find the least one that leaves enough inside.
  shorter = min(shape.across, shape.down)
  parts_across = margin_parts * shape.across
  parts_down = margin_parts * shape.down
  margin = max(
    (rows * row_height * shorter).ceil_div(parts_down - 2 * shorter),
    (max(count * widest + gap, least_width) * shorter).ceil_div(parts_across - 2 * shorter),
  )
  width = margin * parts_across / shorter
  height = margin * parts_down / shorter

  space = Space {
    rows: (height - 2 * margin) / row_height,
    width: min((width - 2 * margin - gap) / count, most_width(widest)),
    wrap,
  }

  left = (width - count * space.width - gap) / 2
  Layout { width, height, left, top: (height - space.rows * row_height) / 2, space, is_divided }
}
