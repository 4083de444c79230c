// Decides where a long dish's name is broken into rows.
import ./menu { Line }

// The most characters of a name that go on one row.
pub type Wrap = Int where 10 <= it <= 200

// The position in the name of the first word of each later row.
pub fn breaks_in(line: Line, wrap: Wrap?) -> List<Size> {
  most = wrap else return []
  if line.kind != :dish { return [] }

  var breaks = List<Size>(), used = 0
  for at, word in line.name {
    if at > 0 and used + word.char_count() > most {
      breaks.push(at)
      used = 0
    }

    used += word.char_count() + 1
  }

  breaks
}

expect breaks_in(menu.parse_line("Café crème £3.20 £3.70"), 10) == []
expect breaks_in(menu.parse_line("Cafés crème £3"), 10) == [1]
expect breaks_in(menu.parse_line("Hot Jägerschnitzel in a bun £9"), 10) == [1, 2]
expect breaks_in(menu.parse_line("Jägerschnitzel £9"), 10) == []
expect breaks_in(menu.parse_line("# Today at the counter"), 10) == []
