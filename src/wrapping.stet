// Decides where a long dish's name is broken into rows.
import ./menu { Line }

// The most characters of a name that go on one row.
pub type Wrap = Int where 10 <= it <= 200

// The characters in these words, and the spaces between them.
spec fn length(words: [Text]) -> Int { words.sum(word => word.char_count() + 1) - 1 }

// Whether a row from `start` up to `end` has as many words as fit, or else one that's longer.
spec fn is_full_row(name: [Text], start: Int, end: Int, most: Int) -> Bool {
  0 <= start < end <= name.size
    and (end == start + 1 or length(name[start..end]) <= most)
    and (end == name.size or length(name[start..end + 1]) > most)
}

pub spec fn are_breaks(breaks: [Size], line: Line, wrap: Wrap?) -> Bool {
  opaque
  most = wrap else return breaks.is_empty()
  if line.kind != :dish or line.name.is_empty() { return breaks.is_empty() }
  is_full_row(line.name, breaks.last() else 0, line.name.size, most) and every at, end in breaks {
    is_full_row(line.name, if at == 0 { 0 } else { breaks[at - 1] }, end, most)
  }
}

// The position in the name of the first word of each later row.
pub fn breaks_in(line: Line, wrap: Wrap?) -> List<Size> {
  claim are_breaks(result, line, wrap)

  most = wrap else return []
  if line.kind != :dish { return [] }

  var breaks = List<Size>(), used = 0
  for at, word in line.name {
    invariant if at == 0 {
      breaks.is_empty() and used == 0
    } else {
      start = breaks.last() else 0
      start < at
        and used == length(line.name[start..at]) + 1
        and (at == start + 1 or used - 1 <= most)
    }

    if at > 0 and used + word.char_count() > most {
      breaks.push(at)
      used = 0
    }

    used += word.char_count() + 1
  }

  breaks
}

expect breaks_in(menu.parse_line("Café crème £3.20 £3.70"), 10) == []
expect breaks_in(menu.parse_line("Cafés crème £3"), 10) == [1]
expect breaks_in(menu.parse_line("Hot Jägerschnitzel in a bun £9"), 10) == [1, 2]
expect breaks_in(menu.parse_line("Jägerschnitzel £9"), 10) == []
expect breaks_in(menu.parse_line("# Today at the counter"), 10) == []
