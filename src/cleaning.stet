// Starts the board afresh, for a version that says `clean`.
part of board

// The board with `lines` on it and nothing else. It isn't simply written on an empty one, since an
// unchanged dish must never be erased and rewritten, and nor must a repriced one's name.
pub fn Board.cleaned_to(self, lines: [Line], version: Int, wrap: Wrap?) -> Board {
  on_sale = rows_on_sale(@rows)
  origins = matching.match_lines(on_sale, lines)
  var rows = List<Row>()
  for to, line in lines {
    source = Source { version, line: to }
    rows.push(match origins[to] {
      some(from) => on_sale[from].renewed(line, source, wrap)
      none => Row.fresh(line, source, wrap)
    })
  }

  Board { rows }
}
