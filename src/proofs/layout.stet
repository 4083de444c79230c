// Why the marks of the two columns are those of the whole board.
part of layout

proof fn both_columns_are_marked(
  left: [Mark],
  right: [Mark],
  rows: [Row],
  left_rows: [Row],
  right_rows: [Row],
) {
  require has_distinct_words(rows), are_marks_of(left, left_rows), are_marks_of(right, right_rows)
  require (rows == left_rows and right_rows.is_empty())
    or (rows.get(left_rows.size) is some(divider)
      and divider.words().is_empty()
      and rows == left_rows + [divider] + right_rows)
  claim are_marks_of(left + right, rows)
}
