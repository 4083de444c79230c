// Why the marks of the two columns are those of the whole board.
part of layout

proof fn both_columns_are_marked(
  left: [Mark],
  right: [Mark],
  rows: [Row],
  left_rows: [Row],
  right_rows: [Row],
) {
  require has_distinct_words(rows), are_marks_of(left, left_rows), are_marks_of(right, right_rows)
  require (rows == left_rows and right_rows.is_empty())
    or (rows.get(left_rows.size) is some(divider)
      and divider.words().is_empty()
      and rows == left_rows + [divider] + right_rows)
  claim are_marks_of(left + right, rows)

  prove every row in left_rows {
    every other in right_rows { share_no_id(row.words(), other.words()) }
  }

  prove every mark in left { right.all(other => other.id != mark.id) }
  prove (left + right).all_distinct(mark => mark.id)
}
