import ./entry { Source, WordId }
import ./menu

fn mark_of(text: Str, is_heading: Bool, line: Int = 0) -> Mark {
  kind: menu.Kind = if is_heading { :heading } else { :dish }
  id = WordId { source: Source { version: 0, line }, is_price: false, position: 0 }
  Mark {
    id,
    text,
    kind,
    column: :left,
    row: 0,
    x: 0,
    width: lettering.word_width(text, kind),
    is_crossed: false,
  }
}

test "the chalk stays inside its word's place" (line: u16, is_heading: Bool) {
  half_a_line = 14.0
  for text in ["Åçj", "(¿Éy)", "j_/", "."] {
    mark = mark_of(text, is_heading, line)
    (low, high) = font.bounds(writing(mark) + [strike(mark)])
    expect low.x >= half_a_line and high.x <= F64(mark.width) - half_a_line
    expect low.y >= half_a_line and high.y <= F64(row_height) - half_a_line
  }
}

test "strokes follow each other, and fill their cue" {
  marks = [mark_of("Hi", false), mark_of("there.", false)]
  cue = Cue { start: 2s, length: 1s, step: :write(marks) }
  strokes = gestures(marks, cue, mark => writing(mark)).flat_map(gesture => gesture.strokes)
  expect strokes[0].start == 2s and strokes[strokes.size - 1].end == 3s
  expect strokes.all(stroke => stroke.start < stroke.end)
  for i in 1..strokes.size { expect strokes[i - 1].end < strokes[i].start }
}
