// The movements of a hand at the board. A word's are measured from the top left of its place.
import random
import vectors { vec2 }
import ./font { Point, Stroke }
import ./lettering { row_height }
import ./marks { Mark }
import ./timing { Cue }

const slant = 0.09

// How far the hand strays, in the font's units. Any more, and tall letters could touch the next
// row.
const waver = 0.25

// Each word is a little different, but the same menu always gives the same picture.
fn quirks_of(mark: Mark) -> random.Rng {
  source = mark.id.source
  random.stream(source.version * 7919 + source.line, 2 * mark.id.position + Int(mark.id.is_price))
}

fn stray(edit rng: random.Rng) -> F64 { waver * (2.0 * rng.float() - 1.0) }

pub fn writing(mark: Mark) -> List<Stroke> {
  scale = lettering.scale(mark.kind)
  middle = (font.top + font.bottom) / 2.0
  var rng = quirks_of(mark), strokes = List<Stroke>()
  phase = 6.0 * rng.float()
  for stroke in font.draw_word(mark.text).strokes {
    offset = vec2(stray(edit rng), stray(edit rng))
    lean = slant + stray(edit rng) / 10.0
    strokes.push(stroke.map(point => {
      x = lettering.side_room + point.x + offset.x + lean * (middle - point.y)
      y = point.y - middle + offset.y + waver * (phase + point.x / 7.0).sin()
      vec2(x * scale * lettering.stretch(mark.kind), y * scale + F64(row_height) / 2.0)
    }))
  }

  strokes
}

// The line that crosses a word out. Those of neighboring words nearly join.
pub fn strike(mark: Mark) -> Stroke {
  var rng = quirks_of(mark)
  left = 25.0
  length = F64(mark.width) - 2.0 * left
  level = F64(row_height) / 2.0 + 20.0
  List.filled_by(5, i => {
    vec2(left + length * F64(i) / 4.0, level + 5.0 * F64(2 - i) + 25.0 * stray(edit rng))
  })
}

// The eraser's path as it rubs a word out.
pub fn scrub(mark: Mark) -> Stroke {
  rubs = 1 + mark.width / 200
  List.filled_by(rubs + 1, i => {
    vec2(F64(mark.width * i / rubs), F64(row_height) * (if i % 2 == 0 { 0.4 } else { 0.6 }))
  })
}

pub data TimedStroke { points: Stroke, start: Duration, end: Duration }

// What the hand does to one word.
pub data Gesture { mark: Mark, strokes: List<TimedStroke> }

pub fn Gesture.start(self) -> Duration { @strokes[0].start }
pub fn Gesture.end(self) -> Duration { @strokes[@strokes.size - 1].end }

// Even a dot takes some time.
fn effort(stroke: [Point]) -> F64 {
  var length = 60.0
  for i in 1..stroke.size { length += (stroke[i] - stroke[i - 1]).length() }
  length
}

const effort_between_strokes = 50.0
const effort_between_words = 150.0

// Shares a cue's time among the strokes of its words, so that the hand keeps a steady speed.
pub fn gestures(marks: [Mark], cue: Cue, strokes_of: fn(Mark) -> List<Stroke>) -> List<Gesture> {
  var spans = List<List<(Stroke, F64, F64)>>(), total = 0.0
  for mark in marks {
    if not spans.is_empty() { total += effort_between_words }
    var word = List<(Stroke, F64, F64)>()
    for stroke in strokes_of(mark) {
      if not word.is_empty() { total += effort_between_strokes }
      start = total
      total += effort(stroke)
      word.push((stroke, start, total))
    }

    spans.push(word)
  }

  List.filled_by(marks.size, i => {
    strokes = spans[i].map(((points, start, end)) => {
      TimedStroke { points, start: time_at(cue, start / total), end: time_at(cue, end / total) }
    })

    Gesture { mark: marks[i], strokes }
  })
}

fn time_at(cue: Cue, fraction: F64) -> Duration {
  micros = (F64(cue.length.micros()) * fraction).to_int() else panic("a cue has some strokes")
  cue.start + 1ms * (micros / 1000)
}
