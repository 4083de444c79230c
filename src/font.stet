// Turns a word into the strokes that write it.
import unicode
import vectors { Vec2, vec2 }
import ./letters

pub type Point = Vec2<F64>

// The points that the chalk passes through without leaving the board.
pub type Stroke = List<Point>

// A letter or a word, in the units of letters.stet, with its left edge at x = 0.
pub data Drawing { strokes: List<Stroke>, width: F64 }

// Every stroke stays between these heights.
pub const top = -6.0
pub const bottom = 27.0

const letter_gap = 4.0
const points_per_curve = 8

// The position on a Bézier curve, where `t` runs from 0 to 1.
fn point_on_curve(controls: [Point], t: F64) -> Point {
  var points = copy controls
  for count in reverse 1..points.size {
    for i in 0..count { points[i] = points[i].mix(points[i + 1], t) }
  }

  points[0]
}

fn coordinate(text: Str) -> F64 {
  text.to_float() else panic("a built-in shape has a bad number")
}

fn trace_shape(shape: Str) -> List<Stroke> {
  var strokes = List<Stroke>()
  words = shape.words().list()
  var at = 0
  while at < words.size {
    command = words[at][0]
    point_count = match command {
      'Q' => 2
      'C' => 3
      else => 1
    }

    points = List.filled_by(point_count, i => {
      x = words[at + 2 * i]
      vec2(coordinate(if i == 0 { x[1..] } else { x }), coordinate(words[at + 2 * i + 1]))
    })

    at += 2 * point_count

    if command == 'M' { strokes.push([]) }
    edit stroke = strokes[strokes.size - 1]
    if point_count == 1 {
      stroke.extend(points)
    } else {
      controls: List<Point> = [stroke[stroke.size - 1]] + points
      for i in 1..=points_per_curve {
        stroke.push(point_on_curve(controls, F64(i) / F64(points_per_curve)))
      }
    }
  }

  strokes
}

fn shifted(strokes: [Stroke], offset: Point) -> List<Stroke> {
  strokes.map(stroke => stroke.map(point => point + offset))
}

// The corners of the smallest box around the strokes.
pub fn bounds(strokes: [Stroke]) -> (Point, Point) {
  var low = strokes[0][0], high = strokes[0][0]
  for stroke in strokes {
    for point in stroke {
      low = vec2(min(low.x, point.x), min(low.y, point.y))
      high = vec2(max(high.x, point.x), max(high.y, point.y))
    }
  }

  (low, high)
}

// Returns none if there's no such letter. A letter may have one accent above it and one below.
pub fn draw_letter(letter: Char) -> Drawing? {
  parts = unicode.nfd("{letter}").char_list()
  above = parts[1..].filter_map(mark => letters.accent_above(mark))
  below = parts[1..].filter_map(mark => letters.accent_below(mark))
  if above.size > 1 or below.size > 1 or 1 + above.size + below.size < parts.size { return none }

  base = if parts[0] == 'i' and above.size == 1 { 'ı' } else { parts[0] }
  var strokes = trace_shape(try letters.shape(base))
  (base_low, base_high) = bounds(strokes)
  middle = (base_low.x + base_high.x) / 2.0
  for accent in above {
    height = if base_low.y > 5.0 { 3.0 } else { -3.0 }
    strokes.append(shifted(trace_shape(accent), vec2(middle, height)))
  }

  for accent in below {
    strokes.append(shifted(trace_shape(accent), vec2(middle, 0.0)))
  }

  (low, high) = bounds(strokes)
  Drawing { strokes: shifted(strokes, vec2(-low.x, 0.0)), width: high.x - low.x }
}

pub fn first_missing_letter(word: Str) -> Char? {
  word.char_list().first_where(letter => draw_letter(letter) is none)
}

// The word can't have a missing letter.
pub fn draw_word(word: Str) -> Drawing {
  var strokes = List<Stroke>(), width = 0.0
  for letter in word.chars {
    drawing = draw_letter(letter) else panic("a menu's letters are checked as it's read")
    if not strokes.is_empty() { width += letter_gap }
    strokes.append(shifted(drawing.strokes, vec2(width, 0.0)))
    width += drawing.width
  }

  Drawing { strokes, width }
}
