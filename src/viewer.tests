// Plays a finished SVG as a browser would, to find out what a customer sees. It uses none of the
// program's code. Times are in milliseconds.

pub data Box { left: Int, top: Int, right: Int, bottom: Int }

pub fn Box.touches(self, other: Box) -> Bool {
  @left <= other.right and other.left <= @right and @top <= other.bottom and other.top <= @bottom
}

pub data Span { start: Int, end: Int }
pub data Slide { span: Span, from: (Int, Int), to: (Int, Int) }
pub data Strike { drawn_at: Int, gone_at: Int? = none }

pub data Word {
  text: Text = "",
  color: Text,
  place: (Int, Int),
  ink: Box? = none,
  shown_at: Int? = none,
  finished_at: Int = 0,
  hidden_at: Int? = none,
  slides: List<Slide> = [],
  strikes: List<Strike> = [],
}

pub data Picture { words: List<Word>, motions: List<Span> }

// A word at one moment. `number` tells it from other words that have the same text.
pub data Seen {
  number: Int,
  text: Text,
  color: Text,
  x: Int,
  y: Int,
  ink: Box,
  is_finished: Bool,
  is_crossed: Bool,
}

fn between(line: Str, opening: Str, closing: Str) -> Text {
  rest = line.cut_text(opening).1 else panic("no {opening} in {line}")
  rest.cut_text(closing).0
}

fn attribute(line: Str, name: Str) -> Text { between(line, " {name}=\"", "\"") }

fn numbers(text: Str) -> List<Int> {
  text.words().map(word => word.to_int() else panic("not a number"))
}

fn pair(text: Str) -> (Int, Int) { (numbers(text)[0], numbers(text)[1]) }
fn time(line: Str, name: Str) -> Int { numbers(attribute(line, name).trim_suffix("ms"))[0] }

fn span(line: Str) -> Span {
  expect attribute(line, "fill") == "freeze" and time(line, "dur") > 0
  Span { start: time(line, "begin"), end: time(line, "begin") + time(line, "dur") }
}

fn Word.add_ink(edit self, path: Str) {
  half_a_line = 14
  for point in numbers(path.replace("M", "")).chunks(2) {
    box = @ink else Box { left: point[0], top: point[1], right: point[0], bottom: point[1] }
    @ink = Box {
      left: min(box.left, point[0] - half_a_line),
      top: min(box.top, point[1] - half_a_line),
      right: max(box.right, point[0] + half_a_line),
      bottom: max(box.bottom, point[1] + half_a_line),
    }
  }
}

fn Word.add_animation(edit self, line: Str, is_in_strike: Bool) {
  match (attribute(line, "attributeName"), is_in_strike) {
    ("display", false) if attribute(line, "to") == "inline" => @shown_at = time(line, "begin")
    ("display", false) => @hidden_at = time(line, "begin")
    ("stroke-dashoffset", false) => @finished_at = max(@finished_at, span(line).end)
    ("stroke-dashoffset", true) => @strikes[@strikes.size - 1].drawn_at = span(line).end
    ("opacity", true) => @strikes[@strikes.size - 1].gone_at = span(line).end
    ("opacity" | "stroke-opacity", false) => {}
    ("transform", false) => {
      // A word never jumps, except while it's out of sight at the side.
      from = pair(attribute(line, "from"))
      expect from == @place_at(span(line).start) or from.0 > 4000
      @slides.push(Slide { span: span(line), from, to: pair(attribute(line, "to")) })
    }
    else => panic("an animation that this viewer doesn't know: {line}")
  }
}

pub fn open(svg: Str) -> Picture {
  var words = List<Word>(), motions = List<Span>(), is_in_strike = false
  for line in between(svg, "<g id=\"words\"", "<rect").lines()[1..] {
    if line.starts_with("<g ") {
      shown_at: Int? = if line.contains("display=\"none\"") { none } else { 0 }
      color = attribute(line, "class")
      words.push(Word { color, place: pair(between(line, "translate(", ")")), shown_at })
    } else if not line.starts_with("</") {
      edit word = words[words.size - 1]
      if line.starts_with("<desc>") {
        word.text = between(line, "<desc>", "</desc>").replace("&amp;", "&")
      } else if line.starts_with("<path") {
        is_in_strike = line.contains("class=\"strike\"")
        if is_in_strike { word.strikes.push(Strike { drawn_at: 0 }) }
        word.add_ink(attribute(line, "d"))
      } else {
        word.add_animation(line, is_in_strike)
        if line.contains(" dur=") { motions.push(span(line)) }
      }
    } else {
      is_in_strike = false
    }
  }

  // The chalk and the eraser move too.
  for line in svg.lines() {
    if line.contains(" values=") { motions.push(span(line)) }
  }

  Picture { words, motions }
}

// All slides have one easing, so a steady speed passes through the same arrangements.
fn Word.place_at(self, now: Int) -> (Int, Int) {
  slide = @slides.last_where(each => each.span.start <= now) else return @place
  length = slide.span.end - slide.span.start
  done = min(now - slide.span.start, length)
  (
    slide.from.0 + (slide.to.0 - slide.from.0) * done / length,
    slide.from.1 + (slide.to.1 - slide.from.1) * done / length,
  )
}

fn has_passed(moment: Int?, now: Int) -> Bool { moment is some(at) and at <= now }

// The words that are at least partly there, in reading order.
pub fn Picture.at(self, now: Int) -> List<Seen> {
  var seen = List<Seen>()
  for number, word in @words {
    if not has_passed(word.shown_at, now) or has_passed(word.hidden_at, now) { continue }
    (x, y) = word.place_at(now)
    ink = word.ink else panic("a word has no strokes")
    seen.push(Seen {
      number,
      text: word.text,
      color: word.color,
      x,
      y,
      ink: Box {
        left: x + ink.left,
        top: y + ink.top,
        right: x + ink.right,
        bottom: y + ink.bottom,
      },
      is_finished: word.finished_at <= now,
      is_crossed: word.strikes.any(
        strike => strike.drawn_at <= now and not has_passed(strike.gone_at, now)
      ),
    })
  }

  seen.sort_by(word => (word.y, word.x))
  seen
}

// When each word appears, and several moments in each slide. Only then can two words first meet.
pub fn Picture.risky_moments(self) -> List<Int> {
  var moments = Set.of(@words.filter_map(word => word.shown_at))
  for word in @words {
    for slide in word.slides {
      for part in 0..=12 {
        _ = moments.add(slide.span.start + (slide.span.end - slide.span.start) * part / 12)
      }
    }
  }

  moments.keys()
}
