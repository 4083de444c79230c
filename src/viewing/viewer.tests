// Plays a finished SVG as a browser would, to find out what a customer sees. It uses none of the
// program's code. Times are in milliseconds.

pub data Box { left: Int, top: Int, right: Int, bottom: Int }

pub fn Box.touches(self, other: Box) -> Bool {
  @left <= other.right and other.left <= @right and @top <= other.bottom and other.top <= @bottom
}

pub fn Box.holds(self, other: Box) -> Bool { @joined(other) == self }

fn Box.joined(self, other: Box) -> Box {
  Box {
    left: min(@left, other.left),
    top: min(@top, other.top),
    right: max(@right, other.right),
    bottom: max(@bottom, other.bottom),
  }
}

pub data Span { start: Int, end: Int }
pub data Slide { span: Span, from: (Int, Int), to: (Int, Int) }
pub data Ramp { span: Span, from: F64, to: F64 }

// A number that's animated, such as an opacity.
pub data Level { initial: F64, ramps: List<Ramp> = [] }

// One path, which may have several strokes.
pub data Line { strokes: List<List<(Int, Int)>>, ink: Box, dash_offset: Level, opacity: Level }

pub data Word {
  text: Text = "",
  color: Text,
  place: (Int, Int),
  opacity: Level,
  stroke_opacity: Level,
  ink: Box? = none,
  shown_at: Int? = none,
  hidden_at: Int? = none,
  slides: List<Slide> = [],
  letters: List<Line> = [],
  strikes: List<Line> = [],
}

// `slate` is the part that the frame leaves clear, and `divider` is the line between two columns.
pub data Picture {
  width: Int,
  height: Int,
  slate: Box,
  divider: Box?,
  words: List<Word>,
  motions: List<Span>,
}

// A word at one moment. `number` tells it from other words that have the same text. It's finished
// if it's all drawn, isn't fading and has no strike that's only partly there.
pub data Seen {
  number: Int,
  text: Text,
  color: Text,
  x: Int,
  y: Int,
  ink: Box,
  is_finished: Bool,
  is_crossed: Bool,
  brightness: F64,
}

fn between(line: Str, opening: Str, closing: Str) -> Text {
  rest = line.cut_text(opening).1 else panic("no {opening} in {line}")
  rest.cut_text(closing).0
}

fn attribute(line: Str, name: Str) -> Text { between(line, " {name}=\"", "\"") }

fn numbers(text: Str) -> List<Int> {
  text.words().map(word => word.to_int() else panic("not a number"))
}

fn pair(text: Str) -> (Int, Int) { (numbers(text)[0], numbers(text)[1]) }
fn whole(line: Str, name: Str) -> Int { numbers(attribute(line, name))[0] }
fn time(line: Str, name: Str) -> Int { numbers(attribute(line, name).trim_suffix("ms"))[0] }

fn span(line: Str) -> Span {
  expect attribute(line, "fill") == "freeze" and time(line, "dur") > 0
  Span { start: time(line, "begin"), end: time(line, "begin") + time(line, "dur") }
}

fn decimal(line: Str, name: Str) -> F64 {
  attribute(line, name).to_float() else panic("not a number")
}

fn level(tag: Str, name: Str, default: F64) -> Level {
  Level { initial: if tag.contains(" {name}=") { decimal(tag, name) } else { default } }
}

fn Level.at(self, now: Int) -> F64 {
  ramp = @ramps.last_where(each => each.span.start <= now) else return @initial
  if now >= ramp.span.end { return ramp.to }
  done = F64(now - ramp.span.start) / F64(ramp.span.end - ramp.span.start)
  ramp.from + (ramp.to - ramp.from) * done
}

// A level never jumps: each animation takes over where the one before it has ended.
fn Level.animate(edit self, tag: Str) {
  ramp = Ramp { span: span(tag), from: decimal(tag, "from"), to: decimal(tag, "to") }
  expect @ramps.all(earlier => earlier.span.end <= ramp.span.start)
  expect ramp.from == @at(ramp.span.start)
  @ramps.push(ramp)
}

fn strokes_in(path: Str) -> List<List<(Int, Int)>> {
  path.split('M')
    .list()[1..]
    .map(stroke => numbers(stroke).chunks(2).map(point => (point[0], point[1])))
}

fn ink_of(points: [(Int, Int)]) -> Box {
  half_a_line = 14
  var ink = Box { left: points[0].0, top: points[0].1, right: points[0].0, bottom: points[0].1 }
  for (x, y) in points {
    ink = ink.joined(Box {
      left: x - half_a_line,
      top: y - half_a_line,
      right: x + half_a_line,
      bottom: y + half_a_line,
    })
  }

  ink
}

fn Line.new(tag: Str) -> Line {
  // The viewer only knows a dash that's as long as its line, with a gap of twice that.
  if tag.contains("dash") {
    expect attribute(tag, "pathLength") == "1" and attribute(tag, "stroke-dasharray") == "1 2"
  }

  strokes = strokes_in(attribute(tag, "d"))
  Line {
    strokes,
    ink: ink_of(strokes.flat_map(stroke => stroke)),
    dash_offset: level(tag, "stroke-dashoffset", 0.0),
    opacity: level(tag, "opacity", 1.0),
  }
}

fn Line.animate(edit self, tag: Str) {
  match attribute(tag, "attributeName") {
    "stroke-dashoffset" => {
      expect tag.contains("<animate ") and @dash_offset.initial > 0.0
      @dash_offset.animate(tag)
    }
    "opacity" => @opacity.animate(tag)
    else => panic("an animation that this viewer doesn't know: {tag}")
  }
}

fn Line.is_whole(self, now: Int) -> Bool { @dash_offset.at(now) == 0.0 and @opacity.at(now) == 1.0 }

// At an offset of exactly 1 or 2, a dash's round end would still show as a dot.
fn Line.is_unseen(self, now: Int) -> Bool {
  1.0 < @dash_offset.at(now) < 2.0 or @opacity.at(now) == 0.0
}

fn Word.add_line(edit self, tag: Str, is_strike: Bool) {
  line = Line(tag)
  @ink = line.ink.joined(@ink else line.ink)
  if is_strike { @strikes.push(line) } else { @letters.push(line) }
}

pub fn Word.is_aside(self, x: Int, picture_width: Int) -> Bool {
  ink = @ink else panic("a word has no strokes")
  x >= picture_width or x + ink.right < 0
}

// A word never jumps, except while it's out of sight at the side.
fn Word.slide(edit self, tag: Str, picture_width: Int) {
  slide = Slide {
    span: span(tag),
    from: pair(attribute(tag, "from")),
    to: pair(attribute(tag, "to")),
  }

  expect attribute(tag, "type") == "translate"
  expect @slides.all(earlier => earlier.span.end <= slide.span.start)
  place = @place_at(slide.span.start)
  expect slide.from == place or [slide.from.0, place.0].all(x => @is_aside(x, picture_width))
  @slides.push(slide)
}

fn Word.animate(edit self, tag: Str, picture_width: Int) {
  match attribute(tag, "attributeName") {
    "display" if attribute(tag, "to") == "inline" => @shown_at = time(tag, "begin")
    "display" if attribute(tag, "to") == "none" => @hidden_at = time(tag, "begin")
    "opacity" => @opacity.animate(tag)
    "stroke-opacity" => @stroke_opacity.animate(tag)
    "transform" => @slide(tag, picture_width)
    else => panic("an animation that this viewer doesn't know: {tag}")
  }
}

// A word never pops in or out. It's shown before it's drawn, and has faded before it's hidden. Each
// strike goes right through it.
fn Word.check(self) {
  shown_at = @shown_at else panic("a word is never shown")
  expect shown_at == 0 or (@letters + @strikes).all(line => line.is_unseen(shown_at))
  if @hidden_at is some(hidden_at) { expect @opacity.at(hidden_at) == 0.0 }

  var ink = @letters[0].ink
  for line in @letters { ink = ink.joined(line.ink) }
  for strike in @strikes {
    expect strike.ink.left <= ink.left + 14 and ink.right - 14 <= strike.ink.right
  }
}

// The element that the next tag is inside.
type Parent = word | stroke | strike

fn inside_frame(svg: Str, width: Int, height: Int) -> Box {
  borders = svg.lines().filter(line => line.starts_with("<rect x=") and line.contains(" stroke="))
  edges = borders.map(tag => whole(tag, "x") + whole(tag, "stroke-width") / 2)
  wood = edges.max() else panic("there's no frame")
  Box { left: wood, top: wood, right: width - wood, bottom: height - wood }
}

pub fn open(svg: Str) -> Picture {
  [0, 0, width, height] = numbers(attribute(svg, "viewBox")) else panic("not a viewBox")
  expect svg.contains("<svg width=\"{width}\" height=\"{height}\">")  // This hides the side.

  // Each animation plays once, in full.
  expect not svg.contains(" repeat") and not svg.contains(" end=")

  var words = List<Word>(), motions = List<Span>(), parent = Parent.word
  for line in between(svg, "<g id=\"words\"", "<rect").lines()[1..] {
    if line.starts_with("<g ") {
      shown_at: Int? = if line.contains("display=\"none\"") { none } else { 0 }
      words.push(Word {
        color: attribute(line, "class"),
        place: pair(between(line, "translate(", ")")),
        opacity: level(line, "opacity", 1.0),
        stroke_opacity: level(line, "stroke-opacity", 1.0),
        shown_at,
      })
    } else if not line.starts_with("</") {
      edit word = words[words.size - 1]
      if line.starts_with("<desc>") {
        word.text = between(line, "<desc>", "</desc>").replace("&amp;", "&")
      } else if line.starts_with("<path") {
        expect parent == :word
        is_strike = line.contains("class=\"strike\"")
        word.add_line(line, is_strike)
        if not line.ends_with("/>") {
          parent = if is_strike { :strike } else { :stroke }
        }
      } else {
        match parent {
          :word => word.animate(line, width)
          :stroke => word.letters[word.letters.size - 1].animate(line)
          :strike => word.strikes[word.strikes.size - 1].animate(line)
        }

        if line.contains(" dur=") { motions.push(span(line)) }
      }
    } else {
      expect line == if parent == :word { "</g>" } else { "</path>" }
      parent = :word
    }
  }

  for word in words { word.check() }

  // The chalk and the eraser move too, and each trip starts and ends below the picture.
  for line in svg.lines() {
    if not line.contains(" values=") { continue }
    motions.push(span(line))
    stops = attribute(line, "values").split(';').map(stop => pair(stop))
    expect stops[0].1 > height and stops[stops.size - 1].1 > height
  }

  slides = svg.lines().filter(line => line.contains("\"transform\"") and line.contains(" from="))
  expect Set.of(slides.map(tag => attribute(tag, "keySplines"))).size <= 1

  divider = svg.lines()
    .first_where(line => line.starts_with("<path id=\"divider\""))
    .map(tag => Line(tag).ink)
  Picture { width, height, slate: inside_frame(svg, width, height), divider, words, motions }
}

// All slides have one easing, so a steady speed passes through the same arrangements.
fn Word.place_at(self, now: Int) -> (Int, Int) {
  slide = @slides.last_where(each => each.span.start <= now) else return @place
  length = slide.span.end - slide.span.start
  done = min(now - slide.span.start, length)
  (
    slide.from.0 + (slide.to.0 - slide.from.0) * done / length,
    slide.from.1 + (slide.to.1 - slide.from.1) * done / length,
  )
}

fn has_passed(moment: Int?, now: Int) -> Bool { moment is some(at) and at <= now }

// The words that are at least partly there, in reading order.
pub fn Picture.at(self, now: Int) -> List<Seen> {
  var seen = List<Seen>()
  for number, word in @words {
    if not has_passed(word.shown_at, now) or has_passed(word.hidden_at, now) { continue }
    (x, y) = word.place_at(now)
    ink = word.ink else panic("a word has no strokes")
    seen.push(Seen {
      number,
      text: word.text,
      color: word.color,
      x,
      y,
      ink: Box {
        left: x + ink.left,
        top: y + ink.top,
        right: x + ink.right,
        bottom: y + ink.bottom,
      },
      is_finished: word.opacity.at(now) == 1.0
        and word.letters.all(stroke => stroke.is_whole(now))
        and word.strikes.all(strike => strike.is_whole(now) or strike.is_unseen(now)),
      is_crossed: word.strikes.any(strike => strike.is_whole(now)),
      brightness: word.stroke_opacity.at(now),
    })
  }

  seen.sort_by(word => (word.y, word.x))
  seen
}

// When each word appears, and several moments in each slide. Only then can two words first meet.
pub fn Picture.risky_moments(self) -> List<Int> {
  var moments = Set.of(@words.filter_map(word => word.shown_at))
  for word in @words {
    for slide in word.slides {
      for part in 0..=12 {
        _ = moments.add(slide.span.start + (slide.span.end - slide.span.start) * part / 12)
      }
    }
  }

  moments.keys()
}

// What the plate on the frame says, with one text for each label that's shown.
pub fn plate_at(svg: Str, now: Int) -> List<Text> {
  labels = between(svg, "<g id=\"plate\"", "<g id=").split_text("<g display=\"none\">").list()[1..]
  labels
    .filter(label => {
      latest =
        label.lines().last_where(tag => tag.starts_with("<set ") and time(tag, "begin") <= now)
      latest is some(tag) and attribute(tag, "to") == "inline"
    })
    .map(label => between(label, "<desc>", "</desc>"))
}
