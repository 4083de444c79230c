// Reads the owner's file, which holds each version of the menu under the time that it takes effect.
import unicode
import ./clock { ClockTime }
import ./font
import ./prices { price_start }

// A divider ends the left column and starts the right.
pub type Kind = dish | heading | blank | divider

// `name` and `price` are lists of words. Only a dish can have a price.
pub data Line { kind: Kind, name: List<Text>, price: List<Text> }

// A clean version starts the board afresh, so what it leaves out is wiped and isn't sold out.
pub data Version { time: ClockTime, is_clean: Bool, lines: List<Line> }

pub spec fn are_in_order(versions: [Version]) -> Bool {
  every j in 0..versions.size {
    every i in 0..j { versions[j].time.is_after(versions[i].time) }
  }
}

pub type Problem =
  | no_time_yet
  | bad_time
  | not_later(ClockTime)
  | first_has_no_date
  | empty_heading
  | second_divider
  | missing_letter(Char)
  | odd_line_break(Char)

pub type Error = no_versions | on_line(number: Int, problem: Problem)

pub fn Error.message(self) -> Text {
  :on_line(number, problem) = self else return "there's no version, so begin with a time: @ 07:30"
  reason: Text = match problem {
    :no_time_yet => "a version has to begin with its time, as in @ 07:30"
    :bad_time => "expected a time, as in @ 07:30 or @ 2027-01-07 07:30"
    :not_later(previous) => "this time has to be later than the one before it, {previous}"
    :first_has_no_date => "this version has a date, so the first one needs a date too"
    :empty_heading => "the heading has no words"
    :second_divider => "a version can only have one |, since the board has two columns at most"
    :missing_letter(letter) => "there's no chalk letter for {letter} (U+{Int(letter).hex(4)})"
    :odd_line_break(mark) => "there's an unusual line break (U+{Int(mark).hex(4)}), so retype it"
  }

  "line {number}: {reason}"
}

const blank_line = Line { kind: :blank, name: [], price: [] }
pub const divider = Line { kind: :divider, name: [], price: [] }

// These count as white space, but an editor may start a new line at them.
fn is_line_break(letter: Char) -> Bool {
  letter is '\r' | '\u{b}' | '\u{c}' | '\u{85}' | '\u{2028}' | '\u{2029}'
}

fn split_words(text: Str) -> List<Text> {
  if unicode.trim(text).char_list().first_where(letter => is_line_break(letter)) is some(mark) {
    fail Problem.odd_line_break(mark)
  }

  var words = List<Text>()
  for word in unicode.words(unicode.nfc(text)) {
    if font.first_missing_letter(word) is some(letter) { fail Problem.missing_letter(letter) }
    words.push(word)
  }

  words
}

pub fn parse_line(text: Str) -> Line {
  words = split_words(text)
  if words.is_empty() { return blank_line }
  if words.size == 1 and words[0] == "|" { return divider }
  if words[0] == "#" {
    if words.size == 1 { fail Problem.empty_heading }
    return Line { kind: :heading, name: words[1..], price: [] }
  }

  start = price_start(words)
  Line { kind: :dish, name: words[..start], price: words[start..] }
}

fn parse_time(text: Str, previous: ClockTime?) -> ClockTime {
  claim if succeeds and previous is some(before) { result.is_after(before) }

  given = clock.parse(text) else fail Problem.bad_time
  before = previous else return given
  time = given.on_day_of(before)
  gap = time.since(before) else fail Problem.first_has_no_date
  if gap <= 0s { fail Problem.not_later(before) }
  time
}

fn drop_last_blanks(edit lines: List<Line>) {
  while lines.last()?.kind == :blank { _ = lines.pop() }
}

fn add_line(edit versions: List<Version>, text: Str) {
  claim if are_in_order(old versions) { are_in_order(versions) }

  if unicode.trim(text).strip_prefix("@") is some(header) {
    is_clean = header.words().last() == "clean"
    time = if is_clean { header.trim_suffix("clean") } else { header }
    versions.push(Version { time: parse_time(time, versions.last()?.time), is_clean, lines: [] })
    return
  }

  line = parse_line(text)
  if versions.is_empty() {
    if line.kind != :blank { fail Problem.no_time_yet }
    return
  }

  edit lines = versions[versions.size - 1].lines
  if line.kind == :divider {
    if lines.has(divider) { fail Problem.second_divider }
    drop_last_blanks(edit lines)
  }

  is_at_top = lines.is_empty() or lines.last()?.kind == :divider
  if line.kind != :blank or not is_at_top { lines.push(line) }
}

// Blank lines at either end of a column are dropped. If any version has a divider, each is given
// one.
pub fn parse(text: Str) -> List<Version> {
  claim if succeeds { result.size > 0 and are_in_order(result) }

  var versions = List<Version>()
  for index, line in text.lines() {
    add_line(edit versions, line) catch problem { fail Error.on_line(index + 1, problem) }
  }

  if versions.is_empty() { fail Error.no_versions }
  is_divided = versions.any(version => version.lines.has(divider))
  for edit version in versions {
    drop_last_blanks(edit version.lines)
    if is_divided and not version.lines.has(divider) { version.lines.push(divider) }
  }

  versions
}
