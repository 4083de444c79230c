// Reads the owner's file, which holds each version of the menu under the time that it takes effect.
import unicode
import ./clock { ClockTime }
import ./font

// A divider ends the left column and starts the right.
pub type Kind = dish | heading | blank | divider

// `name` and `price` are lists of words. Only a dish can have a price.
pub data Line { kind: Kind, name: List<Text>, price: List<Text> }

// A clean version starts the board afresh, so what it leaves out is wiped and isn't sold out.
pub data Version { time: ClockTime, is_clean: Bool, lines: List<Line> }

pub spec fn are_in_order(versions: [Version]) -> Bool {
  every j in 0..versions.size {
    every i in 0..j { versions[j].time.is_after(versions[i].time) }
  }
}

pub type Problem =
  | no_time_yet
  | bad_time
  | not_later(ClockTime)
  | first_has_no_date
  | empty_heading
  | second_divider
  | missing_letter(Char)
  | odd_line_break(Char)

pub type Error = no_versions | on_line(number: Int, problem: Problem)

pub fn Error.message(self) -> Text {
  :on_line(number, problem) = self else return "there's no version, so begin with a time: @ 07:30"
  reason: Text = match problem {
    :no_time_yet => "a version has to begin with its time, as in @ 07:30"
    :bad_time => "expected a time, as in @ 07:30 or @ 2027-01-07 07:30"
    :not_later(previous) => "this time has to be later than the one before it, {previous}"
    :first_has_no_date => "this version has a date, so the first one needs a date too"
    :empty_heading => "the heading has no words"
    :second_divider => "a version can only have one |, since the board has two columns at most"
    :missing_letter(letter) => "there's no chalk letter for {letter} (U+{Int(letter).hex(4)})"
    :odd_line_break(mark) => "there's an unusual line break (U+{Int(mark).hex(4)}), so retype it"
  }

  "line {number}: {reason}"
}

const blank_line = Line { kind: :blank, name: [], price: [] }
pub const divider = Line { kind: :divider, name: [], price: [] }

pub fn has_digit(word: Str) -> Bool { word.bytes.any(byte => byte.is_digit()) }

fn is_currency_sign(letter: Char) -> Bool { letter is '$' | '£' | '€' | '¥' | '¢' }

// Accepts 4, 4.50, £4,50, 3/3.50 and 80p, and a currency sign or a slash by itself.
fn may_be_in_price(word: Str) -> Bool {
  amount = if has_digit(word) { word.trim_suffix("p") } else { word }
  amount.char_list()
    .all(letter => letter is '0'..='9' | '.' | ',' | '/' | '+' or is_currency_sign(letter))
}

// Accepts £3, 80p, 3.50 and 3,50, but not 3 or 3.5, which could be a count or a size.
fn is_written_as_money(number: Str) -> Bool {
  letters = number.char_list()
  letters.any(letter => is_currency_sign(letter))
    or number.ends_with("p")
    or letters.last_items(3) is ['.' | ',', '0'..='9', '0'..='9']
}

fn is_lone_sign(word: Str) -> Bool { word.char_list().all(letter => is_currency_sign(letter)) }

fn is_dots_or_commas(word: Str) -> Bool { word.bytes.all(byte => byte is '.' | ',') }

// A word, with any lone currency signs that belong to it, and the position of the first of those.
data Term { start: Size, text: Text }

// A lone currency sign goes with the number just before it if the line ends in such a sign. Failing
// that, it goes with the number just after it.
fn with_signs_joined(words: [Text]) -> List<Term> {
  claim every term in result { term.start < words.size }

  do_signs_follow = words.last() is some(last) and is_lone_sign(last)
  var terms = List<Term>()
  for at, word in words {
    joins = terms.last() is some(before)
      and if is_lone_sign(before.text) {
        has_digit(word) or is_lone_sign(word)
      } else {
        do_signs_follow and has_digit(before.text) and is_lone_sign(word)
      }

    if not joins { terms.push(Term { start: at, text: "" }) }
    terms[terms.size - 1].text.add(word)
  }

  terms
}

// The position of the price's first word, or the number of words if there's no price. A number
// before another has to be written as money, or linked to it as by a slash, so "Combo 2 ... 6.50"
// keeps its 2. The first term is never a price.
fn price_start(words: [Text]) -> Size {
  claim result <= words.size

  terms = with_signs_joined(words)
  var start = words.size, is_before_number = false
  for term in reverse terms {
    if term.start == 0 or not may_be_in_price(term.text) { break }
    if has_digit(term.text) {
      if is_before_number and not is_written_as_money(term.text) { break }
      is_before_number = true
    } else if not is_dots_or_commas(term.text) and not is_lone_sign(term.text) {
      is_before_number = false
    }

    start = term.start
  }

  if words[start..].any(word => has_digit(word)) { start } else { words.size }
}

// These count as white space, but an editor may start a new line at them.
fn is_line_break(letter: Char) -> Bool {
  letter is '\r' | '\u{b}' | '\u{c}' | '\u{85}' | '\u{2028}' | '\u{2029}'
}

fn split_words(text: Str) -> List<Text> {
  if unicode.trim(text).char_list().first_where(letter => is_line_break(letter)) is some(mark) {
    fail Problem.odd_line_break(mark)
  }

  var words = List<Text>()
  for word in unicode.words(unicode.nfc(text)) {
    if font.first_missing_letter(word) is some(letter) { fail Problem.missing_letter(letter) }
    words.push(word)
  }

  words
}

pub fn parse_line(text: Str) -> Line {
  words = split_words(text)
  if words.is_empty() { return blank_line }
  if words.size == 1 and words[0] == "|" { return divider }
  if words[0] == "#" {
    if words.size == 1 { fail Problem.empty_heading }
    return Line { kind: :heading, name: words[1..], price: [] }
  }

  start = price_start(words)
  Line { kind: :dish, name: words[..start], price: words[start..] }
}

fn parse_time(text: Str, previous: ClockTime?) -> ClockTime {
  claim if succeeds and previous is some(before) { result.is_after(before) }

  given = clock.parse(text) else fail Problem.bad_time
  before = previous else return given
  time = given.on_day_of(before)
  gap = time.since(before) else fail Problem.first_has_no_date
  if gap <= 0s { fail Problem.not_later(before) }
  time
}

fn drop_last_blanks(edit lines: List<Line>) {
  while lines.last()?.kind == :blank { _ = lines.pop() }
}

fn add_line(edit versions: List<Version>, text: Str) {
  claim if are_in_order(old versions) { are_in_order(versions) }

  if unicode.trim(text).strip_prefix("@") is some(header) {
    is_clean = header.words().last() == "clean"
    time = if is_clean { header.trim_suffix("clean") } else { header }
    versions.push(Version { time: parse_time(time, versions.last()?.time), is_clean, lines: [] })
    return
  }

  line = parse_line(text)
  if versions.is_empty() {
    if line.kind != :blank { fail Problem.no_time_yet }
    return
  }

  edit lines = versions[versions.size - 1].lines
  if line.kind == :divider {
    if lines.has(divider) { fail Problem.second_divider }
    drop_last_blanks(edit lines)
  }

  is_at_top = lines.is_empty() or lines.last()?.kind == :divider
  if line.kind != :blank or not is_at_top { lines.push(line) }
}

// Blank lines at either end of a column are dropped. If any version has a divider, each is given
// one.
pub fn parse(text: Str) -> List<Version> {
  claim if succeeds { result.size > 0 and are_in_order(result) }

  var versions = List<Version>()
  for index, line in text.lines() {
    add_line(edit versions, line) catch problem { fail Error.on_line(index + 1, problem) }
  }

  if versions.is_empty() { fail Error.no_versions }
  is_divided = versions.any(version => version.lines.has(divider))
  for edit version in versions {
    drop_last_blanks(edit version.lines)
    if is_divided and not version.lines.has(divider) { version.lines.push(divider) }
  }

  versions
}
