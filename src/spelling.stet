// Says which spellings count as the same word, or the same name.
import unicode
import ./menu { Line }

fn core_of(word: Str) -> Str {
  unicode.trim_where(word, letter => unicode.is_punctuation_or_symbol(letter))
}

// Whether the word is all punctuation or symbols, as & and -- are.
fn is_only_symbols(word: Str) -> Bool { core_of(word).is_empty() }

// To Unicode a backtick is a symbol, but on the board it's a quotation mark.
fn is_punctuation(letter: Char) -> Bool {
  letter == '`' or unicode.category(letter).label.starts_with("P")
}

// What two spellings of one word have in common, such as "Soup," and "soup", or "B.L.T." and "BLT".
// Punctuation between two digits is kept, since 1.5l isn't 15l.
pub fn word_key(word: Str) -> Text {
  if is_only_symbols(word) { return word }

  var key = "", marks = "", is_after_digit = false
  for letter in core_of(word).chars {
    if is_punctuation(letter) {
      marks.push_char(letter)
      continue
    }

    if is_after_digit and letter.is_digit() { key.add(marks) }
    key.push_char(letter)
    marks.clear()
    is_after_digit = letter.is_digit()
  }

  unicode.name_key(key)
}

// The words by which a line's name is compared, without their case and punctuation. Symbols such as
// & only count if there's nothing else.
pub fn name_keys(line: Line) -> List<Text> {
  has_nothing_else = line.name.all(word => is_only_symbols(word))
  line.name.filter_map(word => if has_nothing_else or not is_only_symbols(word) {
    word_key(word)
  } else {
    none
  })
}
