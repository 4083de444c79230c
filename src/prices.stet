// Says where a dish's name ends and its price starts. A sign is always a currency sign.

pub fn has_digit(word: Str) -> Bool { word.bytes.any(byte => byte.is_digit()) }

fn is_currency_sign(letter: Char) -> Bool { letter is '$' | '£' | '€' | '¥' | '¢' }

// Accepts 4, 4.50, £4,50, 3/3.50 and 80p, and a currency sign or a slash by itself.
fn may_be_in_price(word: Str) -> Bool {
  amount = if has_digit(word) { word.trim_suffix("p") } else { word }
  amount.char_list()
    .all(letter => letter is '0'..='9' | '.' | ',' | '/' | '+' or is_currency_sign(letter))
}

// Accepts £3, 80p, 3.50 and 3,50, but not 3 or 3.5, which could be a count or a size.
fn is_written_as_money(number: Str) -> Bool {
  letters = number.char_list()
  letters.any(letter => is_currency_sign(letter))
    or number.ends_with("p")
    or letters.last_items(3) is ['.' | ',', '0'..='9', '0'..='9']
}

fn is_lone_currency_sign(word: Str) -> Bool {
  word.char_list().all(letter => is_currency_sign(letter))
}

fn is_dots_or_commas(word: Str) -> Bool { word.bytes.all(byte => byte is '.' | ',') }

// A word, with any lone currency signs that belong to it, and the position of the first of those.
data Term { start: Size, text: Text }

// A lone currency sign goes with the number just before it if the line ends in such a sign. Failing
// that, it goes with the number just after it.
fn with_signs_joined(words: [Text]) -> List<Term> {
  claim every term in result { term.start < words.size }

  do_signs_follow = words.last() is some(last) and is_lone_currency_sign(last)
  var terms = List<Term>()
  for at, word in words {
    joins = terms.last() is some(before)
      and if is_lone_currency_sign(before.text) {
        has_digit(word) or is_lone_currency_sign(word)
      } else {
        do_signs_follow and has_digit(before.text) and is_lone_currency_sign(word)
      }

    if not joins { terms.push(Term { start: at, text: "" }) }
    terms[terms.size - 1].text.add(word)
  }

  terms
}

// The position of the price's first word, or the number of words if there's no price. A number
// before another has to be written as money, or linked to it as by a slash, so "Combo 2 ... 6.50"
// keeps its 2. The first term is never a price.
pub fn price_start(words: [Text]) -> Size {
  claim result <= words.size

  terms = with_signs_joined(words)
  var start = words.size, is_before_number = false
  for term in reverse terms {
    if term.start == 0 or not may_be_in_price(term.text) { break }
    if has_digit(term.text) {
      if is_before_number and not is_written_as_money(term.text) { break }
      is_before_number = true
    } else if not is_dots_or_commas(term.text) and not is_lone_currency_sign(term.text) {
      is_before_number = false
    }

    start = term.start
  }

  if words[start..].any(word => has_digit(word)) { start } else { words.size }
}
