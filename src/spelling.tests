import ./font
import ./menu

// Each punctuation mark that there's a chalk letter for.
fn punctuation() -> List<Char> {
  List.filled_by(0x2700, code => Char.of(u32(code)) else ' ').filter(letter => {
    unicode.category(letter).label.starts_with("P") and font.draw_letter(letter) is not none
  })
}

test "punctuation inside a word makes no difference, except between two digits" {
  set_time_limit(120s)
  start = each("", "# ")
  for mark in punctuation() {
    for inside in ["{mark}", "{mark}.", "-{mark}{mark}"] {
      for (left, right) in [("é", "s"), ("No", "1"), ("7", "up"), ("1", "½"), ("1", "5l")] {
        (plain, marked) = ("{left}{right}", "{left}{inside}{right}")
        keys = [plain, marked].map(word => name_keys(menu.parse_line("{start}{word}")))
        expect (keys[0] == keys[1]) == (right != "5l")
      }
    }
  }
}

test "an accent, a space, a symbol or the mark between two digits still makes a difference" {
  (one, other) =
    each(("Creme", "Crème"), ("Ice-cream", "Ice cream"), ("£3/£4", "£34"), ("1.5l", "1/5l"))
  expect name_keys(menu.parse_line(one)) != name_keys(menu.parse_line(other))
}
