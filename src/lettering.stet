// How large the writing is, in the picture's units.
import ./font
import ./menu { Kind }

pub const row_height = 420

// The least room between a dish and its price.
pub const price_gap = 200

// How far a dish's later rows are indented.
pub const indent = 300

// The picture's units in one of the font's.
pub fn scale(kind: Kind) -> F64 {
  if kind == :heading { 11.5 } else { 10.5 }
}

// The letters are drawn wider than the font has them, which is easier to read from across a room.
pub fn stretch(kind: Kind) -> F64 {
  if kind == :heading { 1.4 } else { 1.2 }
}

// Each word has this much room on both sides, in the font's units, so two of them make a space.
pub const side_room = 6.0

// The width of a word and the room on both sides of it.
pub fn word_width(word: Str, kind: Kind) -> Size {
  exact = (font.draw_word(word).width + 2.0 * side_room) * scale(kind) * stretch(kind)
  Size(exact.ceil().to_int() else panic("a word's width is finite"))
}
