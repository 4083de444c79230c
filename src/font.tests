test "every printable ASCII character has a letter" {
  for code in 33..127 { expect draw_letter(Char(u8(code))) is not none }
}

test "every letter stays inside its box" {
  for code in 0..0x2700 {
    letter = Char.of(u32(code)) else continue
    drawing = draw_letter(letter) else continue
    (low, high) = bounds(drawing.strokes)
    expect low.x == 0.0 and high.x <= drawing.width
    expect top <= low.y and high.y <= bottom
    expect drawing.strokes.all(stroke => stroke.size >= 2)
  }
}

test "an accent adds its strokes, and replaces the dot of an i" {
  expect draw_word("é").strokes.size == draw_word("e").strokes.size + 1
  expect draw_word("î").strokes.size == draw_word("i").strokes.size
}

test "letters follow each other with a gap" {
  expect draw_word("HT").width == 12.0 + letter_gap + 14.0
}

expect first_missing_letter("Crème-brûlée£€") is none
expect first_missing_letter("tea茶") == '茶'
expect first_missing_letter("phở") == 'ở'
