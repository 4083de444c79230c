// The built-in stroke letters, as the paths that a piece of chalk follows.
//
// A shape is written like an SVG path. M starts a stroke, L draws a straight line, and Q and C draw
// curves. Capitals run from y = 0 down to the baseline at 20, small letters start at 7, and tails
// reach 26.

pub table shape(letter: Char) -> Str? {
  'A'         => "M0 20 L7 0 L14 20 M3 13 L11 13"
  'B'         => "M0 0 L0 20 M0 0 C13 -1 13 9 3 9 C15 8 15 21 0 20"
  'C'         => "M13 3 C8 -3 0 1 0 10 C0 20 8 23 13 17"
  'D'         => "M0 0 L0 20 M0 0 Q13 0 13 10 Q13 20 0 20"
  'E'         => "M11 0 L0 0 L0 20 L11 20 M0 10 L9 10"
  'F'         => "M11 0 L0 0 L0 20 M0 10 L9 10"
  'G'         => "M13 3 C8 -3 0 1 0 10 C0 23 14 23 14 11 L8 11"
  'H'         => "M0 0 L0 20 M12 0 L12 20 M0 10 L12 10"
  'I'         => "M3 0 L3 20 M0 0 L6 0 M0 20 L6 20"
  'J'         => "M9 0 L9 14 C9 22 1 22 0 15"
  'K'         => "M0 0 L0 20 M11 0 L1 11 L12 20"
  'L'         => "M0 0 L0 20 L10 20"
  'M'         => "M0 20 L1 0 L8 14 L15 0 L16 20"
  'N'         => "M0 20 L0 0 L12 20 L12 0"
  'O'         => "M8 0 C3 0 0 4 0 10 C0 23 15 24 15 10 C15 4 12 0 7 0"
  'P'         => "M0 0 L0 20 M0 0 C15 -1 15 12 0 11"
  'Q'         => "M8 0 C3 0 0 4 0 10 C0 23 15 24 15 10 C15 4 12 0 7 0 M9 15 L15 22"
  'R'         => "M0 0 L0 20 M0 0 C15 -1 14 11 2 10 L12 20"
  'S'         => "M11 2 C5 -3 -4 4 4 9 L8 11 C16 17 6 24 0 17"
  'T'         => "M0 0 L14 0 M7 0 L7 20"
  'U'         => "M0 0 L0 13 C0 22 12 22 12 13 L12 0"
  'V'         => "M0 0 L7 20 L14 0"
  'W'         => "M0 0 L5 20 L10 5 L15 20 L20 0"
  'X'         => "M0 0 L12 20 M12 0 L0 20"
  'Y'         => "M0 0 L6 10 M13 0 L6 10 L6 20"
  'Z'         => "M0 0 L12 0 L0 20 L12 20"
  'a'         => "M9 9 C5 4 0 9 0 14 C0 22 8 22 9 13 M9 7 Q9 17 10 20"
  'b'         => "M0 0 L0 20 M0 12 C3 5 10 6 10 13 C10 21 3 22 0 18"
  'c'         => "M9 9 C5 4 0 8 0 14 C0 20 5 22 9 18"
  'd'         => "M9 9 C5 4 0 9 0 14 C0 22 8 22 9 13 M9 0 Q9 17 10 20"
  'e'         => "M0 14 L9 12 C9 5 0 5 0 14 C0 20 5 22 9 18"
  'f'         => "M9 1 C5 -2 3 1 3 5 L3 20 M0 8 L8 8"
  'g'         => "M9 9 C5 4 0 9 0 13 C0 21 8 21 9 13 M9 7 L9 21 C9 27 3 27 1 24"
  'h'         => "M0 0 L0 20 M0 13 C2 5 9 5 9 12 L9 20"
  'i'         => "M1 7 L1 20 M1 2 L1 1"
  'ı'         => "M1 7 L1 20"
  'j'         => "M4 7 L4 22 Q4 27 0 25 M4 2 L4 1"
  'k'         => "M0 0 L0 20 M8 7 L1 14 L9 20"
  'l'         => "M0 0 L0 16 Q0 21 3 20"
  'm'         => "M0 7 L0 20 M0 12 C2 5 8 6 8 12 L8 20 M8 12 C10 5 16 6 16 12 L16 20"
  'n'         => "M0 7 L0 20 M0 13 C2 5 9 5 9 12 L9 20"
  'o'         => "M5 7 Q0 7 0 14 C0 22 10 22 10 13 Q10 7 4 7"
  'p'         => "M0 7 L0 26 M0 12 C3 5 10 6 10 13 C10 21 3 22 0 18"
  'q'         => "M9 9 C5 4 0 9 0 14 C0 22 8 22 9 13 M9 7 L9 26 L11 24"
  'r'         => "M0 7 L0 20 M0 13 Q2 5 7 8"
  's'         => "M8 8 C3 5 -3 10 3 13 L5 14 C12 18 4 23 0 18"
  't'         => "M3 2 L3 16 Q3 22 8 19 M0 8 L8 8"
  'u'         => "M0 7 L0 15 C0 22 7 22 9 14 M9 7 Q9 17 10 20"
  'v'         => "M0 7 L5 20 L10 7"
  'w'         => "M0 7 L4 20 L8 9 L12 20 L16 7"
  'x'         => "M0 7 L9 20 M9 7 L0 20"
  'y'         => "M0 7 L5 19 M10 7 L5 21 Q3 27 0 25"
  'z'         => "M0 7 L9 7 L0 20 L9 20"
  '0'         => "M6 0 Q0 0 0 10 C0 23 11 24 11 10 Q11 0 5 0"
  '1'         => "M0 4 L5 0 L5 20"
  '2'         => "M0 4 C2 -2 12 -1 10 7 Q8 12 0 20 L11 20"
  '3'         => "M1 2 C10 -4 15 8 4 9 C16 9 11 25 0 18"
  '4'         => "M7 0 L0 14 L12 14 M9 6 L9 20"
  '5'         => "M10 0 L2 0 L1 9 C15 4 14 25 0 19"
  '6'         => "M9 0 Q0 3 0 13 C0 23 11 22 11 14 C11 7 2 7 0 13"
  '7'         => "M0 0 L11 0 Q6 9 4 20"
  '8'         => "M6 9 C-3 6 1 0 6 0 C11 0 13 6 6 9 C-3 12 -1 20 6 20 C12 20 14 12 6 9"
  '9'         => "M11 6 C10 -3 0 -1 0 6 C0 13 9 13 11 6 Q11 16 4 20"
  '.'         => "M0 19 L1 20"
  ','         => "M2 19 Q2 22 0 24"
  ':'         => "M0 9 L1 10 M0 19 L1 20"
  ';'         => "M1 9 L2 10 M2 19 Q2 22 0 24"
  '!'         => "M1 0 L1 14 M1 19 L1 20"
  '¡'         => "M1 6 L1 7 M1 12 L1 26"
  '?'         => "M0 3 C4 -4 15 2 7 9 Q5 11 5 14 M5 19 L5 20"
  '¿'         => "M5 6 L5 7 M5 12 Q5 15 3 17 C-5 24 6 29 10 23"
  '\'' or '’' => "M2 0 Q2 3 0 6"
  '`' or '‘'  => "M0 0 Q0 3 2 6"
  '"' or '”'  => "M2 0 Q2 3 0 6 M6 0 Q6 3 4 6"
  '“'         => "M0 0 Q0 3 2 6 M4 0 Q4 3 6 6"
  '-'         => "M0 13 L7 12"
  '–'         => "M0 13 L11 12"
  '—'         => "M0 13 L18 12"
  '_'         => "M0 22 L12 22"
  '…'         => "M0 19 L1 20 M6 19 L7 20 M12 19 L13 20"
  '·' or '•'  => "M0 12 L1 11 L2 12 L1 13 L0 12"
  '('         => "M5 -1 Q-5 11 5 24"
  ')'         => "M0 -1 Q10 11 0 24"
  '['         => "M5 -1 L0 -1 L0 24 L5 24"
  ']'         => "M0 -1 L5 -1 L5 24 L0 24"
  '{'         => "M6 -1 C0 -1 6 11 0 11 C6 11 0 24 6 24"
  '}'         => "M0 -1 C6 -1 0 11 6 11 C0 11 6 24 0 24"
  '/'         => "M8 -1 L0 22"
  '\\'        => "M0 -1 L8 22"
  '|'         => "M1 -1 L1 24"
  '<'         => "M10 6 L0 12 L10 18"
  '>'         => "M0 6 L10 12 L0 18"
  '+'         => "M0 12 L10 12 M5 7 L5 17"
  '×'         => "M0 8 L8 16 M8 8 L0 16"
  '='         => "M0 9 L10 9 M0 15 L10 15"
  '*'         => "M4 0 L4 9 M0 2 L8 7 M8 2 L0 7"
  '^'         => "M0 6 L4 0 L8 6"
  '~'         => "M0 13 C4 6 7 18 11 11"
  '#'         => "M5 2 L3 20 M11 2 L9 20 M1 8 L14 8 M0 14 L13 14"
  '%'         => "M3 1 C-1 1 -1 8 3 8 C7 8 7 1 3 1 M13 0 L2 20 M12 13 C8 13 8 20 12 20 C16 20 16 13 12 13"
  '&'         => "M14 20 L4 7 C-1 -2 13 -2 8 6 L2 12 C-3 20 9 25 13 11"
  '@'         => "M11 8 C4 4 3 19 11 13 M11 7 C10 19 17 16 17 10 C17 -1 0 -1 0 11 C0 20 8 23 14 20"
  '°'         => "M3 0 C-1 0 -1 6 3 6 C7 6 7 0 3 0"
  '$'         => "M10 4 C5 -1 -4 5 4 9 L7 11 C15 16 5 22 0 16 M5 -2 L5 22"
  '£'         => "M11 3 C9 -2 3 -1 3 6 Q5 16 0 20 L12 20 M0 10 L8 10"
  '€'         => "M14 2 C8 -3 3 2 3 10 C3 19 8 23 14 18 M0 8 L10 8 M0 13 L9 13"
  '¥'         => "M0 0 L6 10 M12 0 L6 10 L6 20 M1 11 L11 11 M1 15 L11 15"
  '¢'         => "M9 8 C5 3 0 7 0 12 C0 18 5 20 9 16 M5 2 L5 22"
  '½'         => "M0 2 L3 0 L3 9 M13 0 L3 20 M10 13 C13 9 19 13 11 20 L17 20"
  '¼'         => "M0 2 L3 0 L3 9 M13 0 L3 20 M14 11 L10 17 L17 17 M15 14 L15 21"
  '¾'         => "M0 1 C5 -2 7 4 2 4 C8 4 5 11 0 8 M13 0 L3 20 M14 11 L10 17 L17 17 M15 14 L15 21"
  '♥'         => "M8 7 C4 -2 -8 7 8 20 C24 7 12 -2 8 7"
  'ß'         => "M0 20 L0 6 C0 -3 14 -1 5 9 C15 12 11 23 4 19"
  'æ'         => "M1 8 Q8 5 8 12 C8 24 -4 21 1 15 L16 12 C16 5 8 5 8 14 C8 20 13 22 17 18"
  'Æ'         => "M0 20 L9 0 L19 0 M9 0 L9 20 L19 20 M4 11 L17 11"
  'œ'         => "M4 7 C-1 7 -2 20 4 20 C10 20 10 7 4 7 M9 14 L17 12 C17 5 9 5 9 14 C9 20 13 22 17 18"
  'Œ'         => "M20 0 L10 0 C-3 0 -3 20 10 20 L20 20 M11 0 L11 20 M11 10 L18 10"
  'ø'         => "M5 7 Q0 7 0 14 C0 22 10 22 10 13 Q10 7 4 7 M10 5 L0 22"
  'Ø'         => "M8 0 C3 0 0 4 0 10 C0 23 15 24 15 10 C15 4 12 0 7 0 M14 -1 L1 21"
  'ł'         => "M3 0 L3 16 Q3 21 6 20 M0 12 L7 7"
  'Ł'         => "M3 0 L3 20 L13 20 M0 13 L8 8"
  else        => none
}

// An accent is centered on x = 0. One that goes above a letter is raised to clear it.
pub table accent_above(mark: Char) -> Str? {
  '\u{300}' => "M-2 -3 L2 0"                           // grave
  '\u{301}' => "M-1 0 L3 -3"                           // acute
  '\u{302}' => "M-3 0 L0 -3 L3 0"                      // circumflex
  '\u{303}' => "M-4 0 C-1 -6 1 3 4 -3"                 // tilde
  '\u{304}' => "M-3 -1 L3 -1"                          // macron
  '\u{306}' => "M-3 -3 Q0 3 3 -3"                      // breve
  '\u{307}' => "M0 -1 L0 0"                            // dot
  '\u{308}' => "M-3 -1 L-3 0 M3 -1 L3 0"               // diaeresis
  '\u{30a}' => "M0 -3 C-3 -3 -3 1 0 1 C3 1 3 -3 0 -3"  // ring
  '\u{30b}' => "M-3 0 L-1 -3 M2 0 L4 -3"               // double acute
  '\u{30c}' => "M-3 -3 L0 0 L3 -3"                     // caron
  else      => none
}

pub table accent_below(mark: Char) -> Str? {
  '\u{323}' => "M0 24 L0 25"                   // dot
  '\u{326}' => "M1 23 L-1 26"                  // comma
  '\u{327}' => "M1 20 L0 23 C4 23 2 27 -2 26"  // cedilla
  '\u{328}' => "M3 20 C-1 24 1 27 4 25"        // ogonek
  else      => none
}
