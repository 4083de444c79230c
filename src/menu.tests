fn complaint(text: Str) -> Text {
  _ = parse(text) catch e { return e.message() }
  "accepted"
}

test "an accent is the same however it was typed" {
  expect parse_line("Cafe\u{301}") == parse_line("Café")
}

test "versions keep their inner blank lines, and take the date of the one before" {
  versions = parse("\n@ 2027-01-07 7:30\r\n\n# Hot\n\nTea 2\n\n@11:00\n")
  expect versions.map(version => "{version.time}") == ["2027-01-07 07:30", "2027-01-07 11:00"]
  expect versions[0].lines.map(line => line.kind) == [:heading, :blank, :dish]
  expect versions[1].lines.is_empty()
}

test "the word clean may follow a version's time" {
  (gap, end) = (each(" ", " \t "), each("", " ", "\r"))
  versions = parse("@ 2027-01-07 7:30{gap}clean{end}\n@ 9:00\nclean\n@11:30{gap}clean{end}\n")
  expect versions.map(version => ("{version.time}", version.is_clean, version.lines.size)) == [
    ("2027-01-07 07:30", true, 0),
    ("2027-01-07 09:00", false, 1),
    ("2027-01-07 11:30", true, 0),
  ]
}

test "anything else beside the time is a mistake" {
  header = each(
    "9:00 Clean",
    "9:00 clean now",
    "9:00 clean clean",
    "9:00clean",
    "9:00 unclean",
    "clean 9:00",
    "clean",
    "2027-01-07 clean",
  )
  expect complaint("@ 8:00\n@ {header}")
    == "line 2: expected a time, as in @ 07:30 or @ 2027-01-07 07:30"
}

fn kinds(text: Str) -> List<Text> {
  parse(text).map(version => version.lines.map(line => line.kind.name).join(" "))
}

test "a | ends the left column, and blank lines beside it are dropped" {
  expect kinds("@ 9:00\nTea\n\n\n \t| \n\n\nPie\n\nBun\n\n") == ["dish divider dish blank dish"]
  expect kinds("@ 9:00\n\n|\n\n@ 9:01\n|\nTea") == ["divider", "divider dish"]
  expect kinds("@ 9:00\n||\n| |\nTea | 2\n# |") == ["dish dish dish heading"]
}

test "if one version has two columns, the others are all on the left" {
  expect kinds("@ 9:00\nTea\n\n@ 9:01\n|\nTea\n@ 9:02")
    == ["dish divider", "divider dish", "divider"]
}

test "each mistake is reported with its line" {
  expect complaint("\n") == "there's no version, so begin with a time: @ 07:30"
  expect complaint("Tea") == "line 1: a version has to begin with its time, as in @ 07:30"
  expect complaint("@ noon") == "line 1: expected a time, as in @ 07:30 or @ 2027-01-07 07:30"
  expect complaint("@ 9:00\n@ {each("9:00", "8:59")}")
    == "line 2: this time has to be later than the one before it, 09:00"
  expect complaint("@ 9:00\n@ 2027-01-07 10:00")
    == "line 2: this version has a date, so the first one needs a date too"
  expect complaint("|\n@ 9:00") == "line 1: a version has to begin with its time, as in @ 07:30"
  expect complaint("@ 9:00\n|\n\n|")
    == "line 4: a version can only have one |, since the board has two columns at most"
  expect complaint("@ 9:00\n#") == "line 2: the heading has no words"
  expect complaint("@ 9:00\nTea\n茶 2") == "line 3: there's no chalk letter for 茶 (U+8336)"
}

test "an unusual line break is refused, unless it's at the end of a line" {
  expect complaint("@ 9:00\nTea 2\u{2028}Pie 3")
    == "line 2: there's an unusual line break (U+2028), so retype it"
  expect complaint("@ 9:00\nTea 2\r@ 10:00\rTea 3")
    == "line 2: there's an unusual line break (U+000d), so retype it"
  expect complaint("@ 9:00\r\r\nTea 2\r\r\nPie 3\u{2028}") == "accepted"
}

fn priceless_name(text: Str) -> Text {
  line = parse_line(text)
  expect line.price.is_empty()
  line.name.join(" ")
}

test "a character inside a line is written, or is a gap between words, or is refused" {
  for code in 0..=0x3000 {
    letter = Char.of(u32(code)) else continue
    if letter == '\n' { continue }
    text = "Tea {letter} pot"
    if letter == '\t' or unicode.category(letter) == :space_separator {
      expect priceless_name(text) == "Tea pot"
    } else if complaint("@ 9:00\n{text}") == "accepted" {
      expect priceless_name(text) == unicode.nfc(text)
    }
  }
}

test "any text is either read or refused" (text: Text) { _ = complaint("@ 9:00\n{text}") }
