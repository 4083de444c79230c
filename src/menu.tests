fn split(text: Str) -> Text {
  line = parse_line(text)
  "{line.name.join(" ")}|{line.price.join(" ")}"
}

fn complaint(text: Str) -> Text {
  _ = parse(text) catch e { return e.message() }
  "accepted"
}

test "a price is recognized at the end of a dish" {
  expect split("Tomato  soup\t4.50") == "Tomato soup|4.50"
  expect split("Scone £3") == "Scone|£3"
  expect split("Jam 80p") == "Jam|80p"
  expect split("Tarte 4,50 €") == "Tarte|4,50 €"
  expect split("Latte 3.00 / 3.50") == "Latte|3.00 / 3.50"
  expect split("Combo 2 6.50") == "Combo 2|6.50"
  expect split("#1 special +1") == "#1 special|+1"
}

test "a number written as money joins the price that it stands before" {
  money = each("£3", "3€", "$3", "¥300", "50¢", "80p", "+50p", "3.00", "3,00", ".50", "1,200.00")
  expect split("Latte {money} 4") == "Latte|{money} 4"
  expect split("Latte {money} {money} {money} 4 €") == "Latte|{money} {money} {money} 4 €"
  expect split("Latte 2 / {money} 4") == "Latte|2 / {money} 4"
}

test "any other number there stays in the name, with all before it" {
  other = each("3", "300", "3.5", "3.", "1.000", "3.00,", "3/10", "0.33l", "35kr", "£4/cup")
  expect split("Latte {other} 4") == "Latte {other}|4"
  expect split("Latte £2 {other} 6.50 7.50") == "Latte £2 {other}|6.50 7.50"
}

test "a dish keeps its number, however its prices are set out" {
  name = each("Latte", "Menu 1", "Wine 12.5", "Cola 0.33l", "1664")
  for leader in ["", "... ", ". . ", ", "] {
    for amount in ["€4", "€ 4", "4€", "4 €", "£ 9.50", "9,50 €", "9,50", "80p"] {
      for second in ["", " {amount}", " / {amount}", " + {amount}", " , {amount}"] {
        price = "{leader}{amount}{second}"
        expect split("{name} {price}") == "{name}|{price}"
      }
    }
  }
}

test "a slash or a plus brings a bare number into the price, even beside dots" {
  link = each("/", "+", "... /", "+ ...", "/ €", "€ /")
  expect split("Latte 3 {link} 4") == "Latte|3 {link} 4"
}

// Every line of up to `size` of these words.
fn lines_from(words: [Str], size: Int) -> List<Text> {
  if size == 0 { return [] }
  shorter = lines_from(words, size - 1)
  words.flat_map(word => ["{word}"] + shorter.map(rest => "{word} {rest}"))
}

test "joining lone currency signs to their numbers never changes the name" {
  set_time_limit(120s)
  numbers = ["1", "9,50", "80p"]
  for apart in lines_from(["Menu", "€", ",", "/", "1", "9,50", "80p"], 5) {
    var joined = copy apart
    while joined.contains("€ €") { joined = joined.replace("€ €", "€€") }
    for number in numbers {
      joined = if apart.ends_with("€") {
        joined.replace("{number} €", "{number}€")
      } else {
        joined.replace("€ {number}", "€{number}")
      }
    }

    expect (apart, parse_line(apart).name.join("")) == (apart, parse_line(joined).name.join(""))
  }
}

test "the limits that README.md gives" {
  expect split("Combo 2 6.50 7.50") == "Combo 2|6.50 7.50"
  expect split("Latte 3 4") == "Latte 3|4"
  expect split("Latte 3 / 4") == "Latte|3 / 4"
  expect split("Cola 0.33 2.50") == "Cola|0.33 2.50"
  expect split("Cola 0.33l 2.50") == "Cola 0.33l|2.50"
  expect split("Bun 35kr") == "Bun 35kr|"
  expect split("Cocoa £4/cup") == "Cocoa £4/cup|"
}

test "a line's first word is never a price" {
  expect split("£3.00 £3.50 £4.00") == "£3.00|£3.50 £4.00"
}

test "other lines have no price" {
  expect split("Ask about cakes ...") == "Ask about cakes ...|"
  expect split("Open until 5pm") == "Open until 5pm|"
  expect split("1664") == "1664|"
  expect split("# 2 for 5") == "2 for 5|"
  expect split("# Coffee £3.00 £3.50") == "Coffee £3.00 £3.50|"
}

test "an accent is the same however it was typed" {
  expect parse_line("Cafe\u{301}") == parse_line("Café")
}

test "versions keep their inner blank lines, and take the date of the one before" {
  versions = parse("\n@ 2027-01-07 7:30\r\n\n# Hot\n\nTea 2\n\n@11:00\n")
  expect versions.map(version => "{version.time}") == ["2027-01-07 07:30", "2027-01-07 11:00"]
  expect versions[0].lines.map(line => line.kind) == [:heading, :blank, :dish]
  expect versions[1].lines.is_empty()
}

test "the word clean may follow a version's time" {
  (gap, end) = (each(" ", " \t "), each("", " ", "\r"))
  versions = parse("@ 2027-01-07 7:30{gap}clean{end}\n@ 9:00\nclean\n@11:30{gap}clean{end}\n")
  expect versions.map(version => ("{version.time}", version.is_clean, version.lines.size)) == [
    ("2027-01-07 07:30", true, 0),
    ("2027-01-07 09:00", false, 1),
    ("2027-01-07 11:30", true, 0),
  ]
}

test "anything else beside the time is a mistake" {
  header = each(
    "9:00 Clean",
    "9:00 clean now",
    "9:00 clean clean",
    "9:00clean",
    "9:00 unclean",
    "clean 9:00",
    "clean",
    "2027-01-07 clean",
  )
  expect complaint("@ 8:00\n@ {header}")
    == "line 2: expected a time, as in @ 07:30 or @ 2027-01-07 07:30"
}

fn kinds(text: Str) -> List<Text> {
  parse(text).map(version => version.lines.map(line => line.kind.name).join(" "))
}

test "a | ends the left column, and blank lines beside it are dropped" {
  expect kinds("@ 9:00\nTea\n\n\n \t| \n\n\nPie\n\nBun\n\n") == ["dish divider dish blank dish"]
  expect kinds("@ 9:00\n\n|\n\n@ 9:01\n|\nTea") == ["divider", "divider dish"]
  expect kinds("@ 9:00\n||\n| |\nTea | 2\n# |") == ["dish dish dish heading"]
}

test "if one version has two columns, the others are all on the left" {
  expect kinds("@ 9:00\nTea\n\n@ 9:01\n|\nTea\n@ 9:02")
    == ["dish divider", "divider dish", "divider"]
}

test "each mistake is reported with its line" {
  expect complaint("\n") == "there's no version, so begin with a time: @ 07:30"
  expect complaint("Tea") == "line 1: a version has to begin with its time, as in @ 07:30"
  expect complaint("@ noon") == "line 1: expected a time, as in @ 07:30 or @ 2027-01-07 07:30"
  expect complaint("@ 9:00\n@ {each("9:00", "8:59")}")
    == "line 2: this time has to be later than the one before it, 09:00"
  expect complaint("@ 9:00\n@ 2027-01-07 10:00")
    == "line 2: this version has a date, so the first one needs a date too"
  expect complaint("|\n@ 9:00") == "line 1: a version has to begin with its time, as in @ 07:30"
  expect complaint("@ 9:00\n|\n\n|")
    == "line 4: a version can only have one |, since the board has two columns at most"
  expect complaint("@ 9:00\n#") == "line 2: the heading has no words"
  expect complaint("@ 9:00\nTea\n茶 2") == "line 3: there's no chalk letter for 茶 (U+8336)"
}

test "an unusual line break is refused, unless it's at the end of a line" {
  expect complaint("@ 9:00\nTea 2\u{2028}Pie 3")
    == "line 2: there's an unusual line break (U+2028), so retype it"
  expect complaint("@ 9:00\nTea 2\r@ 10:00\rTea 3")
    == "line 2: there's an unusual line break (U+000d), so retype it"
  expect complaint("@ 9:00\r\r\nTea 2\r\r\nPie 3\u{2028}") == "accepted"
}

test "a character inside a line is written, or is a gap between words, or is refused" {
  for code in 0..=0x3000 {
    letter = Char.of(u32(code)) else continue
    if letter == '\n' { continue }
    text = "Tea {letter} pot"
    if letter == '\t' or unicode.category(letter) == :space_separator {
      expect split(text) == "Tea pot|"
    } else if complaint("@ 9:00\n{text}") == "accepted" {
      expect split(text) == "{unicode.nfc(text)}|"
    }
  }
}

test "any text is either read or refused" (text: Text) { _ = complaint("@ 9:00\n{text}") }
