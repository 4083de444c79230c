import ./menu { parse_line }

fn split(text: Str) -> Text {
  line = parse_line(text)
  "{line.name.join(" ")}|{line.price.join(" ")}"
}

test "a price is recognized at the end of a dish" {
  expect split("Tomato  soup\t4.50") == "Tomato soup|4.50"
  expect split("Scone £3") == "Scone|£3"
  expect split("Jam 80p") == "Jam|80p"
  expect split("Tarte 4,50 €") == "Tarte|4,50 €"
  expect split("Latte 3.00 / 3.50") == "Latte|3.00 / 3.50"
  expect split("Combo 2 6.50") == "Combo 2|6.50"
  expect split("#1 special +1") == "#1 special|+1"
}

test "a number written as money joins the price that it stands before" {
  money = each("£3", "3€", "$3", "¥300", "50¢", "80p", "+50p", "3.00", "3,00", ".50", "1,200.00")
  expect split("Latte {money} 4") == "Latte|{money} 4"
  expect split("Latte {money} {money} {money} 4 €") == "Latte|{money} {money} {money} 4 €"
  expect split("Latte 2 / {money} 4") == "Latte|2 / {money} 4"
}

test "any other number there stays in the name, with all before it" {
  other = each("3", "300", "3.5", "3.", "1.000", "3.00,", "3/10", "0.33l", "35kr", "£4/cup")
  expect split("Latte {other} 4") == "Latte {other}|4"
  expect split("Latte £2 {other} 6.50 7.50") == "Latte £2 {other}|6.50 7.50"
}

test "a dish keeps its number, however its prices are set out" {
  name = each("Latte", "Menu 1", "Wine 12.5", "Cola 0.33l", "1664")
  for leader in ["", "... ", ". . ", ", "] {
    for amount in ["€4", "€ 4", "4€", "4 €", "£ 9.50", "9,50 €", "9,50", "80p"] {
      for second in ["", " {amount}", " / {amount}", " + {amount}", " , {amount}"] {
        price = "{leader}{amount}{second}"
        expect split("{name} {price}") == "{name}|{price}"
      }
    }
  }
}

test "a slash or a plus brings a bare number into the price, even beside dots" {
  link = each("/", "+", "... /", "+ ...", "/ €", "€ /")
  expect split("Latte 3 {link} 4") == "Latte|3 {link} 4"
}

// Every line of up to `size` of these words.
fn lines_from(words: [Str], size: Int) -> List<Text> {
  if size == 0 { return [] }
  shorter = lines_from(words, size - 1)
  words.flat_map(word => ["{word}"] + shorter.map(rest => "{word} {rest}"))
}

test "joining lone currency signs to their numbers never changes the name" {
  set_time_limit(120s)
  numbers = ["1", "9,50", "80p"]
  for apart in lines_from(["Menu", "€", ",", "/", "1", "9,50", "80p"], 5) {
    var joined = copy apart
    while joined.contains("€ €") { joined = joined.replace("€ €", "€€") }
    for number in numbers {
      joined = if apart.ends_with("€") {
        joined.replace("{number} €", "{number}€")
      } else {
        joined.replace("€ {number}", "€{number}")
      }
    }

    expect (apart, parse_line(apart).name.join("")) == (apart, parse_line(joined).name.join(""))
  }
}

test "the limits that README.md gives" {
  expect split("Combo 2 6.50 7.50") == "Combo 2|6.50 7.50"
  expect split("Latte 3 4") == "Latte 3|4"
  expect split("Latte 3 / 4") == "Latte|3 / 4"
  expect split("Cola 0.33 2.50") == "Cola|0.33 2.50"
  expect split("Cola 0.33l 2.50") == "Cola 0.33l|2.50"
  expect split("Bun 35kr") == "Bun 35kr|"
  expect split("Cocoa £4/cup") == "Cocoa £4/cup|"
}

test "a line's first word is never a price" {
  expect split("£3.00 £3.50 £4.00") == "£3.00|£3.50 £4.00"
}

test "other lines have no price" {
  expect split("Ask about cakes ...") == "Ask about cakes ...|"
  expect split("Open until 5pm") == "Open until 5pm|"
  expect split("1664") == "1664|"
  expect split("# 2 for 5") == "2 for 5|"
  expect split("# Coffee £3.00 £3.50") == "Coffee £3.00 £3.50|"
}
