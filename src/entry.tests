import ./menu { parse_line }
import ./notation { width_of }

// An entry that has been reworded through each of the texts.
fn reworded(texts: [Str], max_width: Int, wrap: Wrap?) -> Entry {
  var entry = Entry.fresh(parse_line(texts[0]), Source { version: 0, line: 0 }, wrap)
  for version in 1..texts.size {
    entry = entry.revised(parse_line(texts[version]), Source { version, line: 0 }, max_width, wrap)
  }

  entry
}

// Slashes separate the rows, and crossed-out words are in brackets.
fn shown(entry: Entry, label: fn(Word) -> Text) -> Text {
  rows = entry.rows().map(row => {
    words = row.name + row.price
    words.map(word => if word.is_replaced { "[{label(word)}]" } else { label(word) }).join(" ")
  })

  rows.join(" / ")
}

// Shows the version that wrote each word.
fn history(texts: [Str], max_width: Int = 100_000) -> Text {
  shown(reworded(texts, max_width, wrap: none), word => "{word.text}:{word.id.source.version}")
}

// Shows a dish that wraps at 16 characters.
fn wrapped(texts: [Str], max_width: Int = 100_000) -> Text {
  shown(reworded(texts, max_width, wrap: 16), word => word.text)
}

test "a new price is written beside the old one, and only the latest old one is kept" {
  expect history(["Tea 3", "Tea 2"]) == "Tea:0 [3:0] 2:1"
  expect history(["Tea 3", "Tea 2", "Tea 1"]) == "Tea:0 [2:1] 1:2"
  expect history(["Tea 3", "Tea 2", "Tea 2", "Tea pot 2"]) == "Tea:0 pot:3 [3:0] 2:1"
}

test "a price that comes back is uncrossed" {
  expect history(["Tea 3", "Tea 2", "Tea 3"]) == "Tea:0 3:0 [2:1]"
}

test "an amount that stays isn't wiped to uncross others" {
  expect history(["Tea £3 £4 £5", "Tea £1 £2 £2.50", "Tea £1 £4 £5"])
    == "Tea:0 £1:1 [£2:1] [£2.50:1] £4:2 £5:2"
}

test "with a slash, an amount that comes back is uncrossed" {
  expect history(["Tea 3 / 4", "Tea 2 / 3", "Tea 3 / 4"]) == "Tea:0 [2:1] 3:2 /:0 4:0"
  expect history(["Tea 1 / 4", "Tea 2 / 3", "Tea 4 / 5"]) == "Tea:0 [2:1] 4:0 [3:1] /:2 5:2"
}

type Pounds = Int where 1 <= it <= 6

// A price's amounts rise from left to right, so those that stay never have to pass each other.
test "an amount that stays is kept, whatever came before" (prices: List<List<Pounds>>) {
  var entry = Entry.fresh(parse_line("Tea"), Source { version: -1, line: 0 })
  for version, pounds in prices {
    amounts = Set.of(pounds).keys().sorted().map(amount => "£{amount}")
    line = parse_line("Tea {amounts.join(" ")}")
    staying = entry.price.filter(word => not word.is_replaced and amounts.has(word.text))
    entry = entry.revised(line, Source { version, line: 0 }, 100_000)
    expect staying.all(word => entry.price.has(word))
  }
}

test "only the words that changed are written" {
  expect history(["Soup of leek 4", "Soup of pea 4"]) == "Soup:0 of:0 [leek:0] pea:1 4:0"
  expect history(["Tomato soup", "Roast tomato soup"]) == "Roast:1 tomato:1 soup:0"
  expect history(["# Morning specials", "# Evening specials"]) == "Evening:1 specials:0"
}

test "a word whose punctuation is mended is wiped and rewritten, and the rest stay" {
  expect history(["Shepherds pie 5", "Shepherd's pie 5"]) == "Shepherd's:1 pie:0 5:0"
  expect history(["Shepherd's pie 5", "Shepherd’s pie 5"]) == "Shepherd’s:1 pie:0 5:0"
  expect history(["Shepherd`s pie 5", "Shepherd's pie 5"]) == "Shepherd's:1 pie:0 5:0"
  expect history(["B.L.T. 6", "BLT 6"]) == "BLT:1 6:0"
}

test "old prices side by side are wiped if the row needs the room" {
  texts = ["Latte £3.00 £3.50", "Latte £2.40 £2.90"]
  expect history(texts) == "Latte:0 [£3.00:0] [£3.50:0] £2.40:1 £2.90:1"
  expect history(texts, width_of(parse_line("Latte £3.00 £2.40 £2.90")))
    == "Latte:0 £2.40:1 £2.90:1"
}

test "crossed-out words give way when the row is too wide, the price first" {
  texts = ["Leek pie 4", "Pea pie 5"]
  expect history(texts, width_of(parse_line("Leek Pea pie 5"))) == "[Leek:0] Pea:1 pie:0 5:1"
  expect history(texts, width_of(parse_line("Leek Pea pie 5")) - 1) == "Pea:1 pie:0 5:1"
}

test "a dropped word isn't counted, and goes with the next word of the name, or else the last" {
  first = "Leek and bean soup with rye 5"
  expect wrapped([first]) == "Leek and bean / soup with rye 5"
  expect wrapped([first, "Leek and bean stew with rye 6"])
    == "Leek and bean / [soup] stew with rye [5] 6"
  expect wrapped([first, "Leek and soup with rye 5"]) == "Leek and [bean] soup / with rye 5"
  expect wrapped([first, "Leek and bean soup 5"]) == "Leek and bean / soup [with] [rye] 5"
}

test "crossed-out words only give way in a part that's too wide, the price first" {
  texts = ["Leek and bean soup with rye 5", "Kale and bean stew with rye 6"]
  last = lettering.indent + width_of(parse_line("soup stew with rye 6"))
  expect wrapped(texts, last) == "[Leek] Kale and bean / [soup] stew with rye 6"
  expect wrapped(texts, last - 1) == "[Leek] Kale and bean / stew with rye 6"

  long_first = ["Watercress and pea soup 5", "Cauliflower and pea soup 6"]
  expect wrapped(long_first, width_of(parse_line("Watercress Cauliflower and")) - 1)
    == "Cauliflower and / pea soup [5] 6"
}
