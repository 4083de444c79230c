// An entry is a line of the menu as it's written on the board. It takes one row, or several if it
// wraps. This module says what happens to its words when the menu rewords it.
import ./lettering
import ./menu { Kind, Line }
import ./prices { has_digit }
import ./sequences
import ./spelling { word_key }
import ./wrapping { Wrap, are_breaks, breaks_in }

// A line's place in the owner's file.
pub data Source { version: Int, line: Int }

// A word keeps its id from when it's written until it's wiped, and no other word ever has it.
pub data WordId { source: Source, is_price: Bool, position: Int }

// A word that was replaced is still on the board, but crossed out.
pub data Word { id: WordId, text: Text, width: Size, is_replaced: Bool = false }

// A dish that wraps is still one Entry, so nothing can come between its rows or take one away.
pub data Entry {
  kind: Kind,
  name: List<Word> = [],
  price: List<Word> = [],
  breaks: List<Size> = [],   // how many uncrossed words of the name come before each later row
  sold_out_in: Int? = none,  // the version that dropped this dish or heading
}

pub spec fn Entry.words(self) -> [Word] { @name + @price }

pub spec fn are_distinct(words: [Word]) -> Bool { words.all_distinct(word => word.id) }

pub spec fn share_no_id(words: [Word], others: [Word]) -> Bool {
  every word in words { others.all(other => other.id != word.id) }
}

pub spec fn is_new(word: Word, source: Source) -> Bool {
  word.id.source == source and not word.is_replaced
}

// Whether the word is one of these, crossed out or not.
pub spec fn is_among(word: Word, words: [Word]) -> Bool {
  words.any(each => each.id == word.id and each.text == word.text and each.width == word.width)
}

// The claims' own version of `uncrossed_words`.
pub spec fn uncrossed(words: [Word]) -> [Word] { words.filter(word => not word.is_replaced) }

fn uncrossed_words(words: [Word]) -> List<Word> { words.filter(word => not word.is_replaced) }

pub fn uncrossed_texts(words: [Word]) -> List<Text> {
  uncrossed_words(words).map(word => word.text)
}

// What the entry says, or what it said before it sold out.
pub fn Entry.line(self) -> Line {
  claim result.kind == @kind
  claim result.name == uncrossed(@name).map(word => word.text)
  claim result.price == uncrossed(@price).map(word => word.text)

  Line { kind: @kind, name: uncrossed_texts(@name), price: uncrossed_texts(@price) }
}

pub fn Entry.is_sold_out(self) -> Bool { @sold_out_in is not none }

pub fn total_width(words: [Word]) -> Int { words.sum(word => word.width) }

// How many of the board's rows it takes.
pub fn Entry.height(self) -> Int { @breaks.size + 1 }

pub spec fn height_of(entries: [Entry]) -> Int { entries.sum(entry => entry.breaks.size + 1) }

// The words that share one of the board's rows.
pub data Row { indent: Size, name: [Word], price: [Word] }

pub fn Row.width(self) -> Int {
  gap = if @price.is_empty() { 0 } else { lettering.price_gap }
  @indent + total_width(@name) + gap + total_width(@price)
}

// From the top down. A word that was dropped from the name goes with the next one that wasn't.
pub fn Entry.rows(self) -> List<Row> {
  claim result.size == @height()
  claim result.flat_map(row => row.name + row.price) == @name + @price

  var rows = List<Row>(), indent: Size = 0, start: Size = 0, end: Size = 0, counted = 0
  for wanted in @breaks {
    while counted < wanted {
      if not @name[end].is_replaced { counted += 1 }
      end += 1
    }

    rows.push(Row { indent, name: @name[start..end], price: [] })
    indent = lettering.indent
    start = end
  }

  rows.push(Row { indent, name: @name[start..], price: @price })
  rows
}

// The width of its widest row.
pub fn Entry.width(self) -> Int {
  @rows().map(row => row.width()).max() else panic("an entry has a row")
}

fn fresh_words(texts: [Text], kind: Kind, source: Source, is_price: Bool) -> List<Word> {
  claim result.all(word => not word.is_replaced) and uncrossed_texts(result) == texts
  claim every position, word in result { word.id == WordId { source, is_price, position } }

  var words = List<Word>()
  for position, text in texts {
    id = WordId { source, is_price, position }
    words.push(Word { id, text, width: lettering.word_width(text, kind) })
  }

  words
}

// An entry in which every word is newly written.
pub fn Entry.fresh(line: Line, source: Source, wrap: Wrap? = none) -> Entry {
  claim result.line() == line and not result.is_sold_out()
  claim are_breaks(result.breaks, line, wrap)
  claim are_distinct(result.words()) and result.words().all(word => is_new(word, source))

  Entry {
    kind: line.kind,
    name: fresh_words(line.name, line.kind, source, is_price: false),
    price: fresh_words(line.price, line.kind, source, is_price: true),
    breaks: breaks_in(line, wrap),
  }
}

// The words that needn't be written again, as pairs of their positions in each list. Old amounts
// are left to be wiped if that keeps more of the current price, including an amount.
fn reusable_words(written: [Word], wanted: [Word]) -> List<(Size, Size)> {
  claim every pair in result {
    pair.0 < written.size and pair.1 < wanted.size and written[pair.0].text == wanted[pair.1].text
  }

  claim result.all_distinct(pair => pair.0)

  texts: List<Text?> = wanted.map(word => some(word.text))
  most = sequences.in_common(written.map(word => some(word.text)), texts)
  if not written.any(word => word.id.is_price and word.is_replaced) { return most }

  current: List<Text?> = written.map(word => if word.is_replaced { none } else { word.text })
  staying = sequences.in_common(current, texts)
  keeps_more = staying.size > most.count(pair => current[pair.0] is not none)
  saves_amount = staying.any(pair => has_digit(written[pair.0].text) and not most.has(pair))
  if keeps_more and saves_amount { staying } else { most }
}

// Returns words that read as `wanted` does, using those that are already `written` where it can.
// A word that's dropped is crossed out where it stood, until these words next change. But it's
// wiped if a wanted word has its `word_key`. That goes for prices too, and a key leaves out the
// currency sign, so £3 is wiped if the new price has another £3, or €3.
fn revise_words(written: [Word], wanted: [Word]) -> List<Word> {
  require wanted.all(word => not word.is_replaced)
  claim uncrossed_texts(result) == uncrossed_texts(wanted)
  claim if uncrossed_texts(written) == uncrossed_texts(wanted) { result == written }
  claim every word in result { is_among(word, written) or wanted.has(word) }
  claim if are_distinct(written + wanted) { are_distinct(result) }

  if uncrossed_texts(written) == uncrossed_texts(wanted) { return written }

  kept = reusable_words(written, wanted)
  var words = copy wanted
  for (from, to) in kept {
    invariant words.size == wanted.size
    invariant every i in 0..words.size {
      words[i].text == wanted[i].text and not words[i].is_replaced
    }

    invariant every i, word in words {
      word == wanted[i]
        or kept.any(pair => pair.1 == i and word == Word { ..written[pair.0], is_replaced: false })
    }

    words[to] = Word { ..written[from], is_replaced: false }
  }

  proof filter_all(words, word => not word.is_replaced)
  proof filter_all(wanted, word => not word.is_replaced)

  // Crossing out a word that only moved, or changed its case, would say that it's gone.
  keys = Set.of(wanted.map(word => word_key(word.text)))
  for from, word in reverse written {
    invariant uncrossed_texts(words) == uncrossed_texts(wanted)
    invariant every each in words { is_among(each, written) or wanted.has(each) }
    invariant if are_distinct(written + wanted) { are_distinct(words) }
    invariant if are_distinct(written + wanted) {
      every i in 0..from {
        if words.any(each => each.id == written[i].id) {
          wanted.any(each => each.text == written[i].text)
        }
      }
    }

    if word.is_replaced or keys.has(word_key(word.text)) { continue }
    place = kept.last_where(pair => pair.0 < from).map(pair => pair.1 + 1) else 0
    words.insert(place, Word { ..word, is_replaced: true })
  }

  words
}

// The words that are left once the crossed-out ones among `crowded` are wiped.
fn without_crossed(words: [Word], crowded: Set<WordId>) -> List<Word> {
  claim uncrossed(result) == uncrossed(words)
  claim every word in result { words.has(word) }
  claim if are_distinct(words) { are_distinct(result) }

  var left = List<Word>()
  for word in words {
    if not word.is_replaced or not crowded.has(word.id) { left.push(word) }
  }

  left
}

// The words in the rows that have no room for crossed-out ones. A heading never has.
fn Entry.crowded_words(self, max_width: Int) -> Set<WordId> {
  crowded = @rows().filter(row => row.width() > max_width or @kind == :heading)
  Set.of(crowded.flat_map(row => (row.name + row.price).map(word => word.id)))
}

// Wipes the crossed-out words of each row that has no room for them, the price first.
fn Entry.make_fit(edit self, max_width: Int) {
  claim @kind == old @kind and @breaks == old @breaks and @sold_out_in == old @sold_out_in
  claim uncrossed(@name) == uncrossed(old @name)
  claim uncrossed(@price) == uncrossed(old @price)
  claim every word in @words() { (old self).words().has(word) }
  claim if are_distinct((old self).words()) { are_distinct(@words()) }

  @price = without_crossed(@price, @crowded_words(max_width))
  @name = without_crossed(@name, @crowded_words(max_width))
}

// Changes the entry to say `line`, and puts it back on sale. Crossed-out words are wiped if they
// would make their row wider than `max_width`, or if they're in a heading.
pub fn Entry.revised(
  self,
  line: Line,
  source: Source,
  max_width: Int,
  wrap: Wrap? = none,
) -> Entry {
  claim result.line() == line and not result.is_sold_out()
  claim if are_breaks(@breaks, @line(), wrap) { are_breaks(result.breaks, line, wrap) }
  claim if @line() == line { result.name == @name and result.price == @price }
  claim if @line().name == line.name { uncrossed(result.name) == uncrossed(@name) }
  claim every word in result.words() { is_new(word, source) or is_among(word, @words()) }
  claim if are_distinct(@words()) and @words().all(word => word.id.source != source) {
    are_distinct(result.words())
  }

  if @line() == line { return Entry { ..self, sold_out_in: none } }

  fresh = Entry.fresh(line, source, wrap)
  var entry = Entry {
    kind: line.kind,
    name: revise_words(@name, fresh.name),
    price: revise_words(@price, fresh.price),
    breaks: breaks_in(line, wrap),
  }

  spec was_distinct = are_distinct(@words()) and @words().all(word => word.id.source != source)
  prove if was_distinct {
    are_distinct(@name + fresh.name) and are_distinct(@price + fresh.price)
  }

  prove if was_distinct {
    are_distinct(entry.name) and are_distinct(entry.price) and share_no_id(entry.name, entry.price)
  }

  entry.make_fit(max_width)
  entry
}

// Writes `line` afresh in place of the entry, and leaves nothing crossed out. A dish or a heading
// of the same name keeps that, and its price too if it's the same.
pub fn Entry.renewed(self, line: Line, source: Source, wrap: Wrap?) -> Entry {
  claim result.line() == line and not result.is_sold_out() and are_breaks(result.breaks, line, wrap)
  claim result.words().all(word => not word.is_replaced)

  spec keeps_name = @kind == line.kind and @line().name == line.name
  claim if keeps_name { result.name == uncrossed(@name) }
  claim if keeps_name and @line().price == line.price { result.price == uncrossed(@price) }
  claim every word in result.words() { is_new(word, source) or (keeps_name and @words().has(word)) }

  claim if are_distinct(@words()) and @words().all(word => word.id.source != source) {
    are_distinct(result.words())
  }

  fresh = Entry.fresh(line, source, wrap)
  said = @line()
  if said.kind != line.kind or said.name != line.name { return fresh }

  price = if said.price == line.price { uncrossed_words(@price) } else { fresh.price }
  Entry { ..fresh, name: uncrossed_words(@name), price }
}
