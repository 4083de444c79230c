// Tells dishes apart by where they stand, when their words alone can't.
part of matching

// What an entry and a line have in common if they're namesakes. A heading that's in only one
// version counts as none, so that it can stand in for the one that it replaces.
data Label { heading: Line?, section: Section?, kind: Kind, name: List<Text> }

fn labels_of(
  lines: [Line],
  headings: [Line?],
  other_version: [Line],
  section_at: fn(Size) -> Section?,
) -> List<Label> {
  lasting = Set.of(other_version.filter(line => line.kind == :heading))
  List.filled_by(lines.size, at => {
    line = lines[at]
    heading: Line? = if headings[at] is some(above) and lasting.has(above) { above } else { none }
    name: List<Text> = if line.kind == :heading and not lasting.has(line) { [] } else { line.name }
    Label { heading, section: section_at(at), kind: line.kind, name }
  })
}

// Pairs namesakes from the top down, wherever there are as many lines as entries. Sold-out entries
// only count if none is on sale.
fn pair_in_turn(entries: [Entry], had: [Label], has: [Label], origins: [Size?]) -> List<Size?> {
  taken = Set.of(origins.filter_map(origin => origin))
  var free_entries = Map<Label, List<Size>>(), free_lines = Map<Label, List<Size>>()
  for from, label in had {
    if not taken.has(from) { free_entries.get_or_insert(label, []).push(from) }
  }

  for to, label in has {
    if origins[to] is none { free_lines.get_or_insert(label, []).push(to) }
  }

  var paired = copy origins
  for label, wanted in free_lines {
    named = free_entries.get(label) else continue
    selling = named.filter(from => not entries[from].is_sold_out())
    offered = if selling.is_empty() { named } else { selling }
    if offered.size != wanted.size { continue }
    for turn, to in wanted { paired[to] = offered[turn] }
  }

  paired
}

// An entry or a line is known by its match if it has one, and otherwise by its label.
type Neighbor = paired(Size) | unpaired(Label)

// Lines up the namesakes that are left with the entries around them.
fn pair_by_neighbors(had: [Label], has: [Label], origins: [Size?]) -> List<Size?> {
  taken = Set.of(origins.filter_map(origin => origin))
  before: List<Neighbor> = List.filled_by(had.size, from => {
    if taken.has(from) { :paired(from) } else { :unpaired(had[from]) }
  })

  after: List<Neighbor> = List.filled_by(has.size, to => {
    if origins[to] is some(from) { :paired(from) } else { :unpaired(has[to]) }
  })

  var paired = copy origins
  for (from, to) in sequences.in_common(before, after) { paired[to] = from }
  paired
}
