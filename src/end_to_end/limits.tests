// These keep the limits in README.md true. If one of them is mended, take it out of that list too.
import server/scenarios
import ./tool { boards_of, with_tool }

// The board after the last of the versions. In each, commas stand for line breaks.
fn last_board(versions: [Str], options: Str = "") -> Text {
  var input = ""
  for hour, lines in versions { input.add("@ {hour}:00\n{lines.replace(",", "\n")}\n") }
  boards_of(input, options).split('@').list()[versions.size].lines()[1..].join(",")
}

test "an old price is wiped if its number is still in the new one" with scenarios {
  with_tool(() => {
    expect last_board(["Latte £3 £3", "Latte £2 £3"]) == "Latte £2 £3"
    expect last_board(["Latte £3", "Latte €3"]) == "Latte €3"
  })
}

test "dots have to stand apart from a price" with scenarios {
  with_tool(() => {
    expect last_board(["Pie.....£3", "Pie.....£4"]) == "~Pie.....£3~,Pie.....£4"
    expect last_board(["Pie ..... £3", "Pie ..... £4"]) == "Pie ..... ~£3~ £4"
  })
}

test "diet marks count as words" with scenarios {
  with_tool(() => {
    expect last_board(["Soup", "Soup (v)"]) == "~Soup~,Soup (v)"
    expect last_board(["Brownie (v) (gf)", "Soup (v) (gf)"]) == "~Brownie~ Soup (v) (gf)"
  })
}

test "a dish that returns in another spelling can be taken for its namesake" with scenarios {
  versions = ["# Hot,Latte £3,# Iced,Latte £4", "# Iced,Latte £4", "# Hot,LATTE £3"]
  with_tool(() => {
    expect last_board(versions) == "# Hot,~Latte~ ~£3~,LATTE ~£4~ £3"
  })
}

test "changing a heading's case can part it from its dishes" with scenarios {
  versions = ["# Coffee,Latte £3,# Iced coffee,Latte £4", "# COFFEE,Latte £4"]
  with_tool(() => {
    expect last_board(versions) == "# COFFEE,~Latte~ ~£3~,Latte £4"
  })
}

test "a sold-out dish with no heading can follow its neighbor into a section" with scenarios {
  versions = ["Porridge,Bacon bap,# Drinks,Tea,# Vegan,Dal", "# Vegan,Dal,Porridge,# Drinks,Tea"]
  with_tool(() => {
    expect last_board(versions) == "# Vegan,Dal,Porridge,~Bacon~ ~bap~,# Drinks,Tea"
  })
}

test "a full column can wipe a dish that would have fitted in the end" with scenarios {
  soup = "Roast tomato soup with bread £5"
  versions: List<Str> = ["{soup},Tea £2,Pie £3", "{soup},Pie £3", "Pie £3,Bun £1,Jam £1,Egg £1"]
  with_tool(() => {
    expect last_board(versions, "--wrap 12 --spare 0 --shape 4:1") == versions[2]
  })
}
