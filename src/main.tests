// Tests the command line. The tests in end_to_end/ run whole menus through it, by subject.
import server/scenarios { CommandResult, read_file, run_command, start_command, write_file }
import ./end_to_end/tool { boards_of, plan_of, refusal, two_days, two_versions, with_tool }

// ---- What it prints ----

test "the plan lists each step and pause" with scenarios {
  plan = """
    @ 09:00
        0.2s  write "Tea 2"
        0.9s  write "Pie 4"
        1.5s  pause for 4.2s
    @ 12:00
        5.9s  cross out "2"
        6.3s  cross out "Pie 4"
        6.8s  slide "2"
        7.9s  write "3"
        8.4s  pause for 4.2s

    """
  with_tool(() => {
    expect plan_of(input: "", options: "menu") == plan
    expect plan_of(two_versions) == plan
    expect plan_of(input: "", options: "menu --pause 10s").ends_with("pause for 11.2s\n")
  })
}

test "--pause lengthens every pause" with scenarios {
  input = "@ 9:00\nTea £2\nPie £4\n@ 12:00\nTea £2\n"
  plan = """
    @ 09:00
        0.2s  write "Tea £2"
        1.0s  write "Pie £4"
        1.7s  pause for 11.2s
    @ 12:00
       13.1s  cross out "Pie £4"
       13.6s  pause for 10.6s

    """
  with_tool(() => { expect plan_of(input, "--pause 10s") == plan })
}

test "--boards prints every version's board, whatever --from says" with scenarios {
  input = "@ 8:00\n# Hot\nTea  £2\n\n# Iced\nMocha £4\n@ 9:00\n# Hot\nTea £3\n\n@ 10:00"
  boards = """
    @ 08:00
    # Hot
    Tea £2

    # Iced
    Mocha £4
    @ 09:00
    # Hot
    Tea ~£2~ £3
    # ~Iced~
    ~Mocha~ ~£4~
    @ 10:00
    # ~Hot~
    ~Tea~ ~£2~ ~£3~
    # ~Iced~
    ~Mocha~ ~£4~

    """
  with_tool(() => {
    expect boards_of(input, each("", "--from 9:30", "--from 23:00")) == boards
    expect boards_of(two_days, "--from 9:00")
      == "@ 2027-01-07 08:00\nSoup £4\n@ 2027-01-08 08:00\n~Soup~ ~£4~\nPie £5\n"
  })
}

test "--boards can't go with --plan" with scenarios {
  with_tool(() => {
    ran = run_command("menu --boards --plan")
    expect ran.exit_code == 2 and ran.stdout == ""
    expect ran.stderr.contains("--plan and --boards can't be used together")
  })
}

test "a preview shows each version's time, and a board in real time doesn't" with scenarios {
  with_tool(() => {
    label = "<desc>{each("09:00", "12:00")}</desc>"
    expect run_command("menu").stdout.contains(label)
    expect not run_command("menu --from 8:00").stdout.contains(label)
  })
}

// ---- --from ----

test "a change waits for its time, and for the pause before it" with scenarios {
  input = "@ 9:00\nTea £2\nPie £4\n@ 9:01\nTea £2\n"
  plan = """
    @ 09:00
       60.2s  write "Tea £2"
       61.0s  write "Pie £4"
       61.7s  pause for 91.2s
    @ 09:01
      153.1s  cross out "Pie £4"
      153.6s  pause for 90.6s

    """
  with_tool(() => { expect plan_of(input, "--from 08:59 --pause 90s") == plan })
}

test "--from with a date plays that day" with scenarios {
  with_tool(() => {
    plan = plan_of(two_days, "--from '2027-01-08 07:00'")
    expect plan.starts_with("@ 2027-01-08 08:00\n 3600.2s  cross out \"Soup £4\"\n")
  })
}

test "--from needs no date if the menu has just one" with scenarios {
  plan = """
    @ 2027-01-07 15:00
        0.2s  cross out "Soup £4"
        0.8s  write "Pie £5"
        1.5s  pause for 4.2s

    """
  input = "@ 2027-01-07 8:00\nSoup £4\n@ {each("", "2027-01-07")} 15:00\nPie £5\n"
  with_tool(() => { expect plan_of(input, "--from 15:00") == plan })
}

test "--from needs a date if the menu has several, and nothing is saved" with scenarios {
  message = "the menu has several days, so --from needs a date, as in --from '2027-01-07 09:00'"
  with_tool(() => {
    write_file("board.svg", "the old picture")
    expect run_command("--from 09:00 {each("", "--plan", "-o board.svg")}", input: two_days)
      == refusal(2, message)
    expect read_file("board.svg") == "the old picture"
  })
}

test "a mistake in the menu is reported before a --from that has no date" with scenarios {
  with_tool(() => {
    expect run_command("--from 09:00", input: "{two_days}#")
      == refusal(1, "line 5: the heading has no words")
  })
}

// ---- Saving ----

test "the picture is the same whether it's printed or saved" with scenarios {
  with_tool(() => {
    printed = run_command("menu").stdout
    expect printed.starts_with("<svg ") and printed.contains("<desc>Pie</desc>")
    expect run_command("menu -o board.svg") == CommandResult {}
    expect read_file("board.svg") == printed
  })
}

test "the picture never replaces the menu, and a bad menu leaves the old picture" with scenarios {
  with_tool(() => {
    expect run_command("menu -o menu") == refusal(3, "saving to menu would replace the menu")
    expect run_command("menu -o ./menu") == refusal(3, "saving to ./menu would replace the menu")
    expect run_command("-o menu", input: "Tea").exit_code == 1
    expect read_file("menu") == two_versions
  })
}

test "the picture doesn't replace a menu that was read from standard input" with scenarios {
  with_tool(() => {
    expect run_command("-o menu", input: two_versions)
      == refusal(3, "saving to menu would replace the menu")
    expect read_file("menu") == two_versions
  })
}

test "-o saves over any file but the menu, however that's given" (
  price: u8,
  is_piped: Bool,
  is_plan: Bool,
  is_from_windows: Bool,
) with scenarios {
  start = if is_from_windows { "\u{feff}@ 9:00\r\n" } else { "@ 9:00\n" }
  text = "{start}Tea {price}"
  options = "{if is_piped { "" } else { "today" }} {if is_plan { "--plan" } else { "" }}"
  with_tool(() => {
    write_file("today", text)
    expect run_command("{options} -o ./today", input: text).exit_code == 3
    expect read_file("today") == text

    // The first run replaces a file that's as long as the menu, and the second its own result.
    write_file("result", text.replace("Tea", "Pie"))
    for _ in 0..2 {
      expect run_command("{options} -o result", input: text) == CommandResult {}
      expect read_file("result") == run_command(options, input: text).stdout
    }
  })
}

// ---- Failures ----

test "a mistake gets a message and an exit code" with scenarios {
  with_tool(() => {
    expect run_command("", input: "@ 9:00\n#") == refusal(1, "line 2: the heading has no words")
    expect run_command("", input: "@ 9:00\nTea £2\n茶 £3\n")
      == refusal(1, "line 3: there's no chalk letter for 茶 (U+8336)")
    expect run_command("x") == refusal(2, "\"x\": no such file or folder")
    expect run_command(
      "menu {each("--shape 16", "--spare=-1", "--pause=-1s", "--pause 25h", "--from noon")}"
    ).exit_code == 2
  })
}

test "a reader that goes away ends the tool with 141" with scenarios {
  with_tool(() => {
    process = start_command("menu")
    process.close_output()
    expect process.wait_for_exit(1m) == 141
  })
}
