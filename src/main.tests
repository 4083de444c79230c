// These tests run the real main on a simulated machine.
import server/scenarios { CommandResult, read_file, run_command, start_command }

const two_versions = "@ 9:00\nTea 2\nPie 4\n@ 12:00\nTea 3\n"

fn with_tool(scene: fn()) {
  scenarios.run(main, autostart: false, files: [("menu", two_versions)], scene)
}

fn refusal(exit_code: u8, message: Str) -> CommandResult {
  CommandResult { exit_code, stderr: "chalkboard: {message}\n" }
}

test "the plan lists each step and pause" with scenarios {
  plan = """
    @ 09:00
        0.2s  write "Tea 2"
        0.9s  write "Pie 4"
        1.5s  pause for 4.2s
    @ 12:00
        5.9s  cross out "2"
        6.3s  cross out "Pie 4"
        6.8s  slide "2"
        7.9s  write "3"
        8.4s  pause for 4.2s

    """
  with_tool(() => {
    expect run_command("menu --plan") == CommandResult { stdout: plan }
    expect run_command("--plan", input: two_versions) == CommandResult { stdout: plan }
    expect run_command("menu --plan --pause 10s").stdout.ends_with("pause for 11.2s\n")
  })
}

test "the picture is the same whether it's printed or saved" with scenarios {
  with_tool(() => {
    printed = run_command("menu").stdout
    expect printed.starts_with("<svg ") and printed.contains("<desc>Pie</desc>")
    expect run_command("menu -o board.svg") == CommandResult {}
    expect read_file("board.svg") == printed
  })
}

test "a preview shows each version's time, and a board in real time doesn't" with scenarios {
  with_tool(() => {
    label = "<desc>{each("09:00", "12:00")}</desc>"
    expect run_command("menu").stdout.contains(label)
    expect not run_command("menu --from 8:00").stdout.contains(label)
  })
}

test "the picture never replaces the menu, and a bad menu leaves the old picture" with scenarios {
  with_tool(() => {
    expect run_command("menu -o ./menu") == refusal(3, "saving to ./menu would replace the menu")
    expect run_command("-o menu", input: "Tea").exit_code == 1
    expect read_file("menu") == two_versions
  })
}

test "a mistake gets a message and an exit code" with scenarios {
  with_tool(() => {
    expect run_command("", input: "@ 9:00\n#") == refusal(1, "line 2: the heading has no words")
    expect run_command("x") == refusal(2, "\"x\": no such file or folder")
    expect run_command(
      "menu {each("--shape 16", "--spare=-1", "--pause=-1s", "--pause 25h", "--from noon")}"
    ).exit_code == 2
  })
}

test "a reader that goes away ends the tool with 141" with scenarios {
  with_tool(() => {
    process = start_command("menu")
    process.close_output()
    expect process.wait_for_exit(1m) == 141
  })
}
