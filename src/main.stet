// The command line. This is the only module that reads or writes anything.
import cli
import io
import system
import ./clock { ClockTime }
import ./film
import ./menu
import ./proofreading
import ./shape { Shape }
import ./svg
import ./wrapping { Wrap }

type Pause = Duration where 0s <= it <= 24h, "can be 24h at most"
type SpareRows = Int where 0 <= it <= 1000

// Writes an animated SVG of a chalkboard that goes through the versions of a menu.
data Options {
  file: cli.File?,  // the menu's versions, or else standard input
  out: cli.File?,  // where to save the result, or else standard output
  plan: Bool,  // list the steps in words, in place of the SVG
  boards: Bool,  // print the board after each version, in place of the SVG
  from: ClockTime?,  // run in real time, on a screen that opens the picture at this time
  shape: Shape = Shape { across: 16, down: 9 },  // the screen's proportions
  spare: SpareRows = 2,  // the least extra rows, for sold-out dishes
  wrap: Wrap?,  // break a dish's name into rows of at most this many characters
  pause: Pause = 3s,  // the pause after each change, besides the time to read its words
} where not (plan and boards), "--plan and --boards can't be used together"

Options is cli.Cli {
  file as "MENU",
  out as "-o --out",
  from as "--from TIME",
  shape as "--shape W:H",
  spare as "--spare ROWS",
  wrap as "--wrap N"
}

// The ways that a run can fail. Each one holds the message for the user.
type Failure = bad_menu(Text) | bad_option(Text) | read_failed(Text) | write_failed(Text)

fn read_menu(file: cli.File?) -> List<u8> {
  io.reader_or_stdin(file?.path()).read_all() catch e { fail Failure.read_failed("{e}") }
}

fn parse_menu(bytes: [u8]) -> List<menu.Version> {
  text = bytes.utf8() else fail Failure.bad_menu("the menu isn't UTF-8 text")
  menu.parse(text) catch e { fail Failure.bad_menu(e.message()) }
}

// The picture can't tell on which day it's opened, so it has to be told if there's a choice.
fn check_day_is_known(from: ClockTime, versions: [menu.Version]) {
  first = versions[0].time
  if from.date is none and versions.any(version => version.time.date != first.date) {
    fail Failure.bad_option(
      "the menu has several days, so --from needs a date, as in --from '{from.on_day_of(first)}'"
    )
  }
}

fn cannot_write(error: io.Error) -> Failure {
  :write_failed("couldn't write the output: {error.text()}")
}

fn file_holds(path: Path, bytes: [u8]) -> Bool {
  stat = io.stat(path) else return false
  stat.kind == :file and stat.size == bytes.size and io.read(path) == bytes
}

// This goes by the file's contents, since a menu that's piped in has no name to compare.
fn check_output_is_not_input(out: cli.File, input: [u8]) {
  is_input = file_holds(out.path(), input) catch e { fail cannot_write(e) }
  if is_input {
    fail Failure.write_failed("saving to {out.text()} would replace the menu")
  }
}

fn run(options: Options) {
  input = read_menu(options.file)
  versions = parse_menu(input)
  if options.from is some(from) and not options.boards { check_day_is_known(from, versions) }
  if options.out is some(out) { check_output_is_not_input(out, input) }

  settings = film.Settings {
    shape: options.shape,
    spare_rows: options.spare,
    wrap: options.wrap,
    least_pause: options.pause,
    opens_at: options.from,
  }

  output = if options.boards {
    proofreading.boards(versions, settings)
  } else {
    made = film.make(versions, settings)
    if options.plan { made.plan() } else { svg.draw(made) }
  }

  io.save_or_print(options.out?.path(), add => add(output)) catch e { fail cannot_write(e) }
}

fn report_error(exit_code: u8, message: Str) -> u8 {
  io.report(exit_code, "chalkboard: {system.unquoted_line(message)}")
}

fn main() -> u8 {
  options = cli.read<Options>("chalkboard") catch e { return cli.report(e) }
  run(options) catch failure {
    return match failure {
      :bad_menu(message) => report_error(1, message)
      :bad_option(message) | :read_failed(message) => report_error(2, message)
      :write_failed(message) => report_error(3, message)
    }
  }

  0
}
