// The command: it reads the files, and leaves every decision to the other modules.
import cli
import io
import system
import ./font
import ./source { Mistake }

// Fits a large bitmap font into a small table of equally sized glyphs.
data Options {
  font: cli.File,  // the font, drawn as text grids
}

Options is cli.Cli { font as "FONT" }

// The ways that a run can fail. Each one holds the message for the user.
type Failure = refused(Text) | read_failed(Text)

fn load<T: Owned>(file: cli.File, parse: fn([u8]) -> T fails Mistake) -> T {
  contents = io.reader(file.path()).read_all() catch e { fail Failure.read_failed("{e}") }
  parse(contents) catch e { fail Failure.refused("{file.text()}:{e.line}: {e.message}") }
}

fn run(options: Options) {
  drawings = load(options.font, contents => font.parse(contents))
  Console.print(drawings.size.with_noun("character", "characters"))
}

// Prints the message on standard error, with any control characters escaped, and returns the code.
fn report_error(exit_code: u8, message: Str) -> u8 {
  io.report(exit_code, "bigfont: {system.unquoted_line(message)}")
}

fn main() -> u8 {
  options = cli.read<Options>("bigfont") catch e { return cli.report(e) }
  run(options) catch failure {
    return match failure {
      :refused(message) => report_error(1, message)
      :read_failed(message) => report_error(2, message)
    }
  }

  0
}
