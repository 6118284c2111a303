// mouneh [--exact] FILE...
//
// Reads the family's files and prints the season's plan. Only this module uses any port.
import cli
import io
import system
import ./book { Book }
import ./plan { Plan }
import ./report
import ./schedule { Schedule }
import ./wording { Style }

// Scales nested recipes to whole batches, and prints a working order, a shopping list and the
// leftovers. Between them, the files hold `recipe NAME`, `conversions`, `want`, `stock`, `packets`,
// `calendar` and `market` sections, each with its lines indented under it. README.md shows how to
// write them.
data Options {
  files: Files,
  exact: Bool,  // print every amount as an exact fraction
}

type Files = List<cli.File> where it.size > 0

Options is cli.Cli { files as "FILE" }

fn complain(exit_code: u8, message: Str) -> u8 {
  io.report(exit_code, "mouneh: {system.unquoted_line(message)}")
}

// Takes each file's name and contents. The tests get their pages from here too.
pub fn page_for(files: [(Text, Text)], style: Style) -> Text {
  book = Book.read(files)
  plan = Plan.of(book)
  report.write(book, plan, Schedule.of(book, plan), style)
}

fn main() -> u8 {
  options = cli.read<Options>("mouneh") catch e { return cli.report(e) }

  var files = List<(Text, Text)>()
  for file in options.files {
    contents = io.read_text(file.path()) catch e { return complain(2, e.unquoted()) }

    // Its stock would count twice, and the family would run short.
    for at, (_, earlier) in files {
      if earlier != contents { continue }
      is_repeat = io.is_same_file(options.files[at].path(), file.path()) catch e {
        return complain(2, e.unquoted())
      }

      if is_repeat {
        return complain(2, "{file.text()}: this file is named twice")
      }
    }

    files.push((file.text(), contents))
  }

  style: Style = if options.exact { :exact } else { :kitchen }
  text = page_for(files, style) catch problem { return complain(1, problem.text()) }
  io.with_stdout(add => add(text)) catch e { return complain(3, "the output is incomplete: {e}") }

  0
}
