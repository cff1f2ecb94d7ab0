// One Word Over the Drums. This module reads and prints lines, and the others use no ports.
import cli
import io
import unicode
import unicode/wrapping
import ./evening
import ./session { Session }

const page_width = 78

// A text adventure at a Dakar wrestling arena. Type "help" once it starts.
data Options {
  evening: evening.Number = 1,  // which evening of the season to play
}

Options is cli.Cli

// Prints each paragraph with a blank line after it. Lines that fit are left as they are, so that
// maps and lists keep their columns.
fn show(paragraphs: [Text]) {
  for paragraph in paragraphs {
    for line in paragraph.lines() {
      if unicode.display_width(line) <= page_width {
        Console.print(line)
        continue
      }

      rows = wrapping.at_spaces(line, F64(page_width), word => F64(unicode.display_width(word)))
      for row in rows { Console.print(row) }
    }

    Console.print("")
  }
}

fn main() -> u8 {
  options = cli.read<Options>("one-word") catch e { return cli.report(e) }
  var sitting = Session.new(options.evening), input = io.stdin()
  show(sitting.opening())
  while not sitting.has_quit {
    next = input.read_line() catch e { return io.report(2, "one-word: {e}") }
    line = next else break
    Console.print("")
    show(sitting.respond(line.utf8_lossy()))
  }

  0
}
