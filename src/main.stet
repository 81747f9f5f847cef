// The Two-Way Inscription: build a palindrome with an engraver, a line at a time.
import cli
import io
import unicode/wrapping
import ./display
import ./vocabulary
import ./word_file
import ./workshop { Workshop }

const line_width = 78.0

// Nothing writes a file without the keeper's check of what it holds.
claim never uses files except [files.read, word_file.Keeper.save]

// Build a palindrome outward from its middle with an engraver. Type /help once it has started.
data Options {
  seed: Int?,        // the same seed and the same words give the same game
  words: cli.File?,  // start with the taught and banned words that this file gives
}

Options is cli.Cli { seed as "--seed N", words as "--words FILE" }

// Prose is wrapped. An indented line is already laid out, so it's printed whole.
fn print(lines: [Text]) {
  for line in lines {
    if line.is_empty() or line.starts_with(" ") {
      Console.print(line)
    } else {
      for row in wrapping.at_spaces(line, line_width, text => F64(text.size)) { Console.print(row) }
    }
  }

  Console.print("")
}

fn main() -> u8 {
  options = cli.read<Options>("inscription") catch e { return cli.report(e) }
  seed = options.seed else Random.below(1 << 32)
  var given = word_file.Contents {}
  if options.words is some(file) {
    given = word_file.load(file.path()) catch e { return io.report(1, "inscription: {e}") }
    if given.skipped_lines > 0 {
      io.print_error(
        "inscription: {file}: skipped {given.skipped_lines.with_noun("line", "lines")}"
      )
    }
  }

  var bench = Workshop(vocabulary.standard(), seed, given), input = io.stdin()
  print(display.greeting())
  while bench.is_open {
    line = (input.read_line() catch e { return io.report(1, "inscription: {e}") }) else break
    print(bench.reply(line))
  }

  0
}
