import cli
import colors { ColorSupport }
import io
import terminal
import ./furnace
import ./poster { Design }
import ./print
import ./record

// Prints a circus poster for whoever kept a shared habit from going cold. Each line of FILE, or of
// standard input, is a date and a name, such as "2024-03-01 Ada".
data Options {
  file: cli.FileOrDash?,
  half_life: furnace.HalfLife?,  // how fast heat fades, such as 7d or 12h; else it's fitted
  width: poster.Width = 80,      // the poster's width in columns
  color: Coloring = :auto,       // when to print in color
}

type Coloring = auto | always | off

Options is cli.Cli { file as "FILE", color as "--color" }
Coloring is cli.Cli { off as "never" }

const tool: Literal = "who-kept-the-fire"

fn color_support(coloring: Coloring) -> ColorSupport {
  match coloring {
    :auto => terminal.palette(:output)
    :always => :ansi256
    :off => :plain
  }
}

fn run(options: Options) {
  input = io.reader_or_stdin(options.file?.path()).read_all()
  crew = record.parse(input) else return
  lines = poster.draw(crew, Design { width: options.width, half_life: options.half_life })
  io.with_stdout(add => add(print.render(lines, color_support(options.color))))
}

fn main() -> u8 {
  options = cli.read<Options>(tool) catch e { return cli.report(e) }
  run(options) catch e {
    return match e {
      record.BadLine(bad) => io.report(1, "{tool}: line {bad.number}: {bad.problem.message}")
      io.Error(reason) => io.report(2, "{tool}: {reason}")
    }
  }

  0
}
