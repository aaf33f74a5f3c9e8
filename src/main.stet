import cli
import io
import ./record

// Lists the people in a record of who did something and when.
data Options { file: cli.FileOrDash? }

Options is cli.Cli { file as "FILE" }

const tool: Literal = "who-kept-the-fire"

fn run(options: Options) {
  input = io.reader_or_stdin(options.file?.path()).read_all()
  crew = record.parse(input) else return
  for name in crew.names { Console.print(name) }
}

fn main() -> u8 {
  options = cli.read<Options>(tool) catch e { return cli.report(e) }
  run(options) catch e {
    return match e {
      record.BadLine(bad) => io.report(1, "{tool}: line {bad.number}: {bad.problem.message}")
      io.Error(reason) => io.report(2, "{tool}: {reason}")
    }
  }

  0
}
