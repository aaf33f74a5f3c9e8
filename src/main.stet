import cli
import io
import ./entries

// Lists the entries in a record of who did something and when.
data Options { file: cli.File? }

Options is cli.Cli { file as "FILE" }

fn main() -> u8 {
  options = cli.read<Options>("who-kept-the-fire") catch e { return cli.report(e) }
  input = io.reader_or_stdin(options.file?.path()).read_all()
  for line in input.utf8_lossy().lines() {
    entry = entries.parse(line) catch e { return io.report(1, "who-kept-the-fire: {e.message}") }
    Console.print("{entry.date} {entry.name}")
  }

  0
}
