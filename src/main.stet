import cli
import colors { ColorSupport }
import io
import terminal
import ./billing
import ./chat
import ./furnace
import ./invent
import ./people { Ignored, Renames }
import ./poster { Design }
import ./print
import ./problems
import ./record { Record }
import ./stamps

// Prints a circus poster for whoever kept a shared habit from going cold. Each line of FILE, or of
// standard input, is a date and a name, such as "2024-03-01 Ada". With no data, it invents a crew.
data Options {
  file: cli.FileOrDash?,
  half_life: furnace.HalfLife?,  // how fast heat fades, such as 7d or 12h; else it's fitted
  width: poster.Width = 80,      // the poster's width in columns
  top: TopOption?,               // name the first N on the bill, with any ties; sum up the rest
  color: Coloring = :auto,       // when to print in color
  seed: Int?,                    // which crew to invent, if there's no data
  rename: List<cli.AnyText>,     // read OLD's entries as if NEW had been written
  chat: Bool,                    // read a group chat, as a phone exports it
  dates: stamps.Order?,          // whether a chat's dates have the day or the month first
  ignore: List<cli.AnyText>,     // count this sender's messages in a chat as notices
}
  where chat or dates is none, "--dates needs --chat",
    chat or ignore.is_empty(), "--ignore needs --chat"

type Coloring = auto | always | off

Options is cli.Cli {
  file as "FILE",
  top as "--top N",
  color as "--color",
  dates as "--dates",
  ignore as "--ignore NAME",
  rename as "--rename OLD=NEW"
}

Coloring is cli.Cli { off as "never" }

type TopOption { count: billing.Top }

TopOption is Shown {
  fn text(self) -> Text { "{@count}" }
}

TopOption is FromText {
  misfit = "has to be a whole number from 1 up"

  // A number that's too large to hold names everyone, as the largest size does.
  fn read(text: Str) -> TopOption? {
    TopOption { count: try billing.Top.of(try text.trim_prefix("+").bytes.parse_size_clamped()) }
  }
}

const tool: Literal = "who-kept-the-fire"

fn color_support(coloring: Coloring) -> ColorSupport {
  match coloring {
    :auto => terminal.palette(:output)
    :always => :ansi256
    :off => :plain
  }
}

// With no file named, a terminal isn't waited for. To type the lines, name the file "-".
fn read_input(file: cli.FileOrDash?) -> List<u8> {
  // The answer is what was read, unless it's that terminal.
  claim if succeeds {
    io.Reader.read_all returned result
      or (result.is_empty() and file is none and Terminal.is_terminal(:input) returned true)
  }

  if file is none and Terminal.is_terminal(:input) { return [] }
  io.reader_or_stdin(file?.path()).read_all()
}

fn run(options: Options) {
  // A crew is invented only when there are no entries, and then, and only then, the poster is told.
  claim before invent.crew(_) { not options.chat and record.parse returned none }
  claim before poster.draw(_, told) { (told.invented_from is not none) == (invent.crew called) }

  // What's parsed is the whole input.
  claim before record.parse(parsed, _) { read_input returned parsed }
  claim before chat.parse(parsed, _) { read_input returned parsed }

  // A record that was read is the one that's drawn.
  claim before poster.draw(drawn, _) {
    if options.chat {
      any chat.parse(_, _) returned read { read.record == drawn }
    } else {
      any record.parse(_, _) returned read { read is none or read == drawn }
    }
  }

  renames = Renames.parse(options.rename.map(argument => argument.text()))
  input = read_input(options.file)
  if options.chat {
    print_chat(input, renames, options)
  } else {
    print_plain_record(input, renames, options)
  }
}

fn print_chat(input: [u8], take renames: Renames, options: Options) {
  ignored = Ignored(options.ignore.map(name => name.text()))
  settings = chat.Settings { dates: options.dates, ignored, renames }
  chat.Chat { record: crew, counts } = chat.parse(input, settings)
  print_poster(crew, options)
  Log.line(
    "messages: {counts.messages}, notices: {counts.notices}, other lines: {counts.other_lines}"
  )
}

fn print_plain_record(input: [u8], renames: Renames, options: Options) {
  match record.parse(input, renames) {
    some(crew) => print_poster(crew, options)
    none => print_invented_crew(options)
  }
}

fn print_invented_crew(options: Options) {
  seed = options.seed else Random.below(10_000)
  print_poster(invent.crew(seed), options, invented_from: seed)
}

fn print_poster(take crew: Record, options: Options, invented_from: Int? = none) {
  design = Design {
    width: options.width,
    half_life: options.half_life,
    invented_from,
    top: options.top?.count,
  }

  lines = poster.draw(crew, design)
  io.with_stdout(add => add(print.render(lines, color_support(options.color))))
}

fn main() -> u8 {
  options = cli.read<Options>(tool) catch e { return cli.report(e) }
  run(options) catch e {
    return match e {
      problems.BadLine(bad) => io.report(1, "{tool}: line {bad.number}: {bad.problem.message}")
      chat.Refusal(refusal) => io.report(1, "{tool}: {refusal.message}")
      people.BadRename(bad) => io.report(2, "{tool}: {bad.message}")
      people.Unmatched(unmatched) => io.report(2, "{tool}: nobody is called {unmatched.name}")
      io.Error(reason) => io.report(2, "{tool}: {reason}")
    }
  }

  0
}
