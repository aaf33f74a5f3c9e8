import cli
import io
import ./billing { Act, Bill }
import ./furnace { Furnace }
import ./pace
import ./record
import ./wording

// Says how much a shared habit depended on each person.
data Options {
  file: cli.FileOrDash?,
  half_life: furnace.HalfLife?,  // how fast heat fades, such as 7d or 12h; else it's fitted
}

Options is cli.Cli { file as "FILE" }

const tool: Literal = "who-kept-the-fire"

fn run(options: Options) {
  input = io.reader_or_stdin(options.file?.path()).read_all()
  crew = record.parse(input) else return
  fire = if options.half_life is some(half_life) {
    Furnace(crew, half_life)
  } else {
    pace.fitted_furnace(crew)
  }

  averted = fire.cold_averted(crew.names.size)
  bill = Bill(List.filled_by(crew.names.size, who => {
    Act { who, minutes: wording.to_minutes(averted[who]), biggest_fit: :capitals }
  }))

  for place in bill.places() {
    names = wording.list(place.people.map(who => crew.names[who]))
    Console.print("{names}: {wording.minutes(place.minutes)}")
  }
}

fn main() -> u8 {
  options = cli.read<Options>(tool) catch e { return cli.report(e) }
  run(options) catch e {
    return match e {
      record.BadLine(bad) => io.report(1, "{tool}: line {bad.number}: {bad.problem.message}")
      io.Error(reason) => io.report(2, "{tool}: {reason}")
    }
  }

  0
}
