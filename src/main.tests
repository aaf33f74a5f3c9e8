// These tests run the real main on a simulated machine.
import server/scenarios { CommandResult, run_command }
import ./samples { record_of }

const letters = "2024-03-01 Ada\n2024-03-02 Ada\n2024-03-05 Ben\n2024-03-09 Ada\n"

fn with_tool(scene: fn()) {
  scenarios.run(main, autostart: false, files: [("letters", letters)], scene)
}

test "a record comes from a file or from standard input" with scenarios {
  with_tool(() => {
    from_file = run_command("letters")
    expect from_file.exit_code == 0 and from_file.stdout.contains("Ben")
    expect run_command("", input: letters) == from_file
    expect run_command("-", input: letters) == from_file
  })
}

test "the whole poster is printed, as wide as was asked" with scenarios {
  with_tool(() => {
    lines = List.filled_by(28, at => "2024-02-{(at + 1).zero_pad(2)} P{at}").join("\n")
    drawn = poster.draw(record_of(lines), Design { width: 61, half_life: 30h })
    expect run_command("--width 61 --half-life 30h", input: lines)
      == CommandResult { exit_code: 0, stdout: print.render(drawn, :plain) }
  })
}

test "a bad line or a missing file is named, and nothing is printed" with scenarios {
  with_tool(() => {
    expect run_command("", input: "{letters}2024-02-30 Ben\n")
      == CommandResult { exit_code: 1, stderr: "who-kept-the-fire: line 5: there's no such date\n" }
    expect run_command("x") == CommandResult {
      exit_code: 2,
      stderr: "who-kept-the-fire: \"x\": no such file or folder\n",
    }
  })
}

test "the half-life can be given, and has to be at least a minute" with scenarios {
  with_tool(() => {
    // Alone, Ben's push would last two hours. Ada's last push ends the record, and earns nothing.
    shown = run_command("letters --half-life 1h").stdout
    expect shown.contains(" 4 HOURS LONGER ") and shown.contains(" 2 hours more cold without Ben")
    refusal = run_command("letters --half-life 0s")
    expect refusal.exit_code == 2 and refusal.stderr.contains("at least a minute")
  })
}

test "the poster is red and gold on a terminal or when asked, and otherwise plain" with scenarios {
  with_tool(() => {
    gold_on_red = "38;5;220;48;5;88m"
    on_terminal = "TERM=xterm-256color letters"
    expect run_command(on_terminal, has_terminal: true).stdout.contains(gold_on_red)
    expect run_command("letters --color always").stdout.contains(gold_on_red)
    for result in [
      run_command("letters"),
      run_command("NO_COLOR=1 {on_terminal}", has_terminal: true),
      run_command("{on_terminal} --color never", has_terminal: true),
    ] {
      expect result.stdout.contains("Ada") and not result.stdout.contains("\u{1b}")
    }
  })
}

test "with no data a crew is invented, and the poster says how to see it again" with scenarios {
  with_tool(() => {
    first = run_command("", input: each("", "date,name\n"))
    (_, some(rest)) =
      first.stdout.cut_text("this crew is invented (--seed ") else panic("no notice")
    expect run_command("--seed {rest.cut(')').0}") == first
    expect run_command("", has_terminal: true).stdout.contains("this crew is invented")
    expect not run_command("letters --seed 1").stdout.contains("crew is invented")
  })
}

test "people in a plain record can be swapped and joined" with scenarios {
  with_tool(() => {
    typed = """
      2024-03-01 – Tom
      2024-03-04 — Ann – weeded
      2024-03-09 Tom –
      2024-03-11 Tommy
      Tom – 2024-03-15
      2024-03-17 Ruth
      """
    meant = """
      2024-03-01 Ann
      2024-03-04 Tom
      2024-03-09 Ann
      2024-03-11 Tom
      2024-03-15 Ann
      2024-03-17 Ruth
      """
    expect run_command("--rename tom=Ann --rename Ann=Tom --rename Tommy=Tom", input: typed)
      == CommandResult { exit_code: 0, stdout: poster_of(meant) }
  })
}

fn poster_of(plain: Str) -> Text {
  print.render(poster.draw(record_of(plain), Design {}), :plain)
}

fn expect_refusal(result: CommandResult, exit_code: Int, reason: Str) {
  expect result.exit_code == exit_code and result.stdout == "" and result.stderr.contains(reason)
}

test "a wrong rename is refused before the input, and one for nobody after it" with scenarios {
  with_tool(() => {
    expect_refusal(run_command("--rename Ada", input: "bad"), 2, "OLD=NEW")
    expect_refusal(run_command("--rename Ada=", input: "bad"), 2, "a new name")
    expect_refusal(run_command("--rename Ada=A --rename ADA=B", input: "bad"), 2, "twice")
    expect_refusal(run_command("--rename Tim=Tom", input: "bad"), 1, "line 1")
    for input in [letters, ""] {
      expect_refusal(run_command("--rename Tim=Tom", input: input), 2, "nobody is called Tim")
    }
  })
}
