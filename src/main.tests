// These tests run the real main on a simulated machine. Those about how a line is read are with
// their rule, in plain/.
import server/scenarios { CommandResult, run_command, write_file }
import ./rendered { poster_of, rows_of }
import ./samples { cousins, record_of }

const letters = "2024-03-01 Ada\n2024-03-02 Ada\n2024-03-05 Ben\n2024-03-09 Ada\n"

pub fn with_tool(scene: fn()) {
  scenarios.run(main, autostart: false, files: [("letters", letters)], scene)
}

// What a run gives if it reads its input as this plain record.
pub fn result_for(plain: Str) -> CommandResult {
  CommandResult { exit_code: 0, stdout: poster_of(record_of(plain)) }
}

pub fn expect_refusal(result: CommandResult, exit_code: Int, reason: Str) {
  expect result.exit_code == exit_code and result.stdout == "" and result.stderr.contains(reason)
}

test "a record comes from a file or from standard input" with scenarios {
  with_tool(() => {
    from_file = run_command("letters")
    expect from_file.exit_code == 0 and from_file.stdout.contains("Ben")
    expect run_command("", input: letters) == from_file
    expect run_command("-", input: letters) == from_file
  })
}

test "the whole poster is printed, as wide as was asked" with scenarios {
  with_tool(() => {
    lines = List.filled_by(28, at => "2024-02-{(at + 1).zero_pad(2)} P{at}").join("\n")
    drawn = poster_of(record_of(lines), Design { width: 61, half_life: 30h })
    expect run_command("--width 61 --half-life 30h", input: lines)
      == CommandResult { exit_code: 0, stdout: drawn }
  })
}

test "a bad line or a missing file is named, and nothing is printed" with scenarios {
  with_tool(() => {
    expect run_command("", input: "{letters}2024-02-30 Ben\n")
      == CommandResult { exit_code: 1, stderr: "who-kept-the-fire: line 5: there's no such date\n" }
    expect run_command("x") == CommandResult {
      exit_code: 2,
      stderr: "who-kept-the-fire: \"x\": no such file or folder\n",
    }
  })
}

test "the half-life can be given, and has to be at least a minute" with scenarios {
  with_tool(() => {
    // Alone, Ben's push would last two hours. Ada's last push ends the record, and earns nothing.
    shown = run_command("letters --half-life 1h").stdout
    expect shown.contains(" 4 HOURS LONGER ") and shown.contains(" 2 hours more cold without Ben")
    refusal = run_command("letters --half-life 0s")
    expect refusal.exit_code == 2 and refusal.stderr.contains("at least a minute")
  })
}

test "the poster is red and gold on a terminal or when asked, and otherwise plain" with scenarios {
  with_tool(() => {
    gold_on_red = "38;5;220;48;5;88m"
    on_terminal = "TERM=xterm-256color letters"
    expect run_command(on_terminal, has_terminal: true).stdout.contains(gold_on_red)
    expect run_command("letters --color always").stdout.contains(gold_on_red)
    for result in [
      run_command("letters"),
      run_command("NO_COLOR=1 {on_terminal}", has_terminal: true),
      run_command("{on_terminal} --color never", has_terminal: true),
    ] {
      expect result.stdout.contains("Ada") and not result.stdout.contains("\u{1b}")
    }
  })
}

test "with no data a crew is invented, and the poster says how to see it again" with scenarios {
  with_tool(() => {
    first = run_command("", input: each("", "date,name\n"))
    (_, some(rest)) =
      first.stdout.cut_text("this crew is invented (--seed ") else panic("no notice")
    expect run_command("--seed {rest.cut(')').0}") == first
    expect run_command("", has_terminal: true).stdout.contains("this crew is invented")
    expect not run_command("letters --seed 1").stdout.contains("crew is invented")
  })
}

test "a seed invents the crew that it always has" with scenarios {
  with_tool(() => {
    rows = trimmed_rows(run_command("--seed 3"))
    expect rows.has("168 pushes of air by a crew of 6, 18 Mar 2023 to 28 Jan 2024")
    expect rows.has("Without Selam, the furnace would have stood cold")
    expect rows.has("▐ 31 DAYS 4 HOURS 11 MINUTES LONGER ▌")
    expect rows.has("25 days 6 hours 24 minutes more cold without Hagos (3 pushes)")
  })
}

test "a plaque is gold on red, and its figure red on gold" with scenarios {
  with_tool(() => {
    typed = "2024-03-01 10:00 ሰላም\n2024-03-01 10:02 ሰላም\n"
      + "2024-03-01 10:10 Ben\n2024-03-01 10:20 Ben\n"
    shown = run_command("--width 60 --half-life 90s --color always", input: typed).stdout
    expect shown.contains("██    \u{1b}[0;1;38;5;220;48;5;88mሰ ላ ም\u{1b}")
    expect shown.contains("▐\u{1b}[0;1;38;5;88;48;5;220m 6 MINUTES LONGER \u{1b}")
    expect shown.contains("3 minutes more cold without Ben (2 pushes)")
  })
}

test "people in a plain record can be swapped and joined" with scenarios {
  with_tool(() => {
    typed = """
      2024-03-01 – Tom
      2024-03-04 — Ann – weeded
      2024-03-09 Tom –
      2024-03-11 Tommy
      Tom – 2024-03-15
      2024-03-17 Ruth
      """
    meant = """
      2024-03-01 Ann
      2024-03-04 Tom
      2024-03-09 Ann
      2024-03-11 Tom
      2024-03-15 Ann
      2024-03-17 Ruth
      """
    expect run_command("--rename tom=Ann --rename Ann=Tom --rename Tommy=Tom", input: typed)
      == result_for(meant)
  })
}

test "a wrong rename is refused before the input, and one for nobody after it" with scenarios {
  with_tool(() => {
    expect_refusal(run_command("--rename Ada", input: "bad"), 2, "OLD=NEW")
    expect_refusal(run_command("--rename Ada=", input: "bad"), 2, "a new name")
    expect_refusal(run_command("--rename Ada=A --rename ADA=B", input: "bad"), 2, "twice")
    expect_refusal(run_command("--rename Tim=Tom", input: "bad"), 1, "line 1")
    for input in [letters, ""] {
      expect_refusal(run_command("--rename Tim=Tom", input: input), 2, "nobody is called Tim")
    }
  })
}

fn chat_result(plain: Str, counts: Str) -> CommandResult {
  CommandResult { ..result_for(plain), stderr: "{counts}\n" }
}

test "a chat gets its plain record's poster, and a count of its lines" with scenarios {
  with_tool(() => {
    exported = """
      02/03/2024, 09:00 - Messages and calls are end-to-end encrypted.
      02/03/2024, 09:01 - Tom added Ann - plot 4
      02/03/2024, 09:05 - Tom: who can come?
      02/03/2024, 09:05 - Tom: <Media omitted>
      03/03/2024, 18:30 - Ann - plot 4: my dates: these
      2024-05-01 Ben

      04/05/2024 at 10:00, or later
      11/03/2024, 07:45 - Ruth:
      is anybody there?
      19/03/2024, 20:00 - Okafor, Ife: here
      2024-03-21, 08:00 - Tom: me too
      """
    plain = """
      2024-03-02 09:05 Tom
      2024-03-02 09:05 Tom
      2024-03-03 18:30 "Ann - plot 4"
      2024-03-11 07:45 Ruth
      2024-03-19 20:00 "Okafor, Ife"
      2024-03-21 08:00 Tom
      """
    expect run_command("--chat", input: "{exported}\n")
      == chat_result(plain, "messages: 6, notices: 2, other lines: 4")
  })
}

test "--dates or a notice settles the order of day and month" with scenarios {
  with_tool(() => {
    exported = """
      01.02.24 9:05 - Tom: hi
      03.02.24 12:10 a.m. - Ann: late
      08.02.24 12:10pm - Ruth: noon
      12-02-2024 21:00 - Tom: bye
      """
    expect_refusal(run_command("--chat", input: exported), 1, "--dates")
    expect run_command("--chat --dates mdy", input: exported) == chat_result(
      "2024-01-02 9:05 Tom\n2024-03-02 0:10 Ann\n2024-08-02 12:10 Ruth\n2024-12-02 21:00 Tom",
      "messages: 4, notices: 0, other lines: 0",
    )
    expect run_command("--chat", input: "{exported}\n13.02.24 8:00 - Ann left\n") == chat_result(
      "2024-02-01 9:05 Tom\n2024-02-03 0:10 Ann\n2024-02-08 12:10 Ruth\n2024-02-12 21:00 Tom",
      "messages: 4, notices: 1, other lines: 0",
    )
  })
}

test "a chat that's refused gets no poster, and no invented crew" with scenarios {
  with_tool(() => {
    mixed = """
      01/02/2024, 10:00 - Tom: hi
      13/02/2024, 10:00 - Ann: hi
      and more
      02/14/2024, 10:00 - Tom: hi
      """
    good = "13/02/2024, 10:00 - Tom: hi\n14/02/2024, 10:00 - Ann: hi\n"
    expect_refusal(run_command("--chat", input: mixed), 1, "line 4")
    expect_refusal(run_command("--chat --rename Tim=Tom", input: good), 2, "Tim")
    expect_refusal(run_command("--chat --rename Tim=Tom --seed 1", input: ""), 1, "no messages")
    expect run_command("--chat", has_terminal: true).exit_code == 1
    expect_refusal(run_command("letters --dates dmy"), 2, "--dates needs --chat")
  })
}

test "a phone's notices can be ignored, and its numbers given names" with scenarios {
  with_tool(() => {
    exported =
      "\u{feff}[3/1/24, 12:00:00\u{202f}AM] Old Friends: \u{200e}Messages are encrypted.\r\n"
        + "[3/1/24, 12:15:30\u{202f}AM] Tom: up late\r\n"
        + "\u{200e}[3/2/24, 12:15:00\u{202f}PM] Ruth: \u{200e}image omitted\r\n"
        + "[3/9/24, 6:30:05\u{202f}PM] \u{202a}+44\u{a0}7700\u{a0}900123\u{202c}: new phone\r\n"
        + "[3/15/24, 9:00:00\u{202f}AM] Tom: hello\r\n"
        + "[3/16/24, 11:59:59\u{202f}PM] Ann: night\r\n"
    plain = """
      2024-03-01 00:15:30 Tom
      2024-03-02 12:15:00 Ruth
      2024-03-09 18:30:05 Ruth
      2024-03-15 09:00:00 Tom
      2024-03-16 23:59:59 Ann
      """
    command = `--chat --ignore "old friends" --rename "+44 7700 900123=Ruth"`
    expect run_command(command, input: exported)
      == chat_result(plain, "messages: 5, notices: 1, other lines: 0")
    expect_refusal(run_command("--chat --ignore Tim", input: exported), 2, "nobody is called Tim")
    expect_refusal(run_command("letters --ignore Ada"), 2, "--ignore needs --chat")
  })
}

// The rows inside the frame, without the spaces around them.
fn trimmed_rows(result: CommandResult) -> List<Text> {
  expect result.exit_code == 0
  rows_of(result.stdout).map(row => "{row.trim()}")
}

// With --top, the bill ends at the row `last_kept` and a line for the others, and all else stays.
fn expect_shortened(command: Str, input: Str, top: Int, last_kept: Str, others: Str) {
  whole = run_command(command, input: input)
  short = run_command("{command} --top {top}", input: input)
  rows = trimmed_rows(whole)
  cut = rows.find_last_where(row => row.ends_with(last_kept)) else panic("it's on the bill")
  picture = rows.find_where(row => row.contains("AT THE BELLOWS")) else panic("there's a picture")
  expect trimmed_rows(short) == rows[..cut + 1] + ["", "{others}", ""] + rows[picture..]
  expect short.stderr == whole.stderr
}

test "--top names the first few, and sums up the rest" with scenarios {
  with_tool(() => {
    between = "pushes of air between them"
    expect_shortened("", cousins(), 1, "with 3 pushes of air", "and 3 others, with 29 {between}")
    expect_shortened("", cousins(), 2, "Tom (18 pushes)", "and 2 others, with 11 {between}")
    expect_shortened("", cousins(), 3, "Mina (7 pushes)", "and 1 other, with 4 pushes of air")
  })
}

test "--top can stop among the wrapped captions of a narrow bill" with scenarios {
  with_tool(() => {
    seven = "2024-03-01 Ada\n2024-03-02 Ben\n2024-03-05 Cy\n2024-03-12 Dawit\n2024-03-14 Ada\n"
      + "2024-03-20 Eve\n2024-03-21 Fanta\n2024-03-28 Ben\n2024-04-04 Ada\n2024-04-06 Dawit\n"
      + "2024-04-15 Gus\n"
    rows = trimmed_rows(run_command("--half-life 2d --width 60 --top 6", input: seven)).join("\n")
    expect rows.contains("without Fanta\n(1 push)\n\nand 1 other, with 1 push of air\n\n─")
  })
}

test "--top 1 names both of a tie for the top" with scenarios {
  with_tool(() => {
    tied = "2024-01-01 Ben\n2024-01-01 Ada\n2024-02-01 Cy\n"
    rows = trimmed_rows(run_command("--width 60 --half-life 1d --top 1", input: tied)).join("\n")
    expect rows.contains("Without any one of Ada and Ben, the furnace would\n")
    expect rows.contains("with 2 pushes of air between them\n\nand 1 other, with 1 push of air\n")
  })
}

test "--top counts a chat's people after ignoring and renaming" with scenarios {
  with_tool(() => {
    exported = """
      [01/03/2024, 09:00:00] Old Friends: Messages are encrypted.
      [01/03/2024, 18:30:00] Tom: hi
      [02/03/2024, 08:15:00] Ann: morning
      and again
      [09/03/2024, 12:00:00] +44 7700 900123: new phone
      [15/03/2024, 20:00:00] Ruth: old phone
      [16/03/2024, 07:45:00] Ife: hello
      [22/03/2024, 10:00:00] Ruth: anyone?
      [29/03/2024, 21:00:00] Ann: yes
      """
    command = `--chat --ignore "Old Friends" --rename "+44 7700 900123=Ruth" --half-life 2d`
    expect_shortened(command, exported, 3, "Tom (1 push)", "and 1 other, with 1 push of air")
  })
}

test "--top shortens an invented crew's bill, which is still called invented" with scenarios {
  with_tool(() => {
    shown = run_command("--seed 3 --top 1").stdout
    expect shown.contains("and {invent.crew(3).names.size - 1} others, with ")
    expect shown.contains("this crew is invented (--seed 3)") and not shown.contains("SUPPORTED")
  })
}

test "--top changes nothing if nobody is left to sum up, however large it is" with scenarios {
  with_tool(() => {
    for top in ["4", "04", "+4", "5", "99999999999999999999999999"] {
      expect run_command("--top {top}", input: cousins()) == result_for(cousins())
    }
  })
}

test "--top is in the help, and takes only a whole number from 1 up" with scenarios {
  with_tool(() => {
    expect run_command("--help").stdout.contains("--top N")
    for wrong in ["0", "-1", "1.5", "2.0", "1e3", "1,000", "two", "+", "++1", `" 1"`, `""`, ""] {
      expect_refusal(run_command("--top {wrong}", input: "bad"), 2, "--top")
    }
  })
}

const example_chat: [u8] = embed "../examples/chat.txt"

test "the example chat is read with the options that README.md gives it" with scenarios {
  with_tool(() => {
    write_file("chat.txt", example_chat)
    result = run_command(`--chat chat.txt --ignore "Old Friends" --rename "+44 7700 900123=Ruth"`)
    expect result.stderr == "messages: 7, notices: 2, other lines: 1\n"
    expect trimmed_rows(result).has("Without Ruth, the furnace would have stood cold")
  })
}

test "a number that a phone wrote with another hyphen can be renamed" with scenarios {
  with_tool(() => {
    exported = "[3/1/24, 9:00:00 AM] Mary-Jane: hi\n"
      + "[3/4/24, 6:30:00 PM] \u{202a}+1\u{a0}(555)\u{a0}010\u{2011}0199\u{202c}: new phone\n"
      + "[3/9/24, 8:00:00 AM] Mary\u{2010}Jane: hello\n"
      + "[3/15/24, 7:15:00 PM] Mary-Jane: again\n"
      + "[3/16/24, 9:00:00 AM] Ruth: yes\n"
    plain = """
      2024-03-01 09:00 Mary-Jane
      2024-03-04 18:30 Ruth
      2024-03-09 08:00 Mary-Jane
      2024-03-15 19:15 Mary-Jane
      2024-03-16 09:00 Ruth
      """
    expect run_command(`--chat --rename "+1 (555) 010-0199=Ruth"`, input: exported)
      == chat_result(plain, "messages: 5, notices: 0, other lines: 0")
  })
}
