import server/scenarios { run_command }
import ../main { expect_refusal, with_tool }
import ../written { Rows }
import ./readings { Blank, march_by, read, typed_blanks }

table Bullet | typed: Str {
  hyphen     | "-"
  en         | "–"
  em         | "—"
  star       | "*"
  plus       | "+"
  dot        | "•"
}

expect read(each("- 2024-03-01 Ben", "* 2024-03-01: Ben")) == :refused(:stray_words)

test "a long dash is refused as a bullet, just as a hyphen is" {
  bullet = "{each("", "  ", "\u{feff}")}{each("-", "–", "—")}{each(" ", "  ", "\t")}"
  rest = each(": Ben", " 9:30: Ben", ", Ben", "\tBen", " Ben", "")
  expect read("{bullet}2024-03-01{rest}") == :refused(:stray_words)
}

test "a line that begins with a bullet is refused, however it's indented and whatever follows" (
  indent: List<Blank>,
  bullet: Bullet,
  gap: Blank,
  rows: Rows,
  text: Text,
) {
  for rest in written.lines(rows) + ["Ben 2024-03-05", "2024-03-05", "{text} 2024-03-05"] {
    expect read("{typed_blanks(indent)}{bullet.typed}{gap.typed}{rest}") is :refused(_)
  }
}

test "a bullet's mark may begin a name if no space follows it, or if it's quoted" (bullet: Bullet) {
  expect read("{bullet.typed}44 7700 900123, 2024-03-05")
    == march_by("{bullet.typed}44 7700 900123")
  expect read("\"{bullet.typed} Ben\" 2024-03-05") == march_by("{bullet.typed} Ben")
}

test "a line with a dash for a bullet is named" with scenarios {
  with_tool(() => {
    listed = "2024-02-28 Ada\n{each("-", "–", "—")} 2024-03-01: Ben\n"
    expect_refusal(run_command("", input: listed), 1, "line 2")
  })
}

test "a line with a bullet before its name is named" with scenarios {
  with_tool(() => {
    listed = "+44 7700 900123, 2024-02-28\n- Ben 2024-03-01\n2024-03-05 Ben\n"
    expect_refusal(run_command("", input: listed), 1, "line 2")
  })
}
