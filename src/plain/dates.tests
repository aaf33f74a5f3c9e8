import server/scenarios { run_command }
import ../main { expect_refusal, with_tool }
import ../written { Spelling }
import ./readings { Separator, march_by, read }

test "a line needs a date like 2024-03-01, which has to exist" {
  expect read(each("Ada", "01/03/2024 Ada", "12024-03-01 Ada")) == :refused(:no_date)
  expect read(each("2023-02-29 Ada", "2024-03-011 Ada")) == :refused(:bad_date)
}

type Month = Int where 0 <= it <= 13
type Day = Int where 0 <= it <= 32

test "a date is called impossible just when it is, whatever follows it" (
  month: Month,
  day: Day,
  text: Text,
) {
  date = "2024-{month.zero_pad(2)}-{day.zero_pad(2)}"
  is_real = time.Date.of(2024, month, day) is not none

  // Blanks at the end of a line aren't read.
  drawn = Text(text.replace("\r", "").trim_end())
  for rest in [";Tom", "Tom", ".", "|Tom", " Tom", "1", "0:", "0: a", drawn] {
    // When the name comes first, a colon and a space always begin a note.
    for (line, next) in [("{date}{rest}", rest[..]), ("Tom {date}{rest}", rest.cut_text(": ").0)] {
      // Another digit is more of the day, unless it begins a time, as in 2024-03-0118:30.
      is_time = has_shape(next, "0:") or has_shape(next, "00:")
      is_impossible = not is_real or (has_shape(next, "0") and not is_time)
      expect (read(line) == :refused(:bad_date)) == is_impossible
    }
  }
}

test "a real date with a semicolon after it isn't called impossible" with scenarios {
  with_tool(() => {
    reason = "expected a space, a comma or a tab after the date"
    expect_refusal(run_command("", input: "2024-03-12;Tom\n"), 1, "line 1: {reason}")
    after_ada = "2024-03-01 Ada\n2024-03-12;Tom\n"
    expect_refusal(run_command("", input: after_ada), 1, "line 2: {reason}")
  })
}

test "a date that comes after the start of a note, or after a mistyped one, is refused" {
  expect read("Aunt May: posted on 2024-03-01") == :refused(:early_note)
  expect read("1/3/24 Aunt May - posted on 2024-03-01") == :refused(:date_like_name)
}

table Joint | typed: Str {
  hyphen    | "-"
  slash     | "/"
  dot       | "."
}

type Middle = Int where 0 <= it <= 99

// A date in a form that isn't offered, such as 2024-3-5 or 05/03/2024.
data OtherDate { first: u16, middle: Middle, last: u16, joints: (Joint, Joint), is_padded: Bool }

fn OtherDate.typed(self) -> Text {
  middle = @middle.zero_pad(if @is_padded { 2 } else { 1 })
  "{@first}{@joints.0.typed}{middle}{@joints.1.typed}{@last}"
}

test "a date in a note after a comma, a tab or a colon is never the entry's date" (
  spelling: Spelling,
  other: OtherDate,
  separator: Separator,
  opener: Separator,
  text: Text,
) {
  name = spelling.typed
  words = text.replace("\r", "").replace("\n", "")
  for gap in [" ", separator.typed] {
    for note in ["{opener.typed}back {words} 2024-09-01", "{opener.typed}\"x\",\"2024-09-01\""] {
      for good in ["{name}{gap}2024-03-05", "2024-03-05 {name}"] {
        expect read("{good}{note}") == march_by(spelling.shown)
      }

      for undated in ["{name}", "{name}{gap}5 March", "5 March{gap}{name}"] {
        expect read("{undated}{note}") is :refused(_)
      }
    }

    // A date that looks like one is noticed, however the note begins.
    if has_shape(other.typed(), date_shape) { continue }
    for note in ["{opener.typed}2024-09-01", " - back on 2024-09-01"] {
      expect read("{name}{gap}{other.typed()}{note}") is :refused(_)
      expect read("{other.typed()}{gap}{name}{note}") is :refused(_)
    }
  }
}

test "numbers are a name unless they look like a date, unquoted and before the real one" {
  name = each("555-010-0199", "06.12.34.56.78", "Plot 4/5", "v1.2.3", "1-2-3a", "1--3", "5 March")
  expect read("{name}, 2024-03-05") == march_by(name)
  expect read(each(`"1.2.3" 2024-03-05`, "2024-03-05 1.2.3")) == march_by("1.2.3")
}

test "a line with a mistyped date is named, though its note has a good one" with scenarios {
  with_tool(() => {
    in_cells = """
      Ada: 2024-03-01
      Cy,,2024-03-02,back on 2024-04-01
      Ben,2024-3-5,back on 2024-09-01
      2024-03-09,Cy
      """
    expect_refusal(run_command("", input: in_cells), 1, "line 3")
    for line in [
      "2024-3-5,Ben,back on 2024-09-01",
      "05/03/2024 Ben - back on 2024-09-01",
      "Ben,weeded,2024-09-01",
      "Ben: back on 2024-09-01",
    ] {
      typed = "555-010-0199, 2024-03-01\n{line}\n2024-03-09 Cy\n"
      expect_refusal(run_command("", input: typed), 1, "line 2")
    }
  })
}
