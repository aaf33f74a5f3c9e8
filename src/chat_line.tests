const start = "12/03/2024, 18:30 - "

fn sender_on(line: [u8]) -> Text {
  :message(_, sender) = read(line) else panic("it's a message")
  sender
}

test "a sender runs to the first colon that has a space after it or ends the line" {
  name =
    each("Okafor, Ife", "Ann - plot 4", "Tom -", `"Tom"`, `"Big`, "John 3:16", "pm", "#2", "A:")
  expect sender_on("{start}{name}{each(":", ":\r", ": ", ": my dates: these:")}") == name
}

expect sender_on("{start} Aunt\u{a0} May : hi") == "Aunt May"

test "a stamped line with no such colon is a notice" {
  notice = each("", "Tom added Ann", "Tom:hi", "Tom:\u{a0}hi", "Call at 10:00", "\u{1b}[2J")
  expect read("{start}{notice}") is :notice(_)
}

expect read(each("", "\r", " \t\u{a0}", "\u{feff}", "\u{200e} \r")) is :blank
expect read(each("Tom: hi", "# spring", "date,name", "2024-05-01 Ben", "a\rb")) is :continuation
expect read([0xff]) is :continuation

test "an empty or unsafe sender is refused" {
  expect read("{start}{each("", " ", "\u{200e}", "\u{200b}")}: hi") fails :no_name
  expect read("{start}T{each("\u{1b}[2J", "\u{9b}", "\r")}om: hi") fails :unsafe_name
  expect read(concat([start, [0xff], ": hi"])) fails :not_utf8
}

test "a phone's marks are dropped wherever they are" {
  line = "[3/1/24, 6:30\u{202f}PM] Zoë:\r".char_list().map(c => "{c}")
  marks = "\u{200e}\u{200f}\u{202a}\u{202b}\u{202c}\u{202d}\u{202e}"
    + "\u{2066}\u{2067}\u{2068}\u{2069}\u{feff}"
  for mark in marks.chars {
    expect read("{mark}{line.join("{mark}")}{mark}") == read("3/1/24 18:30 - Zoë: hi")
  }
}

test "nothing after the sender's colon matters, even if it isn't text" (bytes: List<u8>) {
  said = each("", "Ann: hi", "a\rb", "\u{1b}[2J", "{start}Ann: hi", "99/99/99 99:99 - :")
  expect read(concat(["{start}Tom: {said}", bytes])) == read("{start}Tom:")
}

test "lines that end with a bare carriage return are refused, and not read as one" {
  first = each("{start}Tom: hi", "{start}Tom: hi\rand more", "{start}Tom left", "")
  expect read("{first}\r\u{200e}{start}Ann: hi\r") fails :stray_return
}
