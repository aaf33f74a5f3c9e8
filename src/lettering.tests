fn drawn(words: Str, letters: Letters, width: Int = 72) -> List<Line> {
  set(words, letters, :gold, width) else panic("the words fit")
}

expect print.render(drawn("Hé", :small), :plain) == "█ █ █▀▀ \n█▀█ █▀  \n▀ ▀ ▀▀▀ \n"

expect drawn(each("Mum ❤️", "@mum", "(Mum!)"), :tall) == drawn("Mum", :tall)
expect spell("Søren Łuß") == "SOREN LUSS"

test "a longer name gets narrower letters, and then ordinary ones" {
  expect fits(each("Almaz", "Aunt May"), 72) == [:small, :medium, :narrow, :tall, :giant]
  expect fits("Margaret", 72) == [:small, :medium, :narrow, :tall]
  expect fits("Christopher", 72) == [:small, :narrow]
  expect fits(each("Wolfeschlegelsteinhausen", "ሰላም", "🔥"), 72).is_empty()
}

test "each lettering takes more ink than the one below it" {
  name = each("Ada", "Ian", "Wim")
  ink = [:small, :medium, :narrow, :tall, Letters.giant].map(letters => {
    text = print.render(drawn(name, letters), :plain)
    2 * text.count("█") + text.count("▀") + text.count("▄")
  })

  for at in 1..ink.size { expect ink[at - 1] < ink[at] }
}

// The rows that have any ink.
fn height_of(lines: [Line]) -> Int {
  print.render(lines, :plain).lines().count(row => not row.is_blank())
}

test "whatever is drawn of a name stands as tall as a letter of that size" (marks: List<u8>) {
  pool = "^_-.'’&:) 🔥7a".char_list()
  name = marks.first_items(5).map(mark => "{pool[Int(mark) % pool.size]}").join("")
  for letters in fits(name, 72) {
    expect height_of(drawn(name, letters)) >= height_of(drawn("I", letters))
  }
}

expect fits(each("7", "^a^"), 72).has(:giant)
