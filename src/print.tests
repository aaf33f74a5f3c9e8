test "a line is colored as far as the terminal allows" {
  lines = [on_paper([bold("A", :gold), bold("d", :gold), span("a", :cream)], :red)]
  expect render(lines, each(:plain, :no_color)) == "Ada\n"
  expect render(lines, :ansi16) == "\u{1b}[0;1;93;41mAd\u{1b}[0;97;41ma\u{1b}[0m\n"
  expect render(lines, :ansi256)
    == "\u{1b}[0;1;38;5;220;48;5;88mAd\u{1b}[0;38;5;230;48;5;88ma\u{1b}[0m\n"
}

expect render([centered([span("火", :gold)], 5)], :plain) == " 火  \n"
expect wrap("to the bellows", 6) == ["to the", "bellow", "s"]
expect wrap("火火火", 5) == ["火火", "火"]

test "wrapping loses nothing but spaces, and every row fits" (text: Text) {
  rows = wrap(text, 7)
  expect rows.all(row => unicode.display_width(row) <= 7)
  expect unicode.words(rows.join("")).join("") == unicode.words(text).join("")
}
