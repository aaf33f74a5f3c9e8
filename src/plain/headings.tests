expect is_heading("Date,Name,Note") and is_heading("who\twhen")
expect not is_heading("Ada") and not is_heading("Ada,yesterday")

test "a heading has one of the words that NOTES.md lists for when, and one for who" {
  when: List<Text> = ["date", "when", "time", "timestamp", "day"]
  who: List<Text> = ["name", "who", "person", "author", "sender", "from"]
  expect when_words == when and who_words == who
  for first in when + who {
    for second in when + who {
      expect is_heading("{first},{second}") == (when.has(first) != when.has(second))
    }
  }
}
