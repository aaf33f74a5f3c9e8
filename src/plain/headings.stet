// Recognizes the row of a spreadsheet that names its columns.
import ./cells { cell_borders, cell_ends }

const when_words: List<Text> = ["date", "when", "time", "timestamp", "day"]
const who_words: List<Text> = ["name", "who", "person", "author", "sender", "from"]

// Recognizes a spreadsheet's first row, such as "date,name". Any other line needs a date, so that
// an entry which has lost its date is never skipped as a heading.
pub fn is_heading(line: Str) -> Bool {
  (first, some(rest)) = line.cut_in(cell_ends) else return false
  second = rest.cut_in(cell_ends).0
  (is_one_of(first, when_words) and is_one_of(second, who_words))
    or (is_one_of(first, who_words) and is_one_of(second, when_words))
}

fn is_one_of(cell: Str, words: [Text]) -> Bool {
  word = cell.trim_chars(cell_borders)
  words.any(other => word.equals_no_case_ascii(other))
}
