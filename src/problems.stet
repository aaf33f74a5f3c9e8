// Why a line can't be read, in a plain record or in a chat.

pub data BadLine { number: Int, problem: Problem }

pub table Problem | message: LogLine {
  // Either kind of line can have these.
  not_utf8        | "the line isn't UTF-8"
  stray_return    | "there's a carriage return inside the line; lines have to end with LF or CR LF"
  bad_date        | "there's no such date"
  no_name         | "there's a date but no name"
  unsafe_name     | "the name has a control character in it"

  // Only a plain record's can have these.
  no_date         | "expected a date such as 2024-03-01, and a name"
  date_like_name  | "write the date like 2024-03-01; if a name only looks like a date, put it in quotation marks"
  early_note      | "expected a date such as 2024-03-01 just after the name; a note has to follow them both"
  dated_heading   | "this could be a heading or an entry; to skip it, begin it with #"
  no_separator    | "expected a space, a comma or a tab after the date"
  bad_time        | "expected a 24-hour time such as 14:30, 14:30:05 or 14:30:05+03:00"
  unclear_time    | "write the time like 14:30+03:00, just after the date; if a name only looks like part of a time, put it in quotation marks"
  unclosed_quote  | "the name's quotation mark is never closed"
  stray_words     | "expected only a date and a name; a note needs a comma, a tab or a colon before it"

  // Only a chat's can have these.
  no_stamp        | "a chat begins with a stamp, such as 12/03/2024, 18:30 - or [3/12/24, 6:30 PM]"
  other_order     | "there's no such date in the order of day and month that --dates or an earlier line gave"
  no_such_time    | "there's no such time"
}
