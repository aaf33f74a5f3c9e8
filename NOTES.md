# Notes

## Rules that must always hold
1. My figure is how much longer the furnace would have stood cold with my entries gone and nothing
   else changed, over the true dates, at the half-life that the poster prints. It's never below
   nothing.
2. Nobody with a smaller figure is billed above me or in bigger letters, and a tie shares its billing.
3. The biggest letters on the poster go to whoever the fire most depended on, and to nobody else.
4. No entry and no person is dropped. A line that can't be read stops the poster, and is named.
5. The order of my lines doesn't change the poster.
6. An invented crew is never passed off as real, and the furnace is always called imagined.
7. No name can break the poster's frame or send commands to my terminal.
8. Making a record's longest silence longer still never changes its fitted half-life, provided it has
   at least two silences.
9. What I write in a one-line note after a dash never changes the poster.
10. A chat's poster is exactly that of a plain record of the same moments and people, after ignoring
    and renaming.
11. Every line of my chat is counted once, and the order of day and month is never guessed.
12. What I say after my name's colon, or on continuing lines, never changes the poster. The one
    exception is a bare carriage return with a stamp after it, which is refused.
13. `--top` never changes anyone's figure, or anything that the poster says outside the bill.
14. Those named on the bill and the others add up to the whole crew, and their pushes add up to all
    the pushes.
15. A date in a note after a comma, tab or colon never becomes my entry's date.
16. A dash that stands apart from my name, between it and my date, never changes who gets the push.

## Other rules
- The steady rate is a half-life. Unless `--half-life` gives it, it's fitted once, and never refitted
  without a person.
- Cold is counted from the record's first entry to its last, whoever is left out. So the very last
  entry earns no credit.
- Figures are to the minute, and equal figures tie.
- The fitted half-life is the shortest round one at which the whole crew keeps the furnace warm four
  fifths of the time, in the shortened record. The round ones are 1, 2, 3, 5, 10, 15, 20, 30 and 45
  minutes; 1, 2, 3, 4, 6, 8, 12 and 18 hours; 1 to 7, 10, 14, 21, 30, 45, 60, 90, 120, 180, 270 and
  365 days; and then each is twice the last. A record of one moment gets a day.
- A silence is the time between two neighboring moments that have entries. In the shortened record,
  the longest is only as long as the second longest, and all later entries are moved earlier to
  match. If those two are equal, or there are fewer than two, nothing is shortened. Only the fit uses
  that record. The figures, cold time, feats, dates and chart use the true one.
- A date with no time is midnight, and a time with no offset is UTC. Dates are printed as they were
  written, but the chart's axis is in UTC.
- An offset is from -12:00 to +14:00. A time with am or pm, a zone's name other than UTC, or an offset
  that's set apart from it is refused, and so is a name with a date or a time in it. A name that only
  looks like one of these, such as EST, needs quotation marks.
- A time in a name is like 14:30, 14.30, 14h30, 2pm or 2 p. m., among any brackets, signs or spaces.
  So `Ada ($5.00)` and `2024-03-01 9:30 A. M. Lee` need quotation marks. A number that directly follows
  a letter is no time, as in `U2 PM`, and nor is part of a longer one, as in `10.0.0.10`.
- Inside a quoted name, a doubled closing mark stands for one, and a pair of curly marks is kept. If
  more of the name follows its opening curly words, it's an unquoted name, and is refused if a note
  would begin among those words, as in “Okafor, Ife” Jr.
- Only a note may follow a quoted name, or a date that comes after its name. So "Fri 2024-03-01 Ada"
  is refused.
- A line that begins with a list's bullet is refused, however it's indented. A bullet is `-`, `–`, `—`,
  `*`, `+` or `•`, and then a tab or any kind of space.
- Between a name and a date that follows it, the separators are spaces, tabs, commas, colons, dashes
  and straight quotation marks, as in `"Ben","","2024-09-01"`. Anything else there is a note.
- A word looks like a date only if all of it is the three numbers, whose two joints needn't match. So
  `v1.2.3` and `(05/03/2024)` can be part of a name.
- After a name that follows its date, a hyphen, en dash or em dash with an ordinary space on each side
  begins a note, which may be empty. A dash without those spaces stays in the name. So does one in a
  quoted name, or among words in straight quotation marks, as in `Tom "Big - 6" nails`. On a line whose
  name comes first, a dash never begins a note.
- A hyphen, en dash or em dash is dropped if it stands between the date and the name, or after both
  with nothing more to follow. So "2024-03-12 – Tom", "2024-03-12 Tom –" and "Tom – 2024-03-12" are
  Tom.
- The dash between them may have any number of tabs and spaces of any kind around it. Between an
  unquoted name and a later date, several are all dropped. After a date, a second one means that
  there's no name, as in "2024-03-12 - - weeded".
- The no-break spaces are U+00A0, U+2007 and U+202F. Before the date, any kind of space after a colon
  begins a note.
- A name that looks like the rest of a time needs quotation marks before any note, so
  "2024-03-01,2:30,pm - Ben" is refused.
- A real date that runs into anything but a time or a separator, as in "2024-03-12;Tom", is refused
  with "expected a space, a comma or a tab after the date". If it runs into a digit that begins no
  time, there's no such date.
- Lines end with LF or CR LF. In a plain record, a carriage return inside a line is refused, even in
  a note or a comment.
- A heading or a byte-order mark is skipped on any line, so records can be sorted or joined. A line
  that looks like a heading but has a date is refused.
- A heading's first two cells are, in either order, one of date, when, time, timestamp and day, and
  one of name, who, person, author, sender and from.
- A heading doesn't choose columns. The name is the first cell, or the one after a leading date, so
  "Fri,2024-03-01,Ada" goes to Fri.
- An unclear line that's also a good line is read as one. "10:00-11:00" is a time with an offset. A
  note's colon needs a space after it, so "Ben:hi" is a name. So is "Fri Ben", and a name after a zone
  that isn't in src/time_words.stet. In a CSV note of several lines, a line such as
  "see you 2024-05-01" is an entry.
- Names that differ only in case or spacing are one person, shown by their commonest spelling.
  In deciding who is who, ’ counts as ', U+2010 and U+2011 count as -, and U+00AD, U+200B to U+200D,
  U+2060, U+FE0F and U+FEFF are ignored. Accents tell people apart. A repeated line is another push.
- Big letters cover A to Z and digits. They drop accents and symbols, and the caption has the name
  as written. A headliner whose name can't be drawn (another script, no letter or digit, or too
  long), or a tie of more than three, goes on a gold plaque, and then everything else is in ordinary
  type.
- A solo is one person's pushes at two or more moments, with nobody else's between or beside them,
  on a fire that stays warm. It's measured from its first push to its last.
- The narrowest rescue is the push that found the least warmth left. Relighting a cold furnace isn't
  a rescue. All who pushed at that moment share it. Of equal solos or rescues, the earliest is named.
- The heat band shows each column's peak, as the time that the fire could then have lasted unaided.
- If anyone has more than twelve pushes in one column, every stroke stands for up to several pushes,
  and the key says how many. There are twelve colors, and a larger crew repeats them.
- Every person has a lane, and is named on the bill unless `--top` sums them up. The picture has as
  many of them as fit, from the top of the whole bill.
- A lane's label is its name, cut to ten columns. Labels that would read the same are left blank, and
  each whole name is just above its lane, in its color, from the labels' first column, and wrapped at
  the chart's width. A curly apostrophe, a kind of hyphen or an ignored character doesn't tell labels
  apart, but case does. The picture's labels are only cut, so two of those can be the same.
- A plain record with no entries in it, such as an empty file, counts as no data.

### Chats
- A stamp is `DATE, TIME - ` or `[DATE, TIME] `, at the very start of its line, with just those
  spaces. The comma is optional. A line of any other shape is unstamped.
- DATE is like 2024-03-12, or is a day and a month of one or two digits and then a year of four, or
  of two for 20xx. Each joint is `/`, `.` or `-`, and the two needn't match.
- TIME is in UTC. Its hour has one or two digits, and its minutes and optional seconds have two, up
  to 59. An am or pm may follow, in any case, with or without either dot, directly or after one space,
  U+00A0 or U+202F. Then the hour is 1 to 12, and 12 am is midnight. Otherwise it's 0 to 23.
- U+200E, U+200F, U+202A to U+202E, U+2066 to U+2069 and U+FEFF are dropped before a line is read.
- A message is one push. Its sender runs from the stamp to the first colon that has a space after it
  or ends the line, and all of that is the name. A stamped line with no such colon is a notice.
- A sender that's empty, unsafe or not UTF-8 is refused, even if it's ignored. The rest of a message,
  a notice and a continuing line may hold any bytes, except a carriage return and then a stamp.
- Only blank lines may come before the first stamp. A chat has no comments or headings.
- `--dates` gives the order of day and month. Otherwise it's the one in which every stamp's date
  exists, notices included. If both work and they disagree on a message's date, the chat is refused.
  If neither does, the bad line is the one that rules out the last order left.
- The counts on standard error have blank lines among the other lines. The line break that ends a
  chat doesn't begin another line.
- The first bad line is reported first, then an unsettled order, then a chat with no messages (all
  exit code 1), and only then a name that matches nobody (exit code 2).
- `--chat` never invents a crew. With no file named, a terminal isn't waited for, so it's a chat
  with no messages.

### Ignoring and renaming
- `--ignore` and `--rename` match names as the bill does. `--ignore` and `--dates` need `--chat`.
- An ignored sender's messages are notices, so their dates can rule out an order but can't leave it
  unsettled. Ignoring comes first, so a rename of an ignored sender matches nobody.
- A rename is split at its first `=`. All of NEW is the name, with its spacing tidied, and it counts
  as one of that person's spellings. It can't be empty or unsafe, or have a line break.
- Renames don't chain. Two with the same person as OLD are refused, even if they agree.
- With no data, a rename matches nobody, so it's refused and no crew is invented.

### Naming only the first few
- `--top N` names the first N people, after ignoring and renaming, and anyone who ties with the Nth,
  even for last place. They keep their order, lettering and captions.
- One empty row follows, and then a line that's centered, wrapped and colored like a supporting
  caption: "and 34 others, with 3,186 pushes of air between them", or "and 1 other, with 1 push of
  air". If nobody is left to sum up, the poster is as it is without the option.
- ABLY SUPPORTED BY and its empty rows are left out when nobody is named under it.
- N is a whole number from 1 up, however large, and may have a plus sign, as `--width` may. Anything
  else gives exit code 2, before the input is read.
