# Notes

## Open questions about the spec
- **Should a form feed or a vertical tab after a time always count as a space?** Today it does only if
  the rest of the line has something other than ASCII, which breaks rule 9 in one rare case:
  `2024-03-01 2:30 <form feed>EST Ada - e` goes to EST Ada, and with `é` for its note it's refused.
  Mending that would change one of the two answers.

## Rules that must always hold
1. My figure is how much longer the furnace would have stood cold with my entries gone and nothing
   else changed, over the true dates, at the half-life that the poster prints. It's never below
   nothing.
2. Nobody with a smaller figure is billed above me or in bigger letters, and a tie shares its billing.
3. The biggest letters on the poster go to whoever the fire most depended on, and to nobody else.
4. No entry and no person is dropped. A line that can't be read stops the poster, and is named.
5. The order of my lines doesn't change the poster.
6. An invented crew is never passed off as real, and the furnace is always called imagined.
7. No name can break the poster's frame or send commands to my terminal.
8. Making a record's longest silence longer still never changes its fitted half-life, provided it has
   at least two silences.
9. What I write in a one-line note after a dash never changes the poster.
10. A chat's poster is exactly that of a plain record of the same moments and people, after ignoring
    and renaming.
11. Every line of my chat is counted once, and the order of day and month is never guessed.
12. What I say after my name's colon, or on continuing lines, never changes the poster. The one
    exception is a bare carriage return with a stamp after it, which is refused.
13. `--top` never changes anyone's figure, or anything that the poster says outside the bill.
14. Those named on the bill and the others add up to the whole crew, and their pushes add up to all
    the pushes.
15. A date in a note after a comma, tab or colon never becomes my entry's date.
16. A dash that stands apart from my name, between it and my date, never changes who gets the push.

## Other rules
These are the rules that neither SPEC.md nor README.md gives.

### A plain record
- **Lines.** A line ends with LF or CR LF, and a carriage return inside one is refused, even in a note
  or a comment. A heading or a byte-order mark is skipped on any line, so records can be sorted or
  joined. A repeated line is another push. A record with no entries counts as no data.
- **Headings.** A heading's first two cells are, in either order, one of date, when, time, timestamp
  and day, and one of name, who, person, author, sender and from. Such a line with a date is refused.
- **Dates.** A date with no time is midnight. A real date that runs into anything but a time or a
  separator, as in `2024-03-12;Tom`, is refused with "expected a space, a comma or a tab after the
  date". If it runs into a digit that begins no time, there's no such date. A word looks like a
  mistyped date only if all of it is the three numbers, whose two joints needn't match, so `v1.2.3`
  and `(05/03/2024)` can be part of a name.
- **Offsets and zones.** An offset is from -12:00 to +14:00, and is refused if it's set apart from
  its time. The zones that are refused are those in src/plain/time_words.stet.
- **Names that look like times.** An unquoted name is refused if it has a date in it, or a time like
  14:30, 14.30, 14h30, 2pm or 2 p. m., as `Ada ($5.00)` does. A number that directly follows a letter
  is no time, as in `U2 PM`, and nor is part of a longer one, as in `10.0.0.10`. Just after a time, a
  name that looks like the rest of it, such as `EST` or `A. M. Lee`, is refused too, as in
  `2024-03-01,2:30,pm - Ben`. The exceptions are such a word alone in the last cell, as in
  `2024-03-01,9:30,PM`, and initials such as PM after an offset.
- **Quoted names.** Inside the marks, a doubled closing mark stands for one, and a pair of curly marks
  is kept. If more of a name follows its opening curly words, it's an unquoted name, and is refused if
  a note would begin among those words, as in `“Okafor, Ife” Jr`.
- **Notes.** Only a note may follow a quoted name, or a date that comes after its name, so
  `Fri 2024-03-01 Ada` is refused. Between a name and a later date, anything but spaces, tabs, commas,
  colons, dashes and straight quotation marks is a note, and the line is refused. A dash begins a
  note, which may be empty, only if the date comes first, it has an ordinary space on each side, and
  it's not in a quoted name or among words in straight marks, as in `Tom "Big - 6" nails`.
- **Dashes.** A dash is a hyphen, an en dash or an em dash. One between the date and the name may have
  any number of tabs and spaces of any kind around it. Between an unquoted name and a later date,
  several are all dropped. After a date, a second one means that there's no name, as in
  `2024-03-12 - - weeded`.
- **Bullets.** A bullet is a dash, `*`, `+` or `•`, however it's indented, and then a tab or any kind
  of space.
- **Spaces.** The no-break spaces are U+00A0, U+2007 and U+202F. Before the date, any kind of space
  after a colon begins a note.

### A chat
- **Stamps.** A stamp is `DATE, TIME - ` or `[DATE, TIME] `, at the very start of its line, with just
  those spaces. A day and a month have one or two digits, and the year after them has four, or two for
  20xx. A date's two joints needn't match.
- **Times.** An hour has one or two digits, and minutes and seconds have two, up to 59. An am or pm
  may be in any case, with or without either dot, and follows directly or after one space, U+00A0 or
  U+202F. Then the hour is 1 to 12, and 12 am is midnight. Otherwise it's 0 to 23.
- **Marks.** U+200E, U+200F, U+202A to U+202E, U+2066 to U+2069 and U+FEFF are dropped before a line
  is read.
- **Senders.** A sender that's empty, unsafe or not UTF-8 is refused, even if it's ignored. The rest
  of a message, a notice and a continuing line may hold any bytes, apart from rule 12's exception.
- **The order of day and month.** A notice's date, or an ignored message's, can rule out an order but
  can't leave it unsettled. If neither order works, the bad line is the one that rules out the last.
- **Counts.** A chat has no comments or headings, and blank lines count among the other lines. The
  line break that ends a chat doesn't begin another line.
- **Refusals.** The first bad line is reported first, then an unsettled order, then a chat with no
  messages, and only then a name that matches nobody. With no file named, a terminal isn't waited for,
  so it's a chat with no messages.

### People and options
- **Who is who.** Accents tell people apart. The invisible characters that don't are U+00AD, U+200B
  to U+200D, U+2060, U+FE0F and U+FEFF, and the curly apostrophe is `’`.
- **Renames.** All of NEW is the name, with its spacing tidied, and it counts as one of that person's
  spellings. It can't be empty or unsafe, or have a line break. Two renames of one person are refused
  even if they agree. A rename matches nobody if its sender is ignored, or if there's no data, and
  then no crew is invented.
- **Options.** `--ignore` and `--dates` need `--chat`. `--top` takes a number however large, which may
  have a plus sign, as `--width` may. Anything else gives exit code 2, before the input is read.

### The figures
- **Leaving a person out** changes neither the half-life nor the time over which cold is counted. So
  the record's very last entry earns no credit.
- **The round half-lives** are 1, 2, 3, 5, 10, 15, 20, 30 and 45 minutes; 1, 2, 3, 4, 6, 8, 12 and 18
  hours; 1 to 7, 10, 14, 21, 30, 45, 60, 90, 120, 180, 270 and 365 days; and then each is twice the
  last. A record of one moment gets a day.
- **A silence** is the time between two neighboring moments that have entries. To shorten the longest
  for the fit, all later entries are moved earlier. If the two longest are equal, or there are fewer
  than two, nothing is shortened.
- **A solo** is one person's pushes at two or more moments, with nobody else's between or beside them.
  It's measured from its first push to its last.
- **A rescue** has to find the furnace still warm, so relighting a cold one doesn't count.

### The poster
- **Dates** are printed as they were written, but the chart's axis is in UTC.
- **Big letters** cover A to Z and digits. They drop accents and symbols, and the caption has the name
  as written. A headliner whose name can't be drawn (another script, no letter or digit, or too long),
  or a tie of more than three, goes on a gold plaque, and then everything else is in ordinary type.
- **The others' line** under `--top` follows one empty row, and is centered, wrapped and colored like
  a supporting caption. For one person it's like "and 1 other, with 1 push of air". ABLY SUPPORTED BY
  and its empty rows are left out when nobody is named under it.
- **The picture** has as many of the crew as fit, from the top of the whole bill. There are twelve
  colors, and a larger crew repeats them.
- **The heat band** shows each column's peak, as the time that the fire could then have lasted unaided.
- **Strokes.** If anyone has more than twelve pushes in one column, every stroke stands for up to
  several pushes, and the key says how many.
- **Labels.** A lane's label is its name, cut to ten columns. Labels that would read the same are left
  blank, and each whole name is just above its lane, in its color, from the labels' first column, and
  wrapped at the chart's width. A curly apostrophe, a kind of hyphen or an ignored character doesn't
  tell labels apart, but case does. The picture's labels are only cut, so two of those can be the same.
