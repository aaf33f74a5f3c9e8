# Who Kept the Fire

This program shows who kept a shared habit alive, such as letters between cousins, turns at an
allotment or a group chat. You give it a record of who did something and when. It pictures those
people as the bellows crew of an imagined furnace in ancient Aksum, where each entry is one push of
air, and it prints a red and gold circus poster. The biggest letters go to whoever the fire most
depended on.

In examples/cousins.txt, Tom wrote eighteen times. Ruth wrote only three times, but each of her
letters came in a long silence, so she tops the bill:

    ║ ║ ─────────────── ★ TOP OF THE BILL ★ ───────────────  ║ ║
    ║●║                                                      ║●║
    ║ ║             █████  ██  ██ ██████ ██  ██              ║ ║
    ║●║              ██ ██ ██  ██ █ ██ █ ██  ██              ║●║
    ║ ║              ██ ██ ██  ██   ██   ██  ██              ║ ║
    ║●║              ████  ██  ██   ██   ██████              ║●║
    ║ ║              ██ ██ ██  ██   ██   ██  ██              ║ ║
    ║●║              ██ ██ ██  ██   ██   ██  ██              ║●║
    ║ ║             ███ ██  ████   ████  ██  ██              ║ ║
    ║●║                                                      ║●║
    ║ ║   Without Ruth, the furnace would have stood cold    ║ ║
    ║●║        ▐ 71 DAYS 2 HOURS 32 MINUTES LONGER ▌         ║●║
    ║ ║                 with 3 pushes of air                 ║ ║

The poster goes on to the rest of the bill, a picture of the crew, and a chart of the heat with a
lane of strokes for each person. Its small print gives the longest solo, the narrowest rescue and
everyone's last appearance.

## Running it
From this folder, build the program as tmp/main, and print the poster above:

    stet build
    tmp/main examples/cousins.txt --width 60

It can also read a record from standard input, read a group chat, or invent a crew if it has no data:

    git log --format='%ai %an' | tr -d , | tmp/main
    tmp/main --chat examples/chat.txt --ignore "Old Friends" --rename "+44 7700 900123=Ruth"
    tmp/main

To type a record at the terminal, give `-` as the file's name.

| Option | What it does |
|-|-|
| `--half-life 7d` | It sets how fast the heat fades. Without it, the rate is fitted to the record. |
| `--width 120` | It sets the poster's width, from 60 to 500 columns. The default is 80. |
| `--top 5` | It names only the first five on the bill, with any ties, and sums up the rest. |
| `--color always` | It turns color on, and `never` turns it off. By default there's color on a terminal, unless `NO_COLOR` is set. |
| `--seed 3` | It chooses which crew to invent. An invented poster prints its seed. |
| `--chat` | It reads the input as a group chat that a phone exported. |
| `--dates dmy` | It says that a chat's dates have the day first, and `mdy` says that the month is first. |
| `--ignore NAME` | It counts that sender's messages in a chat as notices. You can repeat it. |
| `--rename "OLD=NEW"` | It reads OLD's entries as if NEW had been written. You can repeat it. |

If a line can't be read, the program names it, prints no poster and exits with code 1. A wrong
option, or a file that can't be read or written, gives exit code 2.

## Writing a record
Each line is one entry, with a date and a name in either order. A time may follow the date, and a
note may follow them both. Notes are ignored, and the lines can be in any order.

    2025-01-04 Tom
    Ruth, 2025-03-19
    2025-01-06 18:30 Aunt Mina
    2025-01-07 Tom: anything after a comma, a tab, or a colon and a space is a note
    2025-01-08 Mary-Jane - if the date comes first, so is anything after a dash between spaces

Blank lines, lines that begin with `#` and a heading such as `date,name` are skipped, so a
spreadsheet's CSV file works too.

Names are one person if they differ only in case, spacing, a curly apostrophe, the kind of hyphen
(`-`, U+2010 or U+2011), or a common invisible character such as a zero-width space. The poster shows
the commonest spelling.

### Less common lines

    2025-01-09T07:15:00+03:00,"Okafor, Ife"
    2025-01-10 “Ann - plot 4”
    2025-01-11 – Tom

**Times.** Write a time by the 24-hour clock, just after its date. It counts as UTC unless you add an
offset, such as `+03:00`. A time with am, pm or a zone's name other than UTC is refused. So is an
unquoted name with a time in it, whatever surrounds the time, as in `Ada (18:30)`.

**Quotation marks.** Put a name in quotation marks if it has a comma or a dash between spaces, or if
it looks like part of a time. Around a whole name, “curly” marks work as straight ones do, and have
to be closed. `“Big” Tom` is a name, marks included.

**Dashes.** A hyphen or a long dash that stands apart is dropped if it's between the date and the
name, or after both, and one by itself is no name. Between the date and the name, a dash may have
spaces or tabs around it, and a no-break space counts as a space. A line that begins with a list's
bullet, as `- Ben 2024-03-01` does, is refused.

**A name before its date.** Only spaces and separating punctuation may stand between them. So
`Ben: 2024-09-01` is good, and `Ben: back on 2024-09-01` is refused. An unquoted name there is also
refused if it has a word like `2024-3-5` or `05/03/2024`, which may be a mistyped date. Such a word is
three numbers joined by `-`, `/` or `.`, with one or two digits in the middle one.

## Reading a group chat
With `--chat`, each message is one push. A message's line begins with a stamp, in one of two ways:

    13/03/2024, 18:30 - Tom: hi
    [14/3/24, 6:30:05 PM] Tom: hi

The date may also be joined by `.` or `-`, or be like `2024-03-12`. The comma, the seconds and the am
or pm are optional, and times count as UTC. The sender is everything up to the first colon that has a
space after it or ends the line. A stamped line with no such colon is a notice, and earns nothing.
Any other line continues the one above, and only blank lines may come before the first stamp.

One order of day and month holds for the whole chat. It's the one that `--dates` gives, or else the
one in which every stamp's date exists. If both orders work and they disagree on a message, the
program asks you for `--dates`.

Along with the poster, standard error gets a line such as `messages: 7, notices: 2, other lines: 1`.
A bad line, an unsettled order or a chat with no messages gives exit code 1. No crew is ever invented
for a chat.

## Ignoring and renaming
`--rename` gives a phone number a name, or makes two names one person, in a chat or a plain record.
Its value is split at the first `=`. Renames don't chain, so two people can swap, and `--ignore`
applies before them. Both options match spellings as the bill does. A name that matches nobody, or
one person renamed twice, gives exit code 2.

## How the billing works
Every entry adds the same heat, which halves with each half-life. The furnace is cold while it has
less than a quarter of one entry's heat. So one entry keeps it warm for two half-lives, and sixty-four
at once keep it warm for only eight.

A person's figure is how much longer the furnace would have stood cold, between the record's first
entry and its last, with their entries gone and nothing else changed. It's given to the nearest
minute, and equal figures share a place on the bill.

Unless you give a half-life, the program picks the shortest round one at which the whole crew keeps
the furnace warm four fifths of the time. It does so as if the record's longest silence were only as
long as its second longest, so one mistyped year or one long pause doesn't set the rate. Everything
else uses the true dates. A second very long silence still slows the fade, and then you can give
`--half-life` yourself.

With `--top N`, the bill names the first N people, counted after ignoring and renaming, and ends with
one line for the rest, if there are any:

    and 34 others, with 3,186 pushes of air between them

N is a whole number from 1 up. A tie is never split, so anyone with the same figure as the Nth person
is named too. Only the bill is shortened. Everyone still has their last appearance and their lane, and
the lanes are still in the whole bill's order.

## Limits
A million entries by twenty people take about a second and a half, and by thirty thousand people
about three seconds. A chat of a million messages takes about three seconds too. Those times don't
always hold: a very large, evenly spaced record with one repeated line can take minutes.

In a plain record, some lines may not be read as you meant them, and there's no warning:
- A time in a third column is a note, so `2024-03-01,Tom,18:30` counts as midnight.
- `#1 Dad` begins a comment, so `#1 Dad,2024-03-05` is skipped. Put that name in quotation marks.
- A dash that touches a name is part of it, so `2024-03-01 -Tom` doesn't go to Tom.
- A dash after the date doesn't stand for a missing name, so `2024-03-01 - weeded` goes to weeded.
- A note's colon needs a space after it, so `Ben:hi` is a name.
- Any other words before a date, such as `1.` or `5 March Ben - back on`, are a name.
- A heading doesn't choose columns, so `Fri,2024-03-01,Ada` goes to Fri.
- A weekday or a little-known zone between the date and the name becomes part of the name. So does an
  am or pm after a dash and a space, as in `2024-03-01 2:30 - pm Ada`.
- `10:00-11:00` is a time with an offset, and not a range.
- Only straight or “curly” double marks quote a name, so `‘Okafor, Ife’` is cut at its comma.
- If a CSV note has several lines, each is read by itself, and one with a date may be an entry.

A chat has limits of its own:
- A notice under a member's name, such as `Di: Di left`, is a push for that member.
- Any other notice with a colon passes for a message too. Some phones put their notices under the
  group's name, and `Tom changed the subject to "Plot: 4"` goes to `Tom changed the subject to "Plot`.
  You can leave these out with `--ignore`.
- A line that was typed or pasted into a message is a message itself if it looks like a stamp, so
  `20/12/2024 10:00 - Lunch: pizza` adds somebody called Lunch. Its date counts in settling the order,
  and an impossible one stops the poster.
- A stamp that begins with a two-digit year is misread, so `24/03/12` is taken for 24 March 2012.
- A stamp of any other shape is taken for a continuing line, so look at the counts.
- Lines have to end with LF or CR LF. A bare carriage return with a stamp after it is refused.

## What's proved, and what's only tested
`stet prove` checks the proofs, which hold for every run that doesn't crash. `stet test --scripts`
runs the tests, which try examples and generated records.

Three jobs are only tested, and every proof below stops short of them:
- **Reading a line** is only tested. That includes finding its date, time and name, and telling
  whether it's a good line. A line that's misread can give a push to the wrong person or moment.
- **Reading the options** and passing them on is only tested.
- **Printing** is only tested, so no proof says that the poster's words, numbers and letters, or a
  chat's counts, show what was worked out.

### Proved about a record
- A line of a plain record is skipped only if it's blank, a comment, or a heading with no date. Every
  other line becomes one push, or else the first line that can't be read is named. Recognizing a
  heading is only tested.
- Each push has the moment and the date that were read, and goes to the person whose name was read,
  after renaming. Each person is listed once, by their commonest spelling. Deciding which spellings
  are one person, and what a rename makes of a name, is only tested.
- A plain record's lines give the same people and pushes in any order, or are refused in every order.
- No name from a record, a chat or a rename has a control character, or a mark that turns text
  around. It's only tested that no name breaks the frame.
- A crew is invented only if the input has no entries, or is a terminal and no file was named, and
  never with `--chat`. A poster is marked as invented just when its crew is. It's only tested that the
  right file is read, that the mark is printed, and that the furnace is called imagined.

### Proved about a chat
- Each line of an accepted chat is counted once, as a message, a notice or another line, and each
  message is one push. If a line is named as bad, it's the first bad one. Splitting the chat into
  lines, and deciding who is ignored, is only tested.
- The order of day and month is never guessed. Unless `--dates` gives it, a chat is accepted only if
  all its dates exist in just one order, or both orders give the same pushes. A pasted stamp counts as
  one of its dates. It's only tested that a good chat isn't refused.
- An accepted chat gives the same people and pushes as a plain record with the same moments, dates
  and spellings, after ignoring and renaming. It's only tested that nothing after a sender's colon, or
  on a continuing line, matters.

### Proved about the billing
- The whole bill has everyone once, with the figure that was worked out for them and their true count
  of pushes. It's only tested that the figures are right.
- Nobody with a smaller figure is placed higher or given a bigger size of letter. A tie shares its
  place and its size, and only the highest figure gets the bill's biggest size.
- `--top N` picks the first N people and any who tie with the Nth, and leaves their order, figures and
  sizes of letter unchanged. Everyone else has a smaller figure, and is one of the others. The two
  groups add up to the whole crew, and their pushes add up to all the pushes. It's only tested that
  nothing outside the bill changes.
- A fitted half-life is the shortest round one that keeps the furnace warm enough, unless all the
  entries share one moment. The fit cuts the longest silence to the second longest, and changes no
  other. The figures are worked out from the true dates. It's only tested that "warm enough" is four
  fifths of the time, that the right half-lives count as round, and that a still longer silence gives
  the same half-life.
- The longest solo is one person's alone, on a fire that stays warm, and no other is longer. The
  narrowest rescue found the least warmth of any push that found some, and it names all who pushed
  then. Of equal solos or rescues, the earliest is chosen. Working out the warmth that each push found
  is only tested, and the rescue's proof supposes that it's always a number.

### Checked on every run
No figure on the poster is below nothing, and no row is wider than the frame. The program would stop
rather than print either.

### Only tested
- Lines in each form above, with several spellings, offsets and notes, are read as they were meant.
  Some thirty other ways of writing a time are read rightly or refused. A note after a dash changes
  nothing, whatever it says.
- A date in a note after a comma, a tab or a colon and a space never becomes the entry's date. A dash
  with spaces or tabs around it, between the date and the name, never gives the push to anyone else.
  Times in names and bullets are refused, and curly marks keep a name whole.
- Chats from three kinds of phone, in either order, with a sender ignored and another renamed, give
  their plain record and the right counts, or are refused for the right reason.
- The figures use floating point, and agree with separate plain models to a millisecond. The fitted
  half-life, the solo, the rescue and the heat band's peaks are compared with a model too.
- The printed poster is read back, for crews of up to 22 and one of 120. Its bill has everyone once,
  in the model's order, beside their own figure, and the headliner's letters are the biggest. In the
  smaller crews, everyone also has one lane, one last appearance, and one color for their robe, name
  and strokes. Lanes whose labels would read the same have whole names above them instead.
- A poster with `--top` is the one without it, character for character and color for color, except
  that the bill's last rows give way to the others' line. The frame's lights still alternate.

## Finding your way in the code
Start at src/main.stet, which is the command itself. src/plain/ reads one line of a plain record,
beginning in reader.stet, and has a module for each job with that job's tests beside it.
src/chat.stet reads a chat, and both kinds of input become the record in src/record.stet.
src/show.stet works out what the poster will say, and src/poster.stet lays it out. NOTES.md has the
rules that must always hold, and the finer rules that this page leaves out.
