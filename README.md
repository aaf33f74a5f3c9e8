# Who Kept the Fire

Give it a record of who did something and when. It pictures them as the bellows crew of an imagined
furnace in ancient Aksum, and prints a red and gold circus poster. The biggest letters go to
whoever the fire most depended on, who may have written only three times.

    stet build                              # writes tmp/main
    tmp/main examples/cousins.txt
    tmp/main                                # with no data, it invents a crew
    git log --format='%ai %an' | tr -d , | tmp/main
    tmp/main --chat chat.txt --ignore "Old Friends" --rename "+44 7700 900123=Ruth"

| Option | |
|-|-|
| `--half-life 7d` | How fast the heat fades. Without it, the rate is fitted to the record. |
| `--width 120` | The poster's width, from 60 to 500 columns. It's 80 by default. |
| `--top 5` | Names only the first five on the bill, with any ties, and sums up the rest. |
| `--color always` | Or `never`. By default there's color on a terminal, unless `NO_COLOR` is set. |
| `--seed 3` | Which crew to invent. An invented poster prints its seed. |
| `--chat` | Reads a group chat, as a phone exports it. |
| `--dates dmy` | Or `mdy`. Whether a chat's dates have the day or the month first. |
| `--ignore NAME` | Counts that sender's messages in a chat as notices. It can be repeated. |
| `--rename "OLD=NEW"` | Reads OLD's entries as if NEW had been written. It can be repeated. |

## The record
Each line is one entry, with a date and a name in either order. The lines can be in any order.

    2025-01-04 Tom
    2025-01-06 18:30 Aunt Mina: anything after a comma, a tab, or a colon and a space is a note
    2025-01-07 Mary-Jane - if the date comes first, so is anything after a dash between spaces
    2025-01-09T07:15:00+03:00,"Okafor, Ife"
    Ruth, 2025-03-19

Write a time by the 24-hour clock, just after its date, with an offset and not a zone's name. Put a
name in quotation marks if it has a comma or a dash between spaces, or looks like part of a time.
An unquoted name with a time in it is refused, whatever surrounds the time, as in `Ada (18:30)`.
Around a whole name, “curly” marks work as straight ones do, and have to be closed. `“Big” Tom` is a
name, marks included.

A hyphen or a long dash between the date and the name, or after both, is dropped, and one by itself
is no name. Between the date and the name, a no-break space counts as a space, and a dash may have
spaces or tabs around it. A line that begins with a list's bullet, as `- Ben 2024-03-01` does, is
refused.

When the name comes first, only separators may stand between it and the date. So `Ben: 2024-09-01` is
good, and `Ben: back on 2024-09-01` is refused. So is an unquoted name before the date with a word
like `2024-3-5` or `05/03/2024`: three numbers joined by `-`, `/` or `.`, with one or two digits in
the middle one.

Names are one person if they differ only in case, spacing, a curly apostrophe, the kind of hyphen
(`-`, U+2010 or U+2011), or a common invisible character such as a zero-width space. The poster shows
the commonest spelling.

Blank lines, lines that begin with `#` and a heading such as `date,name` are skipped. Any other line
that can't be read is named, and there's no poster (exit code 1). A wrong option, or a file that
can't be read or written, gives exit code 2. To type the lines at a terminal, name the file `-`.

Some lines may not be read as you meant them:
- Any other words before a date, such as `1.` or `5 March Ben - back on`, are a name.
- Only straight or “curly” double marks quote a name, so `‘Okafor, Ife’` is cut at its comma.
- A dash that touches a name is part of it, as in `2024-03-01 -Ada`. A dash after the date doesn't
  stand for a missing name, so `2024-03-01 - weeded` goes to weeded.
- An am or pm after a dash and a space is part of the name, as in `2024-03-01 2:30 - pm Ada`.
- `10:00-11:00` is a time with an offset, and not a range.
- A note's colon needs a space after it, so `Ben:hi` is a name. A weekday or a little-known zone
  between the date and the name becomes part of the name.
- A heading doesn't choose columns, so `Fri,2024-03-01,Ada` goes to Fri.
- Each line of a CSV note that has several is read by itself, and one with a date may be an entry.

## A group chat
With `--chat`, each message is one push. A stamped line begins in one of two ways:

    12/03/2024, 18:30 - Tom: hi
    [3/12/24, 6:30:05 PM] Tom: hi

The date may also be joined by `.` or `-`, or be like `2024-03-12`. The comma, the seconds and the am
or pm are optional, and times count as UTC. The sender is everything up to the first colon that has a
space after it or ends the line. A stamped line with no such colon is a notice, and earns nothing.
Any other line continues the one above, and only blank lines may come before the first stamp.

One order of day and month holds for the whole chat: the one from `--dates`, or else the one in which
every stamp's date exists. If both work and they disagree on a message, you're asked for `--dates`.

With the poster, standard error gets a line such as `messages: 8, notices: 2, other lines: 3`. A bad
line, an unsettled order or a chat with no messages gives exit code 1, and no crew is ever invented.

Some lines may not be read as they were meant:
- A stamped line that was pasted into a message, on a line of its own, passes for another message.
  Its date counts in settling the order, and an impossible one stops the poster.
- A notice with a colon passes for a message too. `Tom changed the subject to "Plot: 4"` goes to
  `Tom changed the subject to "Plot`, and some phones put their notices under the group's name.
  `--ignore` is the way out.
- A stamp of any other shape is taken for a continuing line, so look at the counts.
- Lines end with LF or CR LF. A bare carriage return with a stamp after it is refused.

## Ignoring and renaming
`--rename` gives a phone number a name, or makes two names one person, in a chat or a plain record.
It's split at its first `=`. Renames don't chain, so two people can swap, and `--ignore` applies
before them. Both match spellings as the bill does. A name that matches nobody, or one person renamed
twice, gives exit code 2.

## The billing
Every entry adds the same heat, which halves with each half-life. The furnace is cold while it has
less than a quarter of one entry's heat. So one entry keeps it warm for two half-lives, and sixty-four
at once only for eight.

The half-life is fitted as if the record's longest silence were only as long as its second longest,
so one mistyped year or one long pause doesn't set it. Everything else uses the true dates. A second
very long silence still slows the fade, and `--half-life` is the way out.

A person's figure is how much longer the furnace would have stood cold, between the record's first
entry and its last, with their entries gone and nothing else changed. It's given to the nearest
minute, and equal figures share a place on the bill.

With `--top N`, the bill names the first N people, counted after ignoring and renaming, and ends with
one line for the rest, if there are any:

    and 34 others, with 3,186 pushes of air between them

N is a whole number from 1 up. A tie is never split, so anyone with the same figure as the Nth person
is named too. Only the bill is shortened. Everyone still has their last appearance and their lane, and
the lanes are still in the whole bill's order.

## What's proved, and what's tested
**Proved,** for every run that doesn't crash. Three jobs are only tested, so every row below stops
short of them:
- **Reading a line:** finding its date, time and name, and telling whether it's a good line. A line
  that's misread can give a push to the wrong person or moment, with no warning.
- **The options:** reading `--half-life`, `--top`, `--dates`, `--ignore` and `--rename`, and passing
  them on.
- **Printing:** that the poster's words, numbers and letters, and a chat's counts, show what was
  worked out.

| What's proved | What else is only tested |
|-|-|
| In a plain record, a line is skipped only if it's blank, a comment, or a heading with no date. Every other line becomes one push, or else the first line that can't be read is named. | Recognizing a heading. |
| Each push has the moment and date that were read, and goes to the person whose name was read, after renaming. Each person is listed once, by their commonest spelling. | Which spellings are one person, and what a rename makes of a name. |
| A plain record's lines in any order give the same people and pushes, or are refused in every order. | |
| Each line of a chat that's accepted is counted once, as a message, a notice or another line, and there's one push for each message. A line that's named is the first bad one. | Splitting a chat into lines, and who is ignored. |
| A chat's order of day and month is never guessed. Unless `--dates` gives it, a chat is accepted only if all its dates exist in just one order, or both orders give the same pushes. A pasted stamp counts as one of its dates. | That a good chat isn't refused. |
| A chat that's accepted gives the same people and pushes as a plain record with the same moments, dates and spellings, after ignoring and renaming. | That nothing after a sender's colon or on a continuing line matters. |
| The whole bill has everyone in the record once, with the figure that was worked out for them and their true count of pushes. Nobody with a smaller figure is placed higher or given a bigger size of letter, a tie shares its place and size, and only the highest figure gets the bill's biggest size. | That the figures are right. |
| `--top N` picks the first N people on the whole bill and any who tie with the Nth, with their order, figures and sizes of letter unchanged. Everyone else has a smaller figure, and is one of the others. Those picked and the others add up to the whole crew, and their pushes to all the pushes. | That nothing outside the bill changes. |
| A fitted half-life is the shortest round one that keeps the furnace warm enough, unless all the entries share one moment. The fit cuts the longest silence to the second longest, and changes no other. The figures are worked out from the true dates. | That "warm enough" is four fifths of the time, which half-lives are round, and that a still longer silence gives the same half-life. |
| The longest solo is one person's alone, on a fire that stays warm, and no other is longer. The narrowest rescue found the least warmth of any push that found some, and names all who pushed then. Of equals, each is the earliest. | How much warmth each push found. The rescue's proof supposes that this is always a number. |
| No name that's read, from a record, a chat or a rename, has a control character, or a mark that turns text around. | That no name breaks the frame. |
| A crew is invented only if the input has no entries, or is a terminal and no file was named. It's never invented with `--chat`. A poster is marked as invented just when its crew is. | That the right file is read, that the mark is printed, and that the furnace is called imagined. |

**Checked on every run:** no figure on the poster is below nothing, and no row is wider than the
frame. The program would stop rather than print either.

**Only tested,** mostly on generated records:
- Lines in each form above, with several spellings, offsets and notes, are read as they were meant.
  Some thirty other ways of writing a time are read rightly or refused. A note after a dash changes
  nothing, whatever it says.
- A date in a note after a comma, a tab or a colon and a space never becomes the entry's date. A dash
  with spaces or tabs around it, between the date and the name, never gives the push to anyone else.
  Times in names and bullets are refused, and curly marks keep a name whole.
- Chats from three kinds of phone, in either order, with a sender ignored and another renamed, give
  their plain record and the right counts, or are refused for the right reason.
- The figures use floating point, and agree with separate plain models to a millisecond. The fitted
  half-life, the feats and the heat band's peaks are compared with a model too.
- The printed poster is read back, for crews of up to 22 and one of 120. Its bill has everyone once,
  in the model's order, beside their own figure, and the headliner's letters are the biggest. For the
  smaller crews, everyone also has one lane, one last appearance, and one color for their robe, name
  and strokes. Lanes whose labels would read the same have whole names above them instead.
- A poster with `--top` is the one without it, character for character and color for color, except
  that the bill's last rows give way to the others' line. The lights still alternate.

A million entries by twenty people take about a second and a half, and by thirty thousand people
about three seconds. A chat of a million messages takes about three seconds too.
