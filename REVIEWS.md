# Reviews

## 7 January 2027, after `--top` (b6d6113)
I found three bugs, all in reading a plain record. In each, a dash becomes a person, and the poster
is printed with exit code 0 and no warning. I found none in the figures, in chats or in `--top`.

### Bugs, worst first
Each input is for `printf '…' | tmp/main`. `\xc2\xa0` is a no-break space.

1. **A dash between the date and the name is taken for the name if a tab follows it.**
   - Input: `2024-03-01 -\tAda\n2024-03-05 -\tBen\n2024-03-09 -\tCy\n`
   - Right: a crew of Ada, Ben and Cy. README.md and NOTES.md say that a dash between the date and
     the name is dropped, and it is dropped in `Tom\t-\t2024-03-01`.
   - Seen: "a crew of 1", and "Without -, the furnace would have stood cold". All three are lost.
   - Likewise, `2024-03-01 Tom\n2024-03-05\t- Tom\n2024-03-09 –\xc2\xa0Tom\n` should be one person,
     and is a crew of three: `Tom`, `- Tom` and `– Tom`.
2. **A list's bullet isn't refused if it has a no-break space beside it,** as a list that was pasted
   from a web page or an email may have.
   - Input: `–\xc2\xa0 2024-03-01: Ada\n–\xc2\xa0 2024-03-05: Ben\n–\xc2\xa0 2024-03-09: Cy\n`
   - Right: exit code 1, with line 1 named. NOTES.md refuses a line with only a bullet before its
     date, and these look just like the line that the ticket asked to have refused.
   - Seen: "a crew of 1", and "Without –, the furnace would have stood cold". It's the same with
     `-`, `—` and `•`, and with an indented bullet, as in `\xc2\xa0\xc2\xa0- 2024-03-01: Ben`.
3. **A line whose name was left out after the dash gives a push to somebody called `-`.**
   - Input: `2024-03-01 - Ada\n2024-03-05 - \n2024-03-09 - Cy\n2024-03-10 - Ada\n`
   - Right: exit code 1, and "line 2: there's a date but no name", as for `2024-03-05` or
     `2024-03-05:`. By rule 4, a line that can't be read stops the poster.
   - Seen: "a crew of 3", and Ada shares the top of the bill: "Without any one of - and Ada". It's
     the same with `–` and `—`, and after a time.

### For the owner to decide
These follow the rules as they're written, or fall between them, but could hurt a user. I tried each.

- **`--top` can name everyone, without a word about why.** This is the open question in NOTES.md.
  Ada, Ben, Cy, Di and Ed write on 1 to 5 March. With `--half-life 7d --top 2`, all five are named,
  and four of them at "0 minutes", which is the ending that the ticket wanted to avoid. On 20
  generated chats of 39 people, `--top 5` always named five at the fitted half-life. It named all 39
  in 7 of them with `--half-life 1d`, and in all 20 with `7d`. Should a tie be split, or be summed up
  with the others?
- **The lanes still show who mattered least.** With `--top` they keep the whole bill's order, as the
  ticket asks, so the ranking can be read off the chart.
- **Anything else before the date is a name.** `1. 2024-03-01: Ada` goes to `1.`, so a numbered list
  gives a crew of numbers. It's the same with `◦`, `·`, `>`, `- [x]` and `Fri`. `- Ben 2024-03-01`
  goes to `- Ben`. Should a name with no letter need quotation marks?
- **A time in a third column is dropped as a note.** `2024-03-01,Tom,18:30` counts as midnight.
- **Some people are split or lost.** `2024-03-01 Fri Ben`, `2024-03-01 18:30 SGT Ben` and
  `2024-03-01 Ben:hi` are three new people. In Turkish, `IŞIK` and `Işık` are two, though they differ
  only in case. `#1 Dad, 2024-03-03` is skipped as a comment. A CSV note whose second line is
  `see you 2024-05-01, ok"` adds a person called `see you`.
- **One pasted line can change every date in a chat.** Messages of `12/03/2024` and `12/04/2024`
  alone would need `--dates`. With a pasted `12/25/2023, 10:00 - Bo: pasted`, they're taken for 3 and
  4 December, and Bo joins the crew. A notice with a colon adds a person too.
- **A chat whose dates begin with a two-digit year is misread.** `24/03/12`, `24/03/13` and
  `24/04/01` give a poster from 2001 to 2013. Should stamps that jump back by years get a warning?

### What I tried
- 3,000 generated records against a separate model, at five widths: the fitted half-life, every
  figure and count, what `--top` keeps and sums up, and the same record as a chat. All agreed, and
  all 22 of the given cases pass.
- 6,000 crews with odd names (many scripts, emoji, piled accents, very long). None panicked.
- About 130 handwritten lines and chats, 19 ways of writing N, years 0 to 9999, and odd half-lives.
- A record given twice, cut short, through a link or a pipe, or in UTF-16. The poster piped back in,
  a folder as the file, a full disk, and terminals with and without color.
- A million entries, a million messages with 38 renames, 300,000 people, a tie of 100,000, and a
  name of a megabyte. The slowest took about three seconds.
