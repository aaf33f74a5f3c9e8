# Reviews

## 7 January 2027, after `--top` (b6d6113)
I found three bugs, all in reading a plain record. In each, a dash becomes a person, and the poster
is printed with exit code 0 and no warning. I found none in the figures, in chats or in `--top`.

### Bugs, worst first
Each input is for `printf '…' | tmp/main`. `\xc2\xa0` is a no-break space.

1. **A dash between the date and the name is taken for the name if a tab follows it.**
   - Input: `2024-03-01 -\tAda\n2024-03-05 -\tBen\n2024-03-09 -\tCy\n`
   - Right: a crew of Ada, Ben and Cy. README.md and NOTES.md say that a dash between the date and
     the name is dropped, and it is dropped in `Tom\t-\t2024-03-01`.
   - Seen: "a crew of 1", and "Without -, the furnace would have stood cold". All three are lost.
   - Likewise, `2024-03-01 Tom\n2024-03-05\t- Tom\n2024-03-09 –\xc2\xa0Tom\n` should be one person,
     and is a crew of three: `Tom`, `- Tom` and `– Tom`.
2. **A list's bullet isn't refused if it has a no-break space beside it,** as a list that was pasted
   from a web page or an email may have.
   - Input: `–\xc2\xa0 2024-03-01: Ada\n–\xc2\xa0 2024-03-05: Ben\n–\xc2\xa0 2024-03-09: Cy\n`
   - Right: exit code 1, with line 1 named. NOTES.md refuses a line with only a bullet before its
     date, and these look just like the line that the ticket asked to have refused.
   - Seen: "a crew of 1", and "Without –, the furnace would have stood cold". It's the same with
     `-`, `—` and `•`, and with an indented bullet, as in `\xc2\xa0\xc2\xa0- 2024-03-01: Ben`.
3. **A line whose name was left out after the dash gives a push to somebody called `-`.**
   - Input: `2024-03-01 - Ada\n2024-03-05 - \n2024-03-09 - Cy\n2024-03-10 - Ada\n`
   - Right: exit code 1, and "line 2: there's a date but no name", as for `2024-03-05` or
     `2024-03-05:`. By rule 4, a line that can't be read stops the poster.
   - Seen: "a crew of 3", and Ada shares the top of the bill: "Without any one of - and Ada". It's
     the same with `–` and `—`, and after a time.

### For the owner to decide
These follow the rules as they're written, or fall between them, but could hurt a user. I tried each.

- **`--top` can name everyone, without a word about why.** This is the open question in NOTES.md.
  Ada, Ben, Cy, Di and Ed write on 1 to 5 March. With `--half-life 7d --top 2`, all five are named,
  and four of them at "0 minutes", which is the ending that the ticket wanted to avoid. On 20
  generated chats of 39 people, `--top 5` always named five at the fitted half-life. It named all 39
  in 7 of them with `--half-life 1d`, and in all 20 with `7d`. Should a tie be split, or be summed up
  with the others?
- **The lanes still show who mattered least.** With `--top` they keep the whole bill's order, as the
  ticket asks, so the ranking can be read off the chart.
- **Anything else before the date is a name.** `1. 2024-03-01: Ada` goes to `1.`, so a numbered list
  gives a crew of numbers. It's the same with `◦`, `·`, `>`, `- [x]` and `Fri`. `- Ben 2024-03-01`
  goes to `- Ben`. Should a name with no letter need quotation marks?
- **A time in a third column is dropped as a note.** `2024-03-01,Tom,18:30` counts as midnight.
- **Some people are split or lost.** `2024-03-01 Fri Ben`, `2024-03-01 18:30 SGT Ben` and
  `2024-03-01 Ben:hi` are three new people. In Turkish, `IŞIK` and `Işık` are two, though they differ
  only in case. `#1 Dad, 2024-03-03` is skipped as a comment. A CSV note whose second line is
  `see you 2024-05-01, ok"` adds a person called `see you`.
- **One pasted line can change every date in a chat.** Messages of `12/03/2024` and `12/04/2024`
  alone would need `--dates`. With a pasted `12/25/2023, 10:00 - Bo: pasted`, they're taken for 3 and
  4 December, and Bo joins the crew. A notice with a colon adds a person too.
- **A chat whose dates begin with a two-digit year is misread.** `24/03/12`, `24/03/13` and
  `24/04/01` give a poster from 2001 to 2013. Should stamps that jump back by years get a warning?

### What I tried
- 3,000 generated records against a separate model, at five widths: the fitted half-life, every
  figure and count, what `--top` keeps and sums up, and the same record as a chat. All agreed, and
  all 22 of the given cases pass.
- 6,000 crews with odd names (many scripts, emoji, piled accents, very long). None panicked.
- About 130 handwritten lines and chats, 19 ways of writing N, years 0 to 9999, and odd half-lives.
- A record given twice, cut short, through a link or a pipe, or in UTF-16. The poster piped back in,
  a folder as the file, a full disk, and terminals with and without color.
- A million entries, a million messages with 38 renames, 300,000 people, a tie of 100,000, and a
  name of a megabyte. The slowest took about three seconds.

## 7 January 2027, a second look (b219a87)
I found four more bugs. Three are in reading a plain record, each with exit code 0 and no warning, and
one is in speed. I found none in the chart or the small print. The code hasn't changed since the
review above, so its three bugs still stand.

### Bugs, worst first
The first three inputs are for `printf '…' | tmp/main`.

1. **If a line's date is mistyped, a date in its note is used instead.**
   - Input: `2024-03-01,Ada\n2024-3-5,Ben,back on 2024-09-01\n2024-03-09,Cy\n`
   - Right: exit code 1, with line 2 named, as when the note is `back soon`. By rule 4, nobody is
     dropped, and a line that can't be read stops the poster.
   - Seen: Ben is gone, and somebody called `2024-3-5` pushes on 1 September. Ada and Cy headline, at
     9 days 6 hours 54 minutes. With the date mended, it's Ada and Ben, at 4 days.
   - It's the same with `05/03/2024`, and with a note after a dash, which rule 9 says never matters.
   - With the name first, as in `Ben,2024-3-5,back on 2024-09-01` or `Ben,,back on 2024-09-01`, no odd
     name gives it away. Ben's push just moves by six months, and he falls to 0 minutes.
2. **A time in brackets, or a range of hours, becomes part of the name.**
   - Input: `2024-03-01 Ada (18:30)\n2024-03-05 Ada (09:15)\n2024-03-09 [07:00] Ada\n2024-03-10 2pm-4pm Ada\n`
   - Right: exit code 1, with line 1 named, as for `2024-03-01 Ada 18:30`. NOTES.md refuses a name
     with a time in it, and a time with am or pm.
   - Seen: Ada is "a crew of 4", and shares the top of the bill with herself: "Without any one of
     Ada (09:15) and Ada (18:30)". The times aren't used.
   - It's the same with `@18:30 Ada`, `Ada (2pm)`, `2-4pm Ada`, and `6 PM Ada` with the narrow space
     that phones write, U+202F. `2:30 p. m. Ada` and `2:30 (pm) Ada` go to `p. m. Ada` and `(pm) Ada`.
3. **Names in curly quotation marks are cut at the comma, so two people become one.** Word processors
   and phones curl the marks as they're typed.
   - Input: `2024-03-01 “Okafor, Ife”\n2024-03-05 “Okafor, Ben”\n2024-03-09 Cy\n`
   - Right: a crew of three, with the Okafors tied at 4 days, as with straight marks, or else a
     refusal. README.md says to put a name with a comma in quotation marks, and doesn't say which
     kind. NOTES.md asks for straight ones only around a dash.
   - Seen: "a crew of 2", and "Without “Okafor, the furnace would have stood cold 8 DAYS LONGER".
4. **One repeated line can turn two seconds of work into more than five minutes.** It takes a large
   crew and evenly spaced entries, as in a rota that a program wrote. Few spacings do it, so it's rare.
   - Input: an entry every seven minutes, with the first one given twice.

         python3 -c "import datetime as d
         for i in [0,*range(10**6)]: print(d.datetime(2015,1,1)+d.timedelta(minutes=7*i),'P%d'%(i%30000))" | tmp/main

   - Right: about three seconds, as README.md says of a million entries by thirty thousand people.
     Without the repeat, which is the `0,`, it takes 2.4 seconds.
   - Seen: I stopped it after five minutes, with no poster. With 100,000 entries by 3,000 people, the
     repeat takes it from 0.3 seconds to 13, and with 200,000 by 10,000, from 0.5 to 84.

### For the owner to decide
These follow the rules as they're written, or fall between them, but could hurt a user. I tried each.

- **Leaving a chat can earn a place on the bill.** A notice under a member's own name, such as
  `[19/03/2024, 18:30:00] Di: Di left`, is a push. Di, who never wrote, was billed above Ben, who
  wrote twice. `--ignore` is no way out for a member who also wrote real messages.
- **A plan typed in a message can add a person.** A continuing line such as
  `20/12/2024 10:00 - Lunch: pizza` adds `Lunch`, and stretches a chat in March to December.
  README.md warns only of stamped lines that were pasted.
- **A name that's copied from a chat's file may match nobody.** If a phone put U+202A and U+202C
  around a number, `--rename` and `--ignore` refuse it as copied, since those marks are dropped from
  the chat but not from the option. A number with U+2011 for its hyphen can't be matched by typing `-`.
- **One sender with an invisible name stops a whole chat.** With a name of just U+200B or U+200E, the
  error is "there's a date but no name", and neither `--ignore` nor `--rename` gets past it.
- **With offsets, the masthead's dates can run backward.** `2024-03-02T01:00+13:00 Ada` and
  `2024-03-01T10:00-08:00 Ben` give "2 Mar 2024 to 1 Mar 2024". It can also say "on 1 Mar 2024" above
  a last appearance on 2 March.
- **A time before the date is dropped.** `Ada,18:30,2024-03-01` is accepted, with the time as a note.
- **More ways that a person is split.** `Ada -- hi`, and `Ada: hi` with a no-break space, are new
  people. `O‘Neil` isn't `O'Neil`, though `O’Neil` is. `Mary-Jane` with U+2011 isn't `Mary-Jane`, and
  `ΝΙΚΟΣ` isn't `Νίκος`. A line that's quoted whole, `"2024-03-01 Ada"`, goes to `Ada"`.

### What I tried
- 2,000 generated records, with the printed chart and small print read back against a separate model,
  at five widths: each column's heat and cold mark, the axis's labels, every stroke, the solo, the
  rescue, last appearances and the crew's cold time. They agreed, apart from ten columns that were
  warm for under a millisecond and one label at a column's edge, where my model was too coarse.
- About 120 handwritten lines, mostly with times, notes and quotation marks in odd places, 26 small
  chats, and 9 pairs of spellings.
- Big letters for 18 names with accents, symbols and invisible characters.
- 16 ways of writing a half-life, odd and repeated options, the largest seeds, 500 invented crews at
  the smallest width, and a closed standard input.
- Evenly spaced records of up to a million entries, with and without a repeated line.
