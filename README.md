# Who Kept the Fire

Give it a record of who did something and when. It pictures them as the bellows crew of an imagined
furnace in ancient Aksum, and prints a red and gold circus poster. The biggest letters go to
whoever the fire most depended on, who may have written only three times.

    stet build                              # writes tmp/main
    tmp/main examples/cousins.txt
    tmp/main                                # with no data, it invents a crew
    git log --format='%ai %an' | tmp/main

| Option | |
|-|-|
| `--half-life 7d` | How fast the heat fades. Without it, the rate is fitted to the record. |
| `--width 120` | The poster's width, from 60 to 500 columns. It's 80 by default. |
| `--color always` | Or `never`. By default there's color on a terminal, unless `NO_COLOR` is set. |
| `--seed 3` | Which crew to invent. An invented poster prints its seed. |

## The record
Each line is one entry, with a date and a name in either order. The lines can be in any order.

    2025-01-04 Tom
    2025-01-06 18:30 Aunt Mina: anything after a comma, a tab, or a colon and a space is a note
    2025-01-09T07:15:00+03:00,"Okafor, Ife"
    Ruth, 2025-03-19

Blank lines, lines that begin with `#` and a heading such as `date,name` are skipped. Any other line
that can't be read is named, and there's no poster (exit code 1). A wrong option, or a file that
can't be read or written, gives exit code 2. To type the lines at a terminal, name the file `-`.

## The billing
Every entry adds the same heat, which halves with each half-life. The furnace is cold while it has
less than a quarter of one entry's heat. So one entry keeps it warm for two half-lives, and sixty-four
at once only for eight.

A person's figure is how much longer the furnace would have stood cold, between the record's first
entry and its last, with their entries gone and nothing else changed. It's given to the nearest
minute, and equal figures share a place on the bill.

## What's proved, and what's tested
**Proved,** for any figures: the bill has everyone once, with their figure unchanged. Nobody with a
smaller figure is placed higher or given a bigger size of letter, a tie shares its size, and only
the highest figure gets the bill's biggest size. Also, a record has as many pushes as the entries
that were read.

**Only tested:** the figures themselves, which use floating point, and agree with a separate plain
model to a millisecond on generated records. So are reading the lines, the small print's feats, and
all of the drawing, including that the letters come out in the size that the bill gives.

A million entries by twenty people take about a second. The time grows with the crew: a hundred
thousand entries by sixty thousand people, with a very slow fade, took 18 seconds.
