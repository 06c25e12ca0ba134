# Reviews

## 2027-01-06, of 6652cf9
**No bug found.**

### What was tried
- 10,000 random layouts, against a throwaway model in Python. They had nested branches and groups,
  reused names, every operator, fields of up to 130 bits and missing values. The 779 rejections named
  the right lines, and 110,000 messages, half of them damaged, gave the right readings or kind of
  damage. So did the tables, with no group and with each group.
- Odd text: byte-order marks, CR LF, lone CRs, UTF-16, NULs, no last line break, `#`, commas and
  non-ASCII in units, misspelled numbers, and `missing`, `scale` and `unit` as names.
- Files that are cut short, replaced while in use, linked, piped in or appended to by the command
  itself. Its own output as input, a pipe that stays open, a full disk and wrong command lines.
- The longest expressions inside the deepest groups, 999 branches of `else if`, huge counts, a million
  messages as a table (2.5 s), a field of 4 million bits (4 s) and a layout of 100,000 `if`s (10 s).

### For the owner to decide
None of these breaks a written rule, but each could hurt a user. The first three use the layout
`a: unsigned 8`, `b: unsigned 8`, and exit with 0.

1. **Two messages that lose the line break between them count as one good one.** `01020304` gives
   `ok, with 2 bytes left unread`, and the second message is lost. Only the status shows it, so a
   script that checks the exit code won't notice. Should leftover bytes be damage, or be counted on
   standard error?
2. **Hex without leading zeros can give wrong readings.** Spaces are ignored even inside a byte, so
   `7 1f 3`, meant as 07 1f 03, is `ok` with a = 113 and b = 243. Should a space inside a byte be
   damage?
3. **A message that loses all of its bytes isn't reported.** It's a blank line, so the next message
   takes its number. Only the line numbers show the gap.
4. **The hint in a rejection can blame the wrong `missing`.** This layout is rightly rejected at line 6,
   but with `see line 3, where it may be missing`. Line 3 isn't on any path to line 6, and the fault
   is on line 5. Someone who follows the hint removes a good `missing`, and is still rejected.

       mode: unsigned 8
       if mode == 1 {
         n: unsigned 8 missing 255
       } else {
         if mode == 2 { n: unsigned 8 }
         repeat g[n] { x: unsigned 8 }
       }

5. **A count that has a missing value can't be described.** This is the open question in NOTES.md. The
   only way to get such a layout accepted is to leave `missing` out, and then a dead sensor's value is
   printed as a reading and used as the count.
6. **One very long message can use a lot of memory.** With `n: unsigned 32` and
   `repeat g[n] { x: unsigned 1 }`, a line of a million `ff` bytes takes 930 MB before it's reported as
   damaged. Running out would stop the other messages too. Real buoy messages are far shorter.

## 2027-01-06, a second review, of 1ee36cd
**No bug found.** The code is the same as in the review above, so this one looked elsewhere.

### What was tried
- 60,000 layouts with editing mistakes: words and lines that were dropped, doubled, swapped or cut
  off, clashing names, and one layout pasted into another. A throwaway parser in Python, written
  from the rules in README.md, gave the same verdict and the same lines for all but one. That one had
  a width of over 10^21 bits, which the command refuses. None crashed it.
- Input, output and a layout that each stall for over five minutes, a named pipe whose writer comes
  late, non-blocking pipes, one byte at a time, a terminal, a reset connection, closed streams and a
  limit on the output's size. Nothing was lost without an error.
- Signals while idle and while busy. An interrupted run never exited with 0 or left half a row, and
  one that was stopped and continued lost no rows.
- Odd file names, forms of `--group`, odd widths, scales and units, and files joined together.
- Ten million messages (13 s as a table, in no more memory than 100,000), a line of 300 MB, 100,000
  columns, 100,000 problems in one layout, and the deepest layout with `ulimit -s 128`.

### For the owner to decide
These add to the six above, and none is counted as a bug. Items 7 and 8 use the layout
`a: unsigned 8`, `b: unsigned 8`.

7. **A `#` in the wrong place loses a message without warning.** If a file ends in a comment with no
   line break, `cat` joins the next file's first message to it. The lines `# end of day0102` and
   `0304` give one message, and exit with 0. So does a first digit that's garbled into `#`, which is
   one bit away from `3`. It's hard to tell these from real comments, but README.md could warn of it.
8. **Joining files that have byte-order marks damages good messages.** Only the first mark is dropped.
   With one before each of the lines `0102` and `0304`, the second is
   `damaged: it has a character that isn't a hex digit`, though an editor shows no such character. A
   comment after a mark becomes a damaged message too, and shifts the later numbers. Should a mark be
   ignored at the start of any line, or the report name the character?
9. **A scale such as 1/60 can't be written, and a near one can choose the wrong branch.** NOTES.md names
   this gap. With `hours: unsigned 8 scale 0.0166667` and `if hours == 1 { x: unsigned 8 }`, the
   message `3c07` gives `hours = 1.0000020` and no `x`. It's `ok, with 1 byte left unread`, and exits
   with 0. Should a scale be allowed to be a fraction?
10. **A second `--group` replaces the first without a word.** `--group g --group h` prints only the
    table of `h`, and exits with 0. Someone may expect both. Should it be refused?
11. **An absurdly wide count is slow.** With `n: unsigned 4000000` and `repeat g[n] { spare 1 }`, a
    line of a million `ff` bytes takes 159 s to be reported as damaged, which strains rule 7 of
    NOTES.md. No real buoy has such a count, and with `unsigned 4096` the same line takes 0.7 s.
