# Reviews

## 2027-01-06, of 6652cf9
**No bug found.**

### What was tried
- 10,000 random layouts, against a throwaway model in Python. They had nested branches and groups,
  reused names, every operator, fields of up to 130 bits and missing values. The 779 rejections named
  the right lines, and 110,000 messages, half of them damaged, gave the right readings or kind of
  damage. So did the tables, with no group and with each group.
- Odd text: byte-order marks, CR LF, lone CRs, UTF-16, NULs, no last line break, `#`, commas and
  non-ASCII in units, misspelled numbers, and `missing`, `scale` and `unit` as names.
- Files that are cut short, replaced while in use, linked, piped in or appended to by the command
  itself. Its own output as input, a pipe that stays open, a full disk and wrong command lines.
- The longest expressions inside the deepest groups, 999 branches of `else if`, huge counts, a million
  messages as a table (2.5 s), a field of 4 million bits (4 s) and a layout of 100,000 `if`s (10 s).

### For the owner to decide
None of these breaks a written rule, but each could hurt a user. The first three use the layout
`a: unsigned 8`, `b: unsigned 8`, and exit with 0.

1. **Two messages that lose the line break between them count as one good one.** `01020304` gives
   `ok, with 2 bytes left unread`, and the second message is lost. Only the status shows it, so a
   script that checks the exit code won't notice. Should leftover bytes be damage, or be counted on
   standard error?
2. **Hex without leading zeros can give wrong readings.** Spaces are ignored even inside a byte, so
   `7 1f 3`, meant as 07 1f 03, is `ok` with a = 113 and b = 243. Should a space inside a byte be
   damage?
3. **A message that loses all of its bytes isn't reported.** It's a blank line, so the next message
   takes its number. Only the line numbers show the gap.
4. **The hint in a rejection can blame the wrong `missing`.** This layout is rightly rejected at line 6,
   but with `see line 3, where it may be missing`. Line 3 isn't on any path to line 6, and the fault
   is on line 5. Someone who follows the hint removes a good `missing`, and is still rejected.

       mode: unsigned 8
       if mode == 1 {
         n: unsigned 8 missing 255
       } else {
         if mode == 2 { n: unsigned 8 }
         repeat g[n] { x: unsigned 8 }
       }

5. **A count that has a missing value can't be described.** This is the open question in NOTES.md. The
   only way to get such a layout accepted is to leave `missing` out, and then a dead sensor's value is
   printed as a reading and used as the count.
6. **One very long message can use a lot of memory.** With `n: unsigned 32` and
   `repeat g[n] { x: unsigned 1 }`, a line of a million `ff` bytes takes 930 MB before it's reported as
   damaged. Running out would stop the other messages too. Real buoy messages are far shorter.
