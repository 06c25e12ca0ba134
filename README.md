# buoy

An ocean buoy packs its readings into as few bits as it can. Its messages have no names, units or
separators, so the bits mean nothing until you know where each field lies and how it's scaled. You
write that down in a short text file, called a *layout*. The `buoy` command checks the layout, and
then uses it to decode a file of messages into named readings, as text or as a CSV table.

## Decoding a file
From the top of this project, build the command and decode the example's messages:

    stet build -o tmp/buoy
    tmp/buoy decode examples/drifter.layout examples/drifter.hex

The first file is the layout:

    # A drifting buoy, with an optional wind sensor and a chain of thermistors.
    station:  unsigned 12
    latitude: signed 15 scale 0.01 unit "deg"
    pressure: unsigned 11 scale 0.1 offset 850 unit "hPa"
    has_wind: unsigned 1
    spare 2

    if has_wind {
      wind_speed: unsigned 8 scale 0.25 unit "m/s"
    }

    levels: unsigned 3
    repeat profile[levels] {
      depth:       unsigned 9 scale 0.5 unit "m"
      temperature: signed 13 scale 0.01 unit "°C"
    }

The second has three messages, in hex:

    # One message on each line. The second was cut short.
    7f9cf4757218a00fd5064023
    7f9cf4757218a00fd506
    7fa259598000

`decode` prints each message's readings, or why it's damaged, in order on standard output:

    message 1 (line 2): ok
      station = 2041
      latitude = -62.37 deg
      pressure = 987.2 hPa
      has_wind = 1
      wind_speed = 12.25 m/s
      levels = 2
      profile[1].depth = 0.5 m
      profile[1].temperature = -1.72 °C
      profile[2].depth = 25.0 m
      profile[2].temperature = 0.35 °C
    message 2 (line 3): damaged: it ends early: profile[2].depth needs 9 bits, with 6 left
    message 3 (line 4): ok
      station = 2042
      latitude = 48.10 deg
      pressure = 1013.2 hPa
      has_wind = 0
      levels = 0

Since one message is damaged, this example exits with 1, and prints a count on standard error:

    buoy: damaged messages: 1 of 3

To check a layout without decoding anything, run `tmp/buoy check examples/drifter.layout`, which
prints `the layout is valid`. If a layout is rejected, its problems go to standard error.

| Exit code | Meaning |
|-|-|
| 0 | The layout is valid, and every message decoded. |
| 1 | Some messages were damaged. The others decoded. |
| 2 | The command line is wrong or names no such group, a file can't be read, or the output can't be written. |
| 3 | The layout was rejected, and nothing was decoded. |

## Messages
A file has one message on each line, in hex. Blank lines, `#` comments, and spaces or tabs between
bytes are ignored. Each byte needs both of its digits, side by side, so `07 1f 03` is a message and
`7 1f 3` is damaged. Give `-` as the file to read standard input.

Lines end in LF or CR LF. A CR with only spaces, tabs and other CRs after it on its line is ignored,
so a line of just those is blank. Any other line break inside a line, such as a lone CR, makes it a
damaged message, even in a comment. In a layout, it gets the layout rejected.

Byte-order marks at the very start of a line of messages are ignored, so files that have them can be
joined. Anywhere else, outside a comment, a mark is damage.

Bits are read from the highest bit of the first byte, and a field's highest bit comes first. Signed
fields are two's complement. Spare bits and the bits that fill up the last byte may hold anything.

A message is damaged if it ends early, isn't whole bytes of hex, gives a group a length that's
negative or has a fraction, or causes a division by zero. It gets one line that says why, and no
readings.

Some losses can't be told from a good file:
- Two messages that lose the line break between them count as one, with bytes left unread.
- A message that's joined to a comment, or starts with a garbled `#`, is lost unreported.

## Tables
`buoy table LAYOUT MESSAGES [--group GROUP]` prints CSV. It checks the layout, reads the messages,
counts damage and exits as `decode` does. For the example above, run:

    tmp/buoy table examples/drifter.layout examples/drifter.hex --group profile

That prints:

    message number,line number,message status,station,latitude (deg),pressure (hPa),has_wind,wind_speed (m/s),levels,profile round,profile.depth (m),profile.temperature (°C)
    1,2,ok,2041,-62.37,987.2,1,12.25,2,1,0.5,-1.72
    1,2,ok,2041,-62.37,987.2,1,12.25,2,2,25.0,0.35
    2,3,"damaged: it ends early: profile[2].depth needs 9 bits, with 6 left",,,,,,,,,
    3,4,ok,2042,48.10,1013.2,0,,0,,,

GROUP is a group's full name without indexes, such as `cast.level` for `level` inside `cast`. Groups
with the same full name in different branches count as one. GROUP and the groups around it are the
*chosen* ones. Other groups are decoded, and can damage a message, but aren't shown.

- **Columns** depend only on the layout and GROUP. After the first three, and in the layout's order,
  each chosen group has one for its round's number, and so has each field that's outside all groups
  or whose nearest group is chosen. Fields with the same full name and unit share a column.
- **Rows.** Each round of GROUP has one, which also holds the readings of the rounds around it and of
  the message. A round only counts if there's a reading somewhere within it, shown or not. A message,
  or a counted round of an outer chosen group, that gets no row this way has one with the inner cells
  empty. A damaged message has one row, with only its first three cells filled.
- **Cells** hold the status and the readings as `decode` writes them, without units. A field that
  wasn't read, or is missing, is empty. A cell or a heading is only quoted if it holds a comma or a
  double quote.

Lines end in LF. Each message's rows are printed before the next is decoded.

## Layouts
Write one item on each line, in the order of the bits. `#` starts a comment.

| Item | Meaning |
|-|-|
| `NAME: unsigned BITS`, `NAME: signed BITS` | A field, of 1 or more bits. |
| `… scale 0.01 offset -5 unit "°C"` | Each is optional, but they come in this order. The reading is the stored integer × scale + offset, exactly. |
| `… missing 2047` | Optional, and comes last. The stored integer that means there's no reading. |
| `spare BITS` | Bits to skip. |
| `if CONDITION { … } else if CONDITION { … } else { … }` | Sections that are present only if a condition holds. `else` is optional, and goes on the line of the `}`. |
| `repeat NAME[LENGTH] { … }` | A group. Its readings are named `NAME[1].field`, `NAME[2].field` and so on. |

Sections and groups can be nested. A name has ASCII letters, digits and `_`, and can't be declared
twice on one path. Both branches of an `if` may use the same name, and the names inside a group are
free again after it.

A condition or a length is made of decimal numbers, fields' names, parentheses and these operators,
from the tightest to the loosest: a leading `-`, `* div mod`, `+ -`, `== != < <= > >=`, `not`, `and`,
`or`. `div` rounds down, so `-7 div 2` is -4. A name stands for the field's reading, **after** its
scale and offset. A condition holds if it isn't zero.

**A condition or a length may only use fields that are read on every path to it.** A field that's
read in every branch of an `if` can be used afterward. One that's read in just some can't:

    has_profile: unsigned 1
    if has_profile {
      count: unsigned 3
    }
    repeat profile[count] { depth: unsigned 9 }

Saved as bad.layout, that's rejected with:

    bad.layout:5: 'count' isn't read on every path to here (see line 3)

A field inside a group can be used later in the same round of that group, and nowhere else.

No count can hang the command by the number of rounds that it asks for. But a condition or a length
inside a group is worked out in every round, so arithmetic or a comparison there may be slow if its
field is very wide. With `n: unsigned 100000` and `repeat g[n] { if n mod 2 { spare 1 } }`, a message
of 25,000 `ff` bytes takes about a second. Ten times the width and the bytes take a hundred times as
long.

### Missing values
A buoy whose sensor has died still sends the field, filled with an agreed value. `missing N` says
which:

    pressure: unsigned 11 scale 0.1 offset 850 unit "hPa" missing 2047
    tilt: signed 8 missing -128

N is the stored integer, **before** scale and offset, so a signed field of all ones is `missing -1`.
It's a whole decimal number with an optional sign. If it has a decimal point, or the field's bits
can't hold it, the layout is rejected. `missing` can still be used as a name.

A field that holds N takes up its bits, but counts as not read. `decode` prints no line for it, and
its cell in `table` is empty. This isn't damage, and doesn't change the message's status. In a group,
each round is judged on its own and keeps its number, and one with no readings left has no row.

Since it may not be read, **a field that has `missing` can't be used in a condition or a length.**
That gets the layout rejected, as a field from just one branch does.

## What's proved, and what's tested
What's proved holds for every parsed layout and every message. `stet prove --thorough` checks the
proofs, and `stet test --thorough --scripts` runs the tests. Many tests generate layouts and messages,
and compare the results with models that share no code with the program or its proofs.

### A bad layout is caught before any decoding
**Proved:** If a length or a condition uses a field that isn't read on every path to it, or that has
`missing`, the layout is rejected and every such line is found. A layout that parses is otherwise
only rejected if it's empty, or if a name was found to clash.

**Only tested:** The proofs don't show that a layout's text was understood, or that all of it was. Of
parsing, they only cover turning digits into a number, and telling whether a field's bits can hold an
integer. The wording, order and printing of problems are only tested. So is finding names that clash,
and if that missed one, a field could stand in for another in a length, a condition or a cell, even
for one that's missing.

### The readings are right
**Proved:**
- A message's readings are the layout's fields in order, from the branch whose condition holds and
  from as many rounds as each length says. `spare` skips exactly its width.
- Each reading is exactly its field's bits, as an unsigned or two's complement integer, times its
  scale, plus its offset. It's printed with all of its decimal places.
- A field that holds its missing value takes up its bits, but gives no reading. In every other way,
  it's read as it would be without `missing`.
- Lengths and conditions are worked out exactly, from the latest reading of each name. That's never
  one from another message or an earlier round.

### Damage is reported, and doesn't spread
**Proved:**
- `decode` reads both files to the end, reports each line that isn't blank or a comment once and in
  order, and prints nothing else on standard output.
- Apart from its two numbers, a report depends only on the layout and its own line. It has all of the
  readings, or else the first fault and none of them.
- A good message that loses bytes from its end is damaged if the layout reads or skips any of the lost
  bits, and otherwise keeps its readings. But one that loses them all is blank, and isn't reported.
- A space or a tab inside a byte is damage. Byte-order marks at the start of a line, and CRs, spaces
  and tabs at its end, change nothing that's printed.

**Only tested:** Tests cover the command line, the exit codes, the count of damaged messages, and that
message and line numbers count up from 1.

### A table shows what `decode` does
**Proved:**
- `table` reads both files to the end. It prints the headings, then each message's rows before it
  decodes the next, and nothing else. If the group isn't found, standard output stays empty.
- Every message has a row, and a damaged one has just one, with no readings. Each row has a cell for
  each heading, and starts with the numbers and status that `decode` gives.
- A field's cell is the reading that `decode` prints for that message, name, unit and round, or is
  empty if there's none. Every reading that has a column appears, and a round of a chosen group appears
  exactly when there's a reading within it.

**Only tested:** The proofs take the columns as given, so only tests cover finding GROUP and choosing,
naming and ordering the columns. They also check that rows come in order, that none is repeated, and
that a message or a round with inner rows gets no extra one.

### No message stops the command
**Proved:** Decoding a message and working out its rows and cells always end. Neither they nor the
wording of its report can crash.

**Only tested:** Tests show that a huge count ends quickly, even one that's millions of bits wide,
though arithmetic on it inside a group may be slow (see [Layouts](#layouts)). The limits on a layout's
nesting and the length of its lines are checked on every run, but only tests show that they keep the
stack from overflowing.

### Where all of the proofs stop
- They don't cover time, memory or the stack, a number with over 2^56 decimal places, or a file with
  2^63 lines. A message's readings are all held in memory until it's known to be whole.
- They trust Stet's library to split a file into lines, quote a table's cells and print. An error in
  reading or writing ends the command.
- They compare the code with plain descriptions of what's right, so they'd share a mistake in one.
  Those are src/meaning.stet for a message, src/amount.stet for arithmetic, src/output.stet for the
  text, src/tabular.stet for cells, and the tops of src/paths.stet and src/stored.stet for paths and
  bits.
