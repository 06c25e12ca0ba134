# buoy

`buoy` checks a description of an ocean buoy's message, and then uses it to decode a file of
messages into named readings, as text or as a CSV table.

    stet build -o tmp/buoy
    tmp/buoy check examples/drifter.layout
    tmp/buoy decode examples/drifter.layout examples/drifter.hex
    tmp/buoy table examples/drifter.layout examples/drifter.hex --group profile

That layout is:

    # A drifting buoy, with an optional wind sensor and a chain of thermistors.
    station:  unsigned 12
    latitude: signed 15 scale 0.01 unit "deg"
    pressure: unsigned 11 scale 0.1 offset 850 unit "hPa"
    has_wind: unsigned 1
    spare 2

    if has_wind {
      wind_speed: unsigned 8 scale 0.25 unit "m/s"
    }

    levels: unsigned 3
    repeat profile[levels] {
      depth:       unsigned 9 scale 0.5 unit "m"
      temperature: signed 13 scale 0.01 unit "°C"
    }

And `decode` prints:

    message 1 (line 2): ok
      station = 2041
      latitude = -62.37 deg
      pressure = 987.2 hPa
      has_wind = 1
      wind_speed = 12.25 m/s
      levels = 2
      profile[1].depth = 0.5 m
      profile[1].temperature = -1.72 °C
      profile[2].depth = 25.0 m
      profile[2].temperature = 0.35 °C
    message 2 (line 3): damaged: it ends early: profile[2].depth needs 9 bits, with 6 left
    message 3 (line 4): ok
      station = 2042
      latitude = 48.10 deg
      pressure = 1013.2 hPa
      has_wind = 0
      levels = 0

| Exit code | Meaning |
|-|-|
| 0 | The layout is valid, and every message decoded. |
| 1 | Some messages were damaged. The others decoded. |
| 2 | The command line is wrong or names no such group, a file can't be read, or the output can't be written. |
| 3 | The layout was rejected, and nothing was decoded. |

## Messages
A file has one message on each line, in hex. Blank lines, `#` comments, and spaces or tabs between
bytes are ignored. Each byte needs both of its digits, side by side, so `07 1f 03` is a message and
`7 1f 3` is damaged. Give `-` as the file to read standard input.

Lines end in LF or CR LF. A CR with only spaces, tabs and other CRs after it on its line is ignored,
so a line of just those is blank. Any other line break inside a line, such as a lone CR, makes it a
damaged message, even in a comment. In a layout, it gets the layout rejected.

Byte-order marks at the very start of a line of messages are ignored, so files that have them can be
joined. Anywhere else, outside a comment, a mark is damage.

Bits are read from the highest bit of the first byte, and a field's highest bit comes first. Signed
fields are two's complement. Spare bits and the bits that fill up the last byte may hold anything.

A message is damaged if it ends early, isn't whole bytes of hex, gives a group a length that's
negative or has a fraction, or causes a division by zero. It gets one line that says why, and no
readings.

Some losses can't be told from a good file:
- Two messages that lose the line break between them count as one, with bytes left unread.
- A message that's joined to a comment, or starts with a garbled `#`, is lost unreported.

## Tables
`buoy table LAYOUT MESSAGES [--group GROUP]` prints CSV. It checks the layout, reads the messages,
counts damage and exits as `decode` does. With `--group profile`, the example above gives:

    message number,line number,message status,station,latitude (deg),pressure (hPa),has_wind,wind_speed (m/s),levels,profile round,profile.depth (m),profile.temperature (°C)
    1,2,ok,2041,-62.37,987.2,1,12.25,2,1,0.5,-1.72
    1,2,ok,2041,-62.37,987.2,1,12.25,2,2,25.0,0.35
    2,3,"damaged: it ends early: profile[2].depth needs 9 bits, with 6 left",,,,,,,,,
    3,4,ok,2042,48.10,1013.2,0,,0,,,

GROUP is a group's full name without indexes, such as `cast.level` for `level` inside `cast`. Groups
with the same full name in different branches count as one. GROUP and the groups around it are the
*chosen* ones. Other groups are decoded, and can damage a message, but aren't shown.

- **Columns** depend only on the layout and GROUP. After the first three, and in the layout's order,
  each chosen group has one for its round's number, and so has each field that's outside all groups
  or whose nearest group is chosen. Fields with the same full name and unit share a column.
- **Rows.** Each round of GROUP has one, which also holds the readings of the rounds around it and of
  the message. A round only counts if there's a reading somewhere within it, shown or not. A message,
  or a counted round of an outer chosen group, that gets no row this way has one with the inner cells
  empty. A damaged message has one row, with only its first three cells filled.
- **Cells** hold the status and the readings as `decode` writes them, without units. A field that
  wasn't read, or is missing, is empty. A cell or a heading is only quoted if it holds a comma or a
  double quote.

Lines end in LF. Each message's rows are printed before the next is decoded.

## Layouts
Write one item on each line, in the order of the bits. `#` starts a comment.

| Item | Meaning |
|-|-|
| `NAME: unsigned BITS`, `NAME: signed BITS` | A field, of 1 or more bits. |
| `… scale 0.01 offset -5 unit "°C"` | Each is optional, but they come in this order. The reading is the stored integer × scale + offset, exactly. |
| `… missing 2047` | Optional, and comes last. The stored integer that means there's no reading. |
| `spare BITS` | Bits to skip. |
| `if CONDITION { … } else if CONDITION { … } else { … }` | Sections that are present only if a condition holds. `else` is optional, and goes on the line of the `}`. |
| `repeat NAME[LENGTH] { … }` | A group. Its readings are named `NAME[1].field`, `NAME[2].field` and so on. |

Sections and groups can be nested. A name has ASCII letters, digits and `_`, and can't be declared
twice on one path. Both branches of an `if` may use the same name, and the names inside a group are
free again after it.

A condition or a length is made of decimal numbers, fields' names, parentheses and these operators,
from the tightest to the loosest: a leading `-`, `* div mod`, `+ -`, `== != < <= > >=`, `not`, `and`,
`or`. `div` rounds down, so `-7 div 2` is -4. A name stands for the field's reading, **after** its
scale and offset. A condition holds if it isn't zero.

**A condition or a length may only use fields that are read on every path to it.** A field that's
read in every branch of an `if` can be used afterward. One that's read in just some can't:

    has_profile: unsigned 1
    if has_profile {
      count: unsigned 3
    }
    repeat profile[count] { depth: unsigned 9 }

Saved as bad.layout, that's rejected with:

    bad.layout:5: 'count' isn't read on every path to here (see line 3)

A field inside a group can be used later in the same round of that group, and nowhere else.

No count can hang the command by the number of rounds that it asks for. But a condition or a length
inside a group is worked out in every round, so arithmetic or a comparison there may be slow if its
field is very wide. With `n: unsigned 100000` and `repeat g[n] { if n mod 2 { spare 1 } }`, a message
of 25,000 `ff` bytes takes about a second. Ten times the width and the bytes take a hundred times as
long.

### Missing values
A buoy whose sensor has died still sends the field, filled with an agreed value. `missing N` says
which:

    pressure: unsigned 11 scale 0.1 offset 850 unit "hPa" missing 2047
    tilt: signed 8 missing -128

N is the stored integer, **before** scale and offset, so a signed field of all ones is `missing -1`.
It's a whole decimal number with an optional sign. If it has a decimal point, or the field's bits
can't hold it, the layout is rejected. `missing` can still be used as a name.

A field that holds N takes up its bits, but counts as not read. `decode` prints no line for it, and
its cell in `table` is empty. This isn't damage, and doesn't change the message's status. In a group,
each round is judged on its own and keeps its number, and one with no readings left has no row.

Since it may not be read, **a field that has `missing` can't be used in a condition or a length.**
That gets the layout rejected, as a field from just one branch does.

## What's proved, and what's tested
**Proved of checking and decoding, for every parsed layout and every message:**
- A layout is rejected, and nothing is decoded, if a length or a condition uses a field that isn't
  read on every path to it. A field that has `missing` never counts as read. The line of every such
  use is among the problems found. The only other reasons to reject a layout that parses are that
  it's empty, or that a name was found to clash.
- A message's readings are the layout's fields in order, from the branch whose condition holds and
  from as many rounds as each length says. `spare` skips exactly its width. A damaged message is
  reported with the first fault that's met.
- Each reading is exactly its field's bits, as an unsigned or two's complement integer, times its
  scale, plus its offset. It's printed with all of its decimal places, and nothing is rounded.
- A field that holds its missing value gives no reading, to the output or to a length or a
  condition. With any other stored integer it gives the reading that it would without `missing`.
  Either way, the next item starts at the same bit, and the field is only damaged if it ends early.
- A name in a length or a condition always has a value: the latest reading of that name. It's never
  one from another message or an earlier round. Arithmetic and comparisons are exact.
- If a good message loses bytes from its end, it never gives different readings. If the layout reads
  or skips any of the lost bits, it's damaged because it ends early. But a message that loses all of
  its bytes is a blank line, and isn't reported.
- What's printed for a message, apart from its number and line number, depends only on the layout
  and its own line of hex. It's all of its readings, or else why it's damaged and none of them.
- A message with a space or a tab inside a byte is damaged, and gives no readings.
- Byte-order marks at the start of a line of messages, and CRs, spaces and tabs at its end, change
  nothing that's printed.
- `decode` reads both files to the end. Each line that isn't blank or a comment is reported once, in
  order, whatever was damaged before it. Nothing else goes to standard output.
- Decoding a message always ends. Neither that nor wording its report can crash.

**Proved of `table`, taking its list of columns as given:**
- It reads both files to the end. It prints the headings, then all of each message's rows before it
  decodes the next, and nothing else. If the group isn't found, standard output stays empty.
- Every message has at least one row, and a damaged one has just one, with no readings. Every row
  has as many cells as there are headings, and starts with the numbers and status that `decode` gives.
- A field's cell is the reading that `decode` prints for this message with the column's name and
  unit, in the row's rounds. It's empty if there's none.
- A round of a chosen group appears in the table exactly when there's a reading within it, and every
  reading that has a column appears.
- Working out a message's rows and cells always ends, and can't crash.

**Where the proofs stop:**
- They start from the parsed layout, so they don't show that its text was understood, or that all of
  it was. Only two steps of parsing are proved: turning digits into a number, and telling whether a
  field's bits can hold an integer.
- They find a reading by its name, and the check that no name is declared twice on a path is only
  tested. If it missed a clash, one field could stand in for another in a length, a condition or a
  cell, even for one that's missing.
- They don't cover time, memory or the stack, a number with over 2^56 decimal places, or a file with
  2^63 lines. One message's readings are all held in memory until it's known to be whole.
- They take the lines of the file as Stet's library splits them, and end where the text is handed to
  that library to print. Its csv package quotes a table's cells. An error in reading or writing ends
  the command.
- They compare the code with plain descriptions of what's right, so they'd share a mistake in one:
  src/meaning.stet for a message, src/amount.stet for arithmetic, src/output.stet for the text,
  src/tabular.stet for cells, and the top of src/paths.stet and src/stored.stet for paths and bits.

**Checked at run time:** the limits on a layout's nesting and the length of its lines.

**Only tested:**
- The rest of parsing a layout, including minus signs, precedence, line breaks, line numbers and
  refusing a wrong `missing N`.
- The wording, order and printing of a layout's problems.
- The command line, the exit codes, the count of damaged messages, and that message and line numbers
  count up from 1 through a file.
- That a huge count ends quickly, even one that's millions of bits wide. But arithmetic on such a
  field inside a group is done again in every round, and can be very slow.
- That a layout within the limits doesn't overflow the stack.
- For a table: finding GROUP, and which columns there are, with their headings and order. Also that
  rows come in the order of their rounds, that none is repeated, and that a message or an outer round
  with inner rows gets no extra row of its own.

The tests compare the layout's checks, and which `missing` a rejection blames, with a model that
follows each path, and parse generated expressions back to their trees. They also pack values into
generated layouts, with code that shares nothing with the descriptions above. Those messages are
decoded whole, with blanks put in, cut short at every digit, and mixed with damaged ones in one file.
Their conditions and lengths use signed and scaled fields, fields from outer blocks, and fields that
both branches read. Other fields have a missing value, and often hold it or one next to it. Their
tables are compared with a model that works from the values that were packed.
