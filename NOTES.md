# Notes

## Rules that must always hold
1. A layout is rejected before any decoding, with the line named, if a length or a condition uses a
   field that isn't read on every path to it. A field that has `missing` may not be read, so it
   doesn't count on any path. No other layout is rejected for that reason.
2. A length or a condition only ever sees a value from this message, and from this round of a group.
3. A field's stored integer is exactly its bits, wherever they fall in the bytes, and a signed field
   is negative exactly when its first bit is set.
4. A measurement is exactly the stored integer times the scale, plus the offset. Nothing is rounded.
5. A message that ends early, or has a space or a tab inside a byte, is reported as damaged, and none
   of its readings are printed.
6. A damaged message never stops the others from decoding, or changes their readings.
7. No count in a message can make the command hang by the number of rounds that it asks for.
8. In a table, a field's cell is exactly the reading that `decode` prints for that field, unit,
   message and round, and is empty exactly when there's none. Nothing is carried over from another
   message or round.
9. In a table, every message has at least one row, every reading with a column appears, and every
   row has as many cells as there are headings.
10. A field's missing value is never taken for a measurement: it's not printed, and no length or
    condition sees it. That's all that `missing` changes in a message. Every other stored value gives
    the same reading, the later fields are read from the same bits, and the status is the same.
11. Byte-order marks at the start of a line of messages, and CRs at its end, change nothing that's
    printed.

## Other rules
- A line with several faults is reported for the first of these: a stray line break, a character that
  isn't hex, an odd number of digits, a space inside a byte, and whatever decoding finds.
- A message with whole bytes left over is ok, and its status says how many weren't read.
- Every way through the branches counts as possible, even if its conditions contradict each other.
  So a count that's read under `if mode == 1` can't be used under a second `if mode == 1`.
- Such a rejection points to the nearest field of that name, in any branch. If a field of that name
  in the same group has `missing`, and some path goes through it to the use, it points to the last
  of those instead, and says that it may be missing. This hint tells groups apart only by their own
  names, so it takes `a.g` and `g` for the same group.
- A message or a field has no size limit.
- A reading has as many decimal places as its scale or its offset was written with, whichever has
  more. A scale is a decimal, so one such as 1/60 can only be approximated.
- The N of `missing N` may have leading zeros, and `-0` is 0. `255.0` is refused for its point.
- A message that ends inside a field is damaged, even if the bits that came match its missing value.
- A layout with no items is rejected. So is one that isn't UTF-8.
- A layout may start with a byte-order mark. One at the start of any later line gets it rejected.
- Only the first syntax mistake is reported. If there's none, every other problem is, in line order.
- `if`, `else`, `repeat`, `spare`, `and`, `or`, `not`, `div` and `mod` can't be names.
- `and` and `or` stop once the answer is known, and comparisons can't be chained.
- So that the stack can't overflow, a layout's line may have at most 1,000 words and symbols, and
  its items may nest at most 1,000 deep. Each `else if` counts as a level.
- `table` checks the layout, then GROUP, and then opens the messages. If any of those fails, it
  prints no headings. A file that opens but can't be read, such as a folder, fails after them.
- For an unknown GROUP, each of the layout's groups is listed once, in the order of the layout's text.
