# Notes

## Open questions
- **Is a message damaged if it has whole bytes left over after the layout ends?** The spec only
  speaks of messages that end early, and some transmitters pad to a fixed size. So it decodes, and
  its heading says how many bytes weren't read. But if a lost line end joins two messages, that's
  the only sign of the second, and the exit code is 0.
- **Is a path "possible" if its conditions contradict each other?** Every way through the branches
  counts as possible. So a count that's read under `if mode == 1` can't be used under a second
  `if mode == 1`, and its name can't be declared again under a separate `if mode == 2`.
- **Should a lone CR end a line?** Some serial captures use it. But a CR that's noise would split a
  message, and its second half could decode to false readings. So the line is reported as damaged,
  and such a capture has to go through `tr '\r' '\n'` first.
- **Is a blank line a message that lost all of its bytes?** It's taken as spacing, so such a message
  isn't reported.
- **Should a message or a field have a size limit?** The spec gives none, so there's none. But each
  reading takes about 270 bytes until its message ends, so a 1 MB message of 1-bit fields takes 1 GB,
  and running out of memory would stop the later messages. A field or a count that's millions of bits
  wide takes seconds or more, growing with the square of its width.

## Rules that must always hold
1. A layout is rejected before any decoding, with the line named, if a length or a condition uses a
   field that isn't read on every path to it. No other layout is rejected for that reason.
2. A length or a condition only ever sees a value from this message, and from this round of a group.
3. A field's stored integer is exactly its bits, wherever they fall in the bytes, and a signed field
   is negative exactly when its first bit is set.
4. A measurement is exactly the stored integer times the scale, plus the offset. Nothing is rounded.
5. A message that ends early is reported as damaged, and none of its readings are printed.
6. A damaged message never stops the others from decoding, or changes their readings.
7. No count in a message, however large, can make the command hang.

## Other rules
- A reading has as many decimal places as its scale or its offset was written with, whichever has
  more. A scale is a decimal, so one such as 1/60 can only be approximated.
- A layout with no items is rejected. So is one that isn't UTF-8.
- Only the first syntax mistake is reported. If there's none, every other problem is, in line order.
- `if`, `else`, `repeat`, `spare`, `and`, `or`, `not`, `div` and `mod` can't be names.
- `and` and `or` stop once the answer is known, and comparisons can't be chained.
- So that the stack can't overflow, a layout's line may have at most 1,000 words and symbols, and
  its items may nest at most 1,000 deep. Each `else if` counts as a level.
- Readings and reports of damage go to standard output, in the order of the messages. A layout's
  problems and the number of damaged messages go to standard error.
