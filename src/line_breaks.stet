// Lines end in LF or CR LF. Any other line break is refused, since a comment would run past it, and
// hide what a person sees as the next line.

// The other characters at which Unicode starts a new line.
const others: List<Text> = ["\r", "\u{b}", "\u{c}", "\u{85}", "\u{2028}", "\u{2029}"]

// White space at the end of a line doesn't count, since it hides nothing.
pub fn has_stray(line: [u8]) -> Bool { others.any(other => line.trim_end().contains(other)) }
