// Blanks, byte-order marks and line breaks in unusual places.
import server/scenarios { CommandResult, run_command, write_file }
import ./machine { damaged_run, two_fields, with_layout }

const two_bytes = "a: unsigned 8\nb: unsigned 8\n"

test "hex without its leading zeros is damaged" with scenarios {
  input = "7 1f 3\n07 1f\n0 7 1 f\n071\tf\n  07\t1f03 # 1 2 3\n7 1f\n7 1z 3\n7 1\n"
  stdout = """
    message 1 (line 1): damaged: it has a space inside a byte
    message 2 (line 2): ok
      a = 7
      b = 31
    message 3 (line 3): damaged: it has a space inside a byte
    message 4 (line 4): damaged: it has a space inside a byte
    message 5 (line 5): ok, with 1 byte left unread
      a = 7
      b = 31
    message 6 (line 6): damaged: it has an odd number of hex digits
    message 7 (line 7): damaged: it has a character that isn't a hex digit
    message 8 (line 8): damaged: it has a space inside a byte

    """
  with_layout(two_bytes, () => {
    expect run_command("decode layout -", input: input) == damaged_run(stdout, damaged: 6, of: 8)
  })
}

test "a line with several faults is reported for the first" with scenarios {
  input = "0 1z\r2\n0 1z\n0 12\n0 1\n01\n# note\u{2028}0102\n\t \n\u{feff}01\t02 # z 1\r\r\n"
  stdout = """
    message 1 (line 1): damaged: it has a line break that isn't LF or CR LF
    message 2 (line 2): damaged: it has a character that isn't a hex digit
    message 3 (line 3): damaged: it has an odd number of hex digits
    message 4 (line 4): damaged: it has a space inside a byte
    message 5 (line 5): damaged: it ends early: b needs 8 bits, with 0 left
    message 6 (line 6): damaged: it has a line break that isn't LF or CR LF
    message 7 (line 8): ok
      a = 1
      b = 2

    """
  with_layout(two_bytes, () => {
    expect run_command("decode layout -", input: input) == damaged_run(stdout, damaged: 6, of: 7)
  })
}

test "files that start with byte-order marks can be joined" with scenarios {
  input = "\u{feff}0102\n\u{feff}0304\n\u{feff}# day 3\n\u{feff}\n\u{feff}\u{feff} 05 06\n"
  stdout = """
    message 1 (line 1): ok
      a = 1
      b = 2
    message 2 (line 2): ok
      a = 3
      b = 4
    message 3 (line 5): ok
      a = 5
      b = 6

    """
  with_layout(two_bytes, () => {
    expect run_command("decode layout -", input: input) == CommandResult { stdout }
  })
}

test "a mark that isn't at the very start of a line is damage, except in a comment" with scenarios {
  line = each(" \u{feff}0102", "01\u{feff}02", "0102\u{feff}", "\u{feff} \u{feff}# day 3")
  stdout = """
    message 1 (line 2): damaged: it has a character that isn't a hex digit

    """
  with_layout(two_bytes, () => {
    expect run_command("decode layout -", input: "# \u{feff}0102\n{line}\n")
      == damaged_run(stdout, damaged: 1, of: 1)
  })
}

test "a leftover CR at the end of a line is ignored" with scenarios {
  input = "0102\r\r\n\r\r\n0304\r \t\n# note\r\r\n0506\r"
  stdout = """
    message 1 (line 1): ok
      a = 1
      b = 2
    message 2 (line 3): ok
      a = 3
      b = 4
    message 3 (line 5): ok
      a = 5
      b = 6

    """
  with_layout(two_bytes, () => {
    expect run_command("decode layout -", input: input) == CommandResult { stdout }
  })
}

test "table ignores marks and CRs at the edges of a line, and nowhere else" with scenarios {
  input = "0102\r0304\r\n0102\u{feff}0304\n \u{feff}0102\n0102\r# note\n"
    + "\u{feff}7 1f 3\r\r\n\u{feff}07 1f\r\r\n\r"
  stdout = """
    message number,line number,message status,a,b
    1,1,damaged: it has a line break that isn't LF or CR LF,,
    2,2,damaged: it has a character that isn't a hex digit,,
    3,3,damaged: it has a character that isn't a hex digit,,
    4,4,damaged: it has a line break that isn't LF or CR LF,,
    5,5,damaged: it has a space inside a byte,,
    6,6,ok,7,31

    """
  with_layout(two_bytes, () => {
    expect run_command("table layout -", input: input) == damaged_run(stdout, damaged: 5, of: 6)
  })
}

test "a comment doesn't swallow the messages after a lone CR" with scenarios {
  stdout = "message 1 (line 1): damaged: it has a line break that isn't LF or CR LF\n"
  with_layout(two_fields, () => {
    expect run_command("decode layout -", input: "# from the pier\r1001\r2800\r")
      == damaged_run(stdout, damaged: 1, of: 1)
  })
}

test "a comment doesn't swallow the field after a lone CR" with scenarios {
  stderr = "layout:1: this line has a line break that isn't LF or CR LF\n"
  with_layout("# the header\rid: unsigned 4\nsea: signed 12\n", () => {
    expect run_command("decode layout -", input: "1001\n") == CommandResult { exit_code: 3, stderr }
  })
}

// Besides LF, these are all the characters at which Unicode says that a new line starts.
fn each_other_break() -> Text {
  each("\r", "\u{b}", "\u{c}", "\u{85}", "\u{2028}", "\u{2029}")
}

test "no message or field is lost without a word, whatever ends the line before" with scenarios {
  ending = each("#", " # 5 °C ", "") + each_other_break()
  (message, field) = each(("", ""), ("2800", "b: signed 4"))
  rest = each("", " # last\r\n")
  stdout = "message 1 (line 2): damaged: it has a line break that isn't LF or CR LF\n"
  with_layout(two_fields, () => {
    expect run_command("decode layout -", input: "\n{message}{ending}1001{rest}")
      == damaged_run(stdout, damaged: 1, of: 1)

    write_file("layout", "a: signed 4\n{field}{ending}c: signed 4{rest}")
    stderr = "layout:2: this line has a line break that isn't LF or CR LF\n"
    expect run_command("check layout") == CommandResult { exit_code: 3, stderr }
  })
}

test "a comment may hold other text, and end in a spare CR" with scenarios {
  // The UTF-8 of Å ends as that of U+0085 does, and that of … begins as that of U+2028 does.
  with_layout("id: unsigned 8 # Åland…\r\r\n", () => {
    expect run_command("decode layout -", input: "07 # Åland…\r\r\n")
      == CommandResult { stdout: "message 1 (line 1): ok\n  id = 7\n" }
  })
}
