// These tests run the real main on a simulated machine.
import random
import server/scenarios { CommandResult, run_command, start_command, write_file }
import ./made_up { Design }
import ./table_model

// Runs a test's commands on a machine that has this layout in the file "layout".
fn with_layout(source: Str, scene: fn()) {
  scenarios.run(main, autostart: false, files: [("layout", source)], scene)
}

// The result of a run that prints `stdout`, and finds some of its messages damaged.
fn damaged_run(stdout: Str, damaged: Int, of: Int) -> CommandResult {
  CommandResult { exit_code: 1, stdout, stderr: "buoy: damaged messages: {damaged} of {of}\n" }
}

test "check accepts a valid layout" with scenarios {
  with_layout("id: unsigned 8\n", () => {
    expect run_command("check layout") == CommandResult { stdout: "the layout is valid\n" }
  })
}

test "check names the line of a mistake" with scenarios {
  with_layout("id: unsigned 8\nsea signed 8\n", () => {
    expect run_command("check layout")
      == CommandResult { exit_code: 3, stderr: "layout:2: expected ':', but found 'signed'\n" }
  })
}

test "a wrong missing value gets the layout rejected, with its line" with scenarios {
  (source, problem) = each(
    (
      "a: signed 8 missing 127\nb: signed 8 missing 128\n",
      "2: 'signed 8' can't hold the missing value 128",
    ),
    (
      "a: unsigned 8 missing 255\n\nb: unsigned 8 missing -1\n",
      "3: 'unsigned 8' can't hold the missing value -1",
    ),
    (
      "a: unsigned 8 missing 0\nb: unsigned 8 scale 0.1 missing 25.5\n",
      "2: 'missing' takes the stored integer, with no decimal point",
    ),
    (
      "a: unsigned 8 scale 2 missing 255\nb: unsigned 8 missing 255 scale 2\n",
      "2: 'missing' has to come last, and at most once",
    ),
  )
  rejected = CommandResult { exit_code: 3, stderr: "layout:{problem}\n" }
  with_layout(source, () => {
    expect run_command("check layout") == rejected
    expect run_command("decode layout -", input: "0102\n") == rejected
  })
}

test "an empty layout is rejected" with scenarios {
  with_layout("# nothing yet\n", () => {
    expect run_command("check layout")
      == CommandResult { exit_code: 3, stderr: "layout:1: the layout is empty\n" }
  })
}

test "a missing file or a wrong command exits with 2" with scenarios {
  with_layout("id: unsigned 8\n", () => {
    expect run_command("check x")
      == CommandResult { exit_code: 2, stderr: "buoy: \"x\": no such file or folder\n" }
    expect run_command("decode layout x")
      == CommandResult { exit_code: 2, stderr: "buoy: \"x\": no such file or folder\n" }
    expect run_command("")
      == CommandResult { exit_code: 2, stderr: "buoy: a command is needed (see --help)\n" }
    expect run_command("--help").stdout.contains("usage")
  })
}

const two_fields = "id: unsigned 4\nsea: signed 12 scale 0.01 unit \"°C\"\n"

test "decode prints named readings, from a file or standard input" with scenarios {
  messages = "# from the pier\n1FFB\r\n\n 20 7b ee ee # padded"
  stdout = """
    message 1 (line 2): ok
      id = 1
      sea = -0.05 °C
    message 2 (line 4): ok, with 2 bytes left unread
      id = 2
      sea = 1.23 °C

    """
  with_layout(two_fields, () => {
    write_file("messages", messages)
    expect run_command("decode layout messages") == CommandResult { stdout }
    expect run_command("decode layout -", input: messages) == CommandResult { stdout }
    expect run_command("decode layout -", input: "") == CommandResult {}
  })
}

test "damaged messages are reported, and the others still decode" with scenarios {
  stdout = """
    message 1 (line 1): damaged: it ends early: sea needs 12 bits, with 4 left
    message 2 (line 2): ok
      id = 1
      sea = 0.01 °C
    message 3 (line 3): damaged: it has an odd number of hex digits
    message 4 (line 4): damaged: it has a character that isn't a hex digit
    message 5 (line 5): ok
      id = 2
      sea = -20.48 °C

    """
  with_layout(two_fields, () => {
    expect run_command("decode layout -", input: "10\n1001\n100\n10é\n2800\n")
      == damaged_run(stdout, damaged: 3, of: 5)
  })
}

const two_bytes = "a: unsigned 8\nb: unsigned 8\n"

test "hex without its leading zeros is damaged" with scenarios {
  input = "7 1f 3\n07 1f\n0 7 1 f\n071\tf\n  07\t1f03 # 1 2 3\n7 1f\n7 1z 3\n7 1\n"
  stdout = """
    message 1 (line 1): damaged: it has a space inside a byte
    message 2 (line 2): ok
      a = 7
      b = 31
    message 3 (line 3): damaged: it has a space inside a byte
    message 4 (line 4): damaged: it has a space inside a byte
    message 5 (line 5): ok, with 1 byte left unread
      a = 7
      b = 31
    message 6 (line 6): damaged: it has an odd number of hex digits
    message 7 (line 7): damaged: it has a character that isn't a hex digit
    message 8 (line 8): damaged: it has a space inside a byte

    """
  with_layout(two_bytes, () => {
    expect run_command("decode layout -", input: input) == damaged_run(stdout, damaged: 6, of: 8)
  })
}

test "files that start with byte-order marks can be joined" with scenarios {
  input = "\u{feff}0102\n\u{feff}0304\n\u{feff}# day 3\n\u{feff}\n\u{feff}\u{feff} 05 06\n"
  stdout = """
    message 1 (line 1): ok
      a = 1
      b = 2
    message 2 (line 2): ok
      a = 3
      b = 4
    message 3 (line 5): ok
      a = 5
      b = 6

    """
  with_layout(two_bytes, () => {
    expect run_command("decode layout -", input: input) == CommandResult { stdout }
  })
}

test "a mark that isn't at the very start of a line is damage, except in a comment" with scenarios {
  line = each(" \u{feff}0102", "01\u{feff}02", "0102\u{feff}", "\u{feff} \u{feff}# day 3")
  stdout = """
    message 1 (line 2): damaged: it has a character that isn't a hex digit

    """
  with_layout(two_bytes, () => {
    expect run_command("decode layout -", input: "# \u{feff}0102\n{line}\n")
      == damaged_run(stdout, damaged: 1, of: 1)
  })
}

test "a leftover CR at the end of a line is ignored" with scenarios {
  input = "0102\r\r\n\r\r\n0304\r \t\n# note\r\r\n0506\r"
  stdout = """
    message 1 (line 1): ok
      a = 1
      b = 2
    message 2 (line 3): ok
      a = 3
      b = 4
    message 3 (line 5): ok
      a = 5
      b = 6

    """
  with_layout(two_bytes, () => {
    expect run_command("decode layout -", input: input) == CommandResult { stdout }
  })
}

test "table ignores marks and CRs at the edges of a line, and nowhere else" with scenarios {
  input = "0102\r0304\r\n0102\u{feff}0304\n \u{feff}0102\n0102\r# note\n"
    + "\u{feff}7 1f 3\r\r\n\u{feff}07 1f\r\r\n\r"
  stdout = """
    message number,line number,message status,a,b
    1,1,damaged: it has a line break that isn't LF or CR LF,,
    2,2,damaged: it has a character that isn't a hex digit,,
    3,3,damaged: it has a character that isn't a hex digit,,
    4,4,damaged: it has a line break that isn't LF or CR LF,,
    5,5,damaged: it has a space inside a byte,,
    6,6,ok,7,31

    """
  with_layout(two_bytes, () => {
    expect run_command("table layout -", input: input) == damaged_run(stdout, damaged: 5, of: 6)
  })
}

test "a comment doesn't swallow the messages after a lone CR" with scenarios {
  stdout = "message 1 (line 1): damaged: it has a line break that isn't LF or CR LF\n"
  with_layout(two_fields, () => {
    expect run_command("decode layout -", input: "# from the pier\r1001\r2800\r")
      == damaged_run(stdout, damaged: 1, of: 1)
  })
}

test "a comment doesn't swallow the field after a lone CR" with scenarios {
  stderr = "layout:1: this line has a line break that isn't LF or CR LF\n"
  with_layout("# the header\rid: unsigned 4\nsea: signed 12\n", () => {
    expect run_command("decode layout -", input: "1001\n") == CommandResult { exit_code: 3, stderr }
  })
}

// Besides LF, these are all the characters at which Unicode says that a new line starts.
fn each_other_break() -> Text {
  each("\r", "\u{b}", "\u{c}", "\u{85}", "\u{2028}", "\u{2029}")
}

test "no message or field is lost without a word, whatever ends the line before" with scenarios {
  ending = each("#", " # 5 °C ", "") + each_other_break()
  (message, field) = each(("", ""), ("2800", "b: signed 4"))
  rest = each("", " # last\r\n")
  stdout = "message 1 (line 2): damaged: it has a line break that isn't LF or CR LF\n"
  with_layout(two_fields, () => {
    expect run_command("decode layout -", input: "\n{message}{ending}1001{rest}")
      == damaged_run(stdout, damaged: 1, of: 1)

    write_file("layout", "a: signed 4\n{field}{ending}c: signed 4{rest}")
    stderr = "layout:2: this line has a line break that isn't LF or CR LF\n"
    expect run_command("check layout") == CommandResult { exit_code: 3, stderr }
  })
}

test "a comment may hold other text, and end in a spare CR" with scenarios {
  // The UTF-8 of Å ends as that of U+0085 does, and that of … begins as that of U+2028 does.
  with_layout("id: unsigned 8 # Åland…\r\r\n", () => {
    expect run_command("decode layout -", input: "07 # Åland…\r\r\n")
      == CommandResult { stdout: "message 1 (line 1): ok\n  id = 7\n" }
  })
}

// What happens to a message on its way into the file.
type Fate = whole | padded | cut | garbled | lost | commented_out
type Fates = List<Fate> where it.size <= 20

// Returns the message's line in the file, and its status if it should be reported.
fn arrival(edit rng: random.Rng, message: made_up.Message, fate: Fate) -> (Text, Text?) {
  hex = message.hex()
  cut = 1 + rng.below(hex.size - 1)
  match fate {
    :whole => (hex, "ok")
    :padded => ("{hex}a5", "ok, with 1 byte left unread")
    :cut => (hex[..cut], "damaged: {message.damage_if_cut(cut)}")
    :garbled =>
      ("{hex[..cut]}?{hex[cut + 1..]}", "damaged: it has a character that isn't a hex digit")
    :lost => ("", none)
    :commented_out => ("#{hex}", none)
  }
}

// A message that should be reported. `intact` is none if it's damaged.
data Report { number: Int, line: Int, status: Text, intact: made_up.Message? }

data MessageFile { text: Text = "", reports: List<Report> = [] }

// Makes up a line for each fate.
fn MessageFile.random(edit rng: random.Rng, design: Design, fates: [Fate]) -> MessageFile {
  var file = MessageFile {}
  for at, fate in fates {
    message = design.random_message(edit rng)
    (line, reported) = arrival(edit rng, message, fate)
    file.text.add("{line}\n")
    status = reported else continue
    intact = if fate is :whole | :padded { message } else { none }
    file.reports.push(Report { number: file.reports.size + 1, line: at + 1, status, intact })
  }

  file
}

test "whole and damaged messages can come in any order" (seed: u64, fates: Fates) with scenarios {
  var rng = random.new(seed), stdout = ""
  design = Design.random(edit rng)
  file = MessageFile.random(edit rng, design, fates)
  for entry in file.reports {
    stdout.add("message {entry.number} (line {entry.line}): {entry.status}\n")
    if entry.intact is some(message) { stdout.add(message.readings) }
  }

  damaged = file.reports.count(entry => entry.intact is none)
  expected = if damaged == 0 {
    CommandResult { stdout }
  } else {
    damaged_run(stdout, damaged, of: file.reports.size)
  }

  with_layout(design.source(), () => {
    expect run_command("decode layout -", input: file.text) == expected
  })
}

test "a reader that goes away ends the tool with 141" with scenarios {
  with_layout(two_fields, () => {
    write_file("messages", "1001\n")
    process = start_command("decode layout messages")
    process.close_output()
    expect process.wait_for_exit(1m) == 141
  })
}

test "an impossible length or a division by zero damages just that message" with scenarios {
  stdout = """
    message 1 (line 1): damaged: g can't repeat -1 times
    message 2 (line 2): damaged: it makes line 2 of the layout divide by zero
    message 3 (line 3): ok
      n = 1
      g[1].x = 7

    """
  with_layout("n: signed 4\nrepeat g[1 div n] \{ x: unsigned 4 }\n", () => {
    expect run_command("decode layout -", input: "f7\n07\n17\n")
      == damaged_run(stdout, damaged: 2, of: 3)
  })
}

test "a count from just one branch gets the layout rejected before any decoding" with scenarios {
  source = """
    has_profile: unsigned 1
    if has_profile \{
      count: unsigned 3
    }
    repeat profile[count] \{
      depth: unsigned 4
    }
    """
  stderr = "layout:5: 'count' isn't read on every path to here (see line 3)\n"
  with_layout(source, () => {
    // This message does take the branch, and would decode.
    expect run_command("decode layout -", input: "95\n") == CommandResult { exit_code: 3, stderr }
    expect run_command("check layout") == CommandResult { exit_code: 3, stderr }
  })
}

test "a count that may be missing gets the layout rejected before any decoding" with scenarios {
  stderr = "layout:2: 'n' isn't read on every path to here (see line 1, where it may be missing)\n"
  with_layout("n: unsigned 4 missing 15\nrepeat g[n] \{ x: unsigned 4 }\n", () => {
    // This message's count isn't missing, and it would decode.
    for command in ["check layout", "decode layout -", "table layout -"] {
      expect run_command(command, input: "17\n") == CommandResult { exit_code: 3, stderr }
    }
  })
}

const drifter_layout: [u8] = embed "../examples/drifter.layout"
const drifter_messages: [u8] = embed "../examples/drifter.hex"

test "the README's example decodes as it shows" with scenarios {
  stdout = """
    message 1 (line 2): ok
      station = 2041
      latitude = -62.37 deg
      pressure = 987.2 hPa
      has_wind = 1
      wind_speed = 12.25 m/s
      levels = 2
      profile[1].depth = 0.5 m
      profile[1].temperature = -1.72 °C
      profile[2].depth = 25.0 m
      profile[2].temperature = 0.35 °C
    message 2 (line 3): damaged: it ends early: profile[2].depth needs 9 bits, with 6 left
    message 3 (line 4): ok
      station = 2042
      latitude = 48.10 deg
      pressure = 1013.2 hPa
      has_wind = 0
      levels = 0

    """
  with_layout(drifter_layout.utf8_lossy(), () => {
    write_file("messages", drifter_messages)
    expect run_command("decode layout messages") == damaged_run(stdout, damaged: 1, of: 3)
  })
}

test "the README's table is as it shows" with scenarios {
  stdout = """
    message number,line number,message status,station,latitude (deg),pressure (hPa),has_wind,wind_speed (m/s),levels,profile round,profile.depth (m),profile.temperature (°C)
    1,2,ok,2041,-62.37,987.2,1,12.25,2,1,0.5,-1.72
    1,2,ok,2041,-62.37,987.2,1,12.25,2,2,25.0,0.35
    2,3,"damaged: it ends early: profile[2].depth needs 9 bits, with 6 left",,,,,,,,,
    3,4,ok,2042,48.10,1013.2,0,,0,,,

    """
  with_layout(drifter_layout.utf8_lossy(), () => {
    write_file("messages", drifter_messages)
    expect run_command("table layout messages --group profile")
      == damaged_run(stdout, damaged: 1, of: 3)
  })
}

const profile_layout = """
  station: unsigned 8
  has_wind: unsigned 4
  levels: unsigned 4
  if has_wind \{ wind: unsigned 8 scale 0.25 unit "m/s" }
  repeat profile[levels] \{
    depth: unsigned 4 scale 5 unit "m"
    temp: signed 12 scale 0.01 unit "°C"
  }
  battery: unsigned 8 scale 0.1 unit "V"
  """
const profile_messages = "# pier\n07 12 31 1F54 5023 7D\n08 02 1F54 50\n\n09 00 78 0000\n"

test "table gives each message a row" with scenarios {
  stdout = """
    message number,line number,message status,station,has_wind,levels,wind (m/s),battery (V)
    1,2,ok,7,1,2,12.25,12.5
    2,3,"damaged: it ends early: profile[2].temp needs 12 bits, with 4 left",,,,,
    3,5,"ok, with 2 bytes left unread",9,0,0,,12.0

    """
  with_layout(profile_layout, () => {
    write_file("messages", profile_messages)
    expect run_command("table layout messages") == damaged_run(stdout, damaged: 1, of: 3)
  })
}

test "table gives each round of the group a row" with scenarios {
  stdout = """
    message number,line number,message status,station,has_wind,levels,wind (m/s),profile round,profile.depth (m),profile.temp (°C),battery (V)
    1,2,ok,7,1,2,12.25,1,5,-1.72,12.5
    1,2,ok,7,1,2,12.25,2,25,0.35,12.5
    2,3,"damaged: it ends early: profile[2].temp needs 12 bits, with 4 left",,,,,,,,
    3,5,"ok, with 2 bytes left unread",9,0,0,,,,,12.0

    """
  with_layout(profile_layout, () => {
    expect run_command("table layout - --group profile", input: profile_messages)
      == damaged_run(stdout, damaged: 1, of: 3)
  })
}

const casts_layout = """
  casts: unsigned 8
  repeat cast[casts] \{
    n: unsigned 8
    repeat level[n] \{
      salty: unsigned 1
      depth: unsigned 7 unit "m"
      if salty \{ salt: unsigned 8 scale 0.1 offset 20 }
    }
    tilt: signed 8
  }
  repeat cell[2] \{ volts: unsigned 4 }
  """
const casts_messages = "03 02 8596 0A FF 00 02 01 14 03 CD\n00 CD\n00\n"

test "a table of an inner group shows the groups around it" with scenarios {
  stdout = """
    message number,line number,message status,casts,cast round,cast.n,cast.level round,cast.level.salty,cast.level.depth (m),cast.level.salt,cast.tilt
    1,1,ok,3,1,2,1,1,5,35.0,-1
    1,1,ok,3,1,2,2,0,10,,-1
    1,1,ok,3,2,0,,,,,2
    1,1,ok,3,3,1,1,0,20,,3
    2,2,ok,0,,,,,,,
    3,3,"damaged: it ends early: cell[1].volts needs 4 bits, with 0 left",,,,,,,,

    """
  with_layout(casts_layout, () => {
    write_file("messages", casts_messages)
    expect run_command("table layout messages --group cast.level")
      == damaged_run(stdout, damaged: 1, of: 3)
  })
}

test "a table of an outer group leaves out the groups inside it" with scenarios {
  stdout = """
    message number,line number,message status,casts,cast round,cast.n,cast.tilt
    1,1,ok,3,1,2,-1
    1,1,ok,3,2,0,2
    1,1,ok,3,3,1,3
    2,2,ok,0,,,
    3,3,"damaged: it ends early: cell[1].volts needs 4 bits, with 0 left",,,,

    """
  with_layout(casts_layout, () => {
    write_file("messages", casts_messages)
    expect run_command("table layout messages --group cast")
      == damaged_run(stdout, damaged: 1, of: 3)
  })
}

test "a table with no messages still has its headings" with scenarios {
  stdout = """
    message number,line number,message status,casts,cell round,cell.volts

    """
  with_layout(casts_layout, () => {
    write_file("messages", "# nothing yet\n")
    expect run_command("table layout messages --group cell") == CommandResult { stdout }
  })
}

test "groups with one name in different branches count as one" with scenarios {
  source = """
    status: unsigned 8
    if status == 0 \{
      repeat s[1] \{ speed: unsigned 8 unit "m/s" }
    } else if status == 1 \{
      repeat s[2] \{ speed: unsigned 4 unit "kn, gust" }
    } else if status == 2 \{
      repeat s[1] \{ speed: unsigned 8 scale 0.5 unit "m/s" }
    }
    line: unsigned 8 unit ""
    """
  stdout = """
    message number,line number,message status,status,s round,s.speed (m/s),"s.speed (kn, gust)",line
    1,1,ok,0,1,10,,1
    2,2,ok,1,1,,3,2
    2,2,ok,1,2,,4,2
    3,3,ok,2,1,2.5,,3
    4,4,ok,3,,,,4

    """
  with_layout(source, () => {
    write_file("messages", "000A01\n013402\n020503\n0304\n")
    expect run_command("table layout messages --group s") == CommandResult { stdout }
  })
}

test "a round with no readings gets no row" with scenarios {
  stdout = """
    message number,line number,message status,n,slot round,end
    1,1,ok,2,,-2

    """
  with_layout("n: unsigned 8\nrepeat slot[n] \{ spare 8 }\nend: signed 8\n", () => {
    write_file("messages", "02AABBFE\n")
    expect run_command("table layout messages --group slot") == CommandResult { stdout }
  })
}

test "an unknown group is named, along with the layout's groups" with scenarios {
  with_layout(casts_layout, () => {
    write_file("messages", casts_messages)
    expect run_command("table layout messages --group level") == CommandResult {
      exit_code: 2,
      stderr: "buoy: no group is named 'level' (the layout has cast, cast.level, cell)\n",
    }

    write_file("layout", two_fields)
    expect run_command("table layout messages --group=") == CommandResult {
      exit_code: 2,
      stderr: "buoy: no group is named '' (the layout has no groups)\n",
    }
  })
}

test "table prints no headings if the messages are missing or the layout is rejected"
    with scenarios {
  with_layout(two_fields, () => {
    expect run_command("table layout x")
      == CommandResult { exit_code: 2, stderr: "buoy: \"x\": no such file or folder\n" }

    write_file("layout", "repeat g[n] \{ x: signed 8 }\n")
    expect run_command("table layout - --group other", input: "00\n")
      == CommandResult { exit_code: 3, stderr: "layout:1: no field is named 'n'\n" }
  })
}

const sensors_layout = """
  station: unsigned 8
  pressure: unsigned 11 scale 0.1 offset 850 unit "hPa" missing 2047
  sst: unsigned 12 scale 0.01 offset -5 unit "°C" missing 4095
  drogue: unsigned 1
  """
const sensors_messages = "07CC120D\n07FFF210\n07FFDFFF\n07FFFFFF\n07FFFF\n"

test "decode prints no line for a missing field" with scenarios {
  stdout = """
    message 1 (line 1): ok
      station = 7
      pressure = 1013.2 hPa
      sst = 18.10 °C
      drogue = 1
    message 2 (line 2): ok
      station = 7
      sst = 18.12 °C
      drogue = 0
    message 3 (line 3): ok
      station = 7
      pressure = 1054.6 hPa
      drogue = 1
    message 4 (line 4): ok
      station = 7
      drogue = 1
    message 5 (line 5): damaged: it ends early: sst needs 12 bits, with 5 left

    """
  with_layout(sensors_layout, () => {
    expect run_command("decode layout -", input: sensors_messages)
      == damaged_run(stdout, damaged: 1, of: 5)
  })
}

test "a missing field keeps its column, and its cell is empty" with scenarios {
  stdout = """
    message number,line number,message status,station,pressure (hPa),sst (°C),drogue
    1,1,ok,7,1013.2,18.10,1
    2,2,ok,7,,18.12,0
    3,3,ok,7,1054.6,,1
    4,4,ok,7,,,1
    5,5,"damaged: it ends early: sst needs 12 bits, with 5 left",,,,

    """
  with_layout(sensors_layout, () => {
    expect run_command("table layout -", input: sensors_messages)
      == damaged_run(stdout, damaged: 1, of: 5)
  })
}

test "a message whose fields are all missing is still ok" with scenarios {
  source = """
    tilt: signed 8 missing -128
    roll: signed 4 missing -1
    missing: unsigned 4 scale 2 missing +4
    clock: unsigned 64 missing 18446744073709551615
    """
  input = "80F4FFFFFFFFFFFFFFFF\nFF82FFFFFFFFFFFFFFFE\n80F4FFFFFFFFFFFFFFFF00\n"
  stdout = """
    message 1 (line 1): ok
    message 2 (line 2): ok
      tilt = -1
      roll = -8
      missing = 4
      clock = 18446744073709551614
    message 3 (line 3): ok, with 1 byte left unread

    """
  with_layout(source, () => {
    expect run_command("decode layout -", input: input) == CommandResult { stdout }
  })
}

test "a round whose fields are all missing has no row, and the rest keep their numbers"
    with scenarios {
  source = """
    n: unsigned 8
    repeat level[n] \{
      temp: signed 8 scale 0.5 unit "°C" missing -128
      salt: unsigned 8 scale 0.1 offset 20 missing 0
    }
    battery: unsigned 8 scale 0.1 unit "V" missing 255
    """
  stdout = """
    message number,line number,message status,n,level round,level.temp (°C),level.salt,battery (V)
    1,1,ok,4,1,10.0,35.0,12.5
    1,1,ok,4,2,,35.1,12.5
    1,1,ok,4,4,-1.5,,12.5
    2,2,ok,2,,,,

    """
  with_layout(source, () => {
    write_file("messages", "04 1496 8097 8000 FD00 7D\n02 8000 8000 FF\n")
    expect run_command("table layout messages --group level") == CommandResult { stdout }
  })
}

test "a table of any group holds just what the buoy sent" (seed: u64, fates: Fates) with scenarios {
  var rng = random.new(seed), design = Design.random(edit rng)

  // Few designs have nested groups, so half of the runs wait for one that does.
  wants_nesting = rng.below(2) == 0
  while wants_nesting and not table_model.groups(design).any(name => name.has('.')) {
    design = Design.random(edit rng)
  }

  group = try rng.choice(table_model.groups(design))
  headings = table_model.headings(design, group)
  file = MessageFile.random(edit rng, design, fates)
  var stdout = table_model.line(headings)
  for entry in file.reports {
    var first = Map<Text, Text>()
    first["message number"] = "{entry.number}"
    first["line number"] = "{entry.line}"
    first["message status"] = entry.status
    sent = entry.intact?.sent else made_up.Sent {}
    for row in table_model.rows(sent, "", group, first) {
      stdout.add(table_model.line(headings.map(heading => row.get(heading) else "")))
    }
  }

  option = if group == "" { "" } else { " --group {group}" }
  with_layout(design.source(), () => {
    decoded = run_command("decode layout -", input: file.text)
    expect run_command("table layout -{option}", input: file.text)
      == CommandResult { ..decoded, stdout }
  })
}
