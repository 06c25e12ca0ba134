// The command line, `check`, `decode` and the README's examples. end_to_end/ has the other topics.
import server/scenarios { CommandResult, run_command, start_command, write_file }
import ./end_to_end/machine { damaged_run, two_fields, with_layout }

test "check accepts a valid layout" with scenarios {
  with_layout("id: unsigned 8\n", () => {
    expect run_command("check layout") == CommandResult { stdout: "the layout is valid\n" }
  })
}

test "check names the line of a mistake" with scenarios {
  with_layout("id: unsigned 8\nsea signed 8\n", () => {
    expect run_command("check layout")
      == CommandResult { exit_code: 3, stderr: "layout:2: expected ':', but found 'signed'\n" }
  })
}

test "an empty layout is rejected" with scenarios {
  with_layout("# nothing yet\n", () => {
    expect run_command("check layout")
      == CommandResult { exit_code: 3, stderr: "layout:1: the layout is empty\n" }
  })
}

test "a missing file or a wrong command exits with 2" with scenarios {
  with_layout("id: unsigned 8\n", () => {
    expect run_command("check x")
      == CommandResult { exit_code: 2, stderr: "buoy: \"x\": no such file or folder\n" }
    expect run_command("decode layout x")
      == CommandResult { exit_code: 2, stderr: "buoy: \"x\": no such file or folder\n" }
    expect run_command("")
      == CommandResult { exit_code: 2, stderr: "buoy: a command is needed (see --help)\n" }
    expect run_command("--help").stdout.contains("usage")
  })
}

test "decode prints named readings, from a file or standard input" with scenarios {
  messages = "# from the pier\n1FFB\r\n\n 20 7b ee ee # padded"
  stdout = """
    message 1 (line 2): ok
      id = 1
      sea = -0.05 °C
    message 2 (line 4): ok, with 2 bytes left unread
      id = 2
      sea = 1.23 °C

    """
  with_layout(two_fields, () => {
    write_file("messages", messages)
    expect run_command("decode layout messages") == CommandResult { stdout }
    expect run_command("decode layout -", input: messages) == CommandResult { stdout }
    expect run_command("decode layout -", input: "") == CommandResult {}
  })
}

test "a wide, negative field across bytes is scaled exactly" with scenarios {
  source = """
    spare 3
    t: signed 66 scale 0.001 offset -273.15 unit "°C"
    v: signed 3 scale -0.25 offset 1.5
    """
  input = "F00000000000000004\n1FFFFFFFFFFFFFFFFB\n"
  stdout = """
    message 1 (line 1): ok
      t = -36893488147419376.382 °C
      v = 2.50
    message 2 (line 2): ok
      t = -273.151 °C
      v = 0.75

    """
  with_layout(source, () => {
    expect run_command("decode layout -", input: input) == CommandResult { stdout }
  })
}

test "damaged messages are reported, and the others still decode" with scenarios {
  stdout = """
    message 1 (line 1): damaged: it ends early: sea needs 12 bits, with 4 left
    message 2 (line 2): ok
      id = 1
      sea = 0.01 °C
    message 3 (line 3): damaged: it has an odd number of hex digits
    message 4 (line 4): damaged: it has a character that isn't a hex digit
    message 5 (line 5): ok
      id = 2
      sea = -20.48 °C

    """
  with_layout(two_fields, () => {
    expect run_command("decode layout -", input: "10\n1001\n100\n10é\n2800\n")
      == damaged_run(stdout, damaged: 3, of: 5)
  })
}

test "a reader that goes away ends the tool with 141" with scenarios {
  with_layout(two_fields, () => {
    write_file("messages", "1001\n")
    process = start_command("decode layout messages")
    process.close_output()
    expect process.wait_for_exit(1m) == 141
  })
}

test "an impossible length or a division by zero damages just that message" with scenarios {
  stdout = """
    message 1 (line 1): damaged: g can't repeat -1 times
    message 2 (line 2): damaged: it makes line 2 of the layout divide by zero
    message 3 (line 3): ok
      n = 1
      g[1].x = 7

    """
  with_layout("n: signed 4\nrepeat g[1 div n] \{ x: unsigned 4 }\n", () => {
    expect run_command("decode layout -", input: "f7\n07\n17\n")
      == damaged_run(stdout, damaged: 2, of: 3)
  })
}

test "a scaled count has to come out whole and not negative" with scenarios {
  source = """
    n: signed 4 scale 0.5
    d: unsigned 4
    if 6 div d > 2 \{ flag: unsigned 8 }
    repeat g[n] \{ x: signed 4 }
    """
  input = "42 01 7F\n13\nE3\n20\n03\n"
  stdout = """
    message 1 (line 1): ok
      n = 2.0
      d = 2
      flag = 1
      g[1].x = 7
      g[2].x = -1
    message 2 (line 2): damaged: g can't repeat 0.5 times
    message 3 (line 3): damaged: g can't repeat -1.0 times
    message 4 (line 4): damaged: it makes line 3 of the layout divide by zero
    message 5 (line 5): ok
      n = 0.0
      d = 3

    """
  with_layout(source, () => {
    expect run_command("decode layout -", input: input) == damaged_run(stdout, damaged: 3, of: 5)
  })
}

test "a count that's read in every branch is accepted" with scenarios {
  source = """
    mode: unsigned 2
    if mode == 0 \{
      n: unsigned 2
    } else if mode == 1 \{
      n: unsigned 6
    } else \{
      n: unsigned 4 offset 1
    }
    repeat g[n] \{ x: signed 8 }
    """
  with_layout(source, () => {
    expect run_command("check layout") == CommandResult { stdout: "the layout is valid\n" }
  })
}

test "a count from just one branch gets the layout rejected before any decoding" with scenarios {
  source = """
    has_profile: unsigned 1
    if has_profile \{
      count: unsigned 3
    }
    repeat profile[count] \{
      depth: unsigned 4
    }
    """
  stderr = "layout:5: 'count' isn't read on every path to here (see line 3)\n"
  with_layout(source, () => {
    // This message does take the branch, and would decode.
    expect run_command("decode layout -", input: "95\n") == CommandResult { exit_code: 3, stderr }
    expect run_command("check layout") == CommandResult { exit_code: 3, stderr }
  })
}

const drifter_layout: [u8] = embed "../examples/drifter.layout"
const drifter_messages: [u8] = embed "../examples/drifter.hex"

test "the README's example decodes as it shows" with scenarios {
  stdout = """
    message 1 (line 2): ok
      station = 2041
      latitude = -62.37 deg
      pressure = 987.2 hPa
      has_wind = 1
      wind_speed = 12.25 m/s
      levels = 2
      profile[1].depth = 0.5 m
      profile[1].temperature = -1.72 °C
      profile[2].depth = 25.0 m
      profile[2].temperature = 0.35 °C
    message 2 (line 3): damaged: it ends early: profile[2].depth needs 9 bits, with 6 left
    message 3 (line 4): ok
      station = 2042
      latitude = 48.10 deg
      pressure = 1013.2 hPa
      has_wind = 0
      levels = 0

    """
  with_layout(drifter_layout.utf8_lossy(), () => {
    write_file("messages", drifter_messages)
    expect run_command("decode layout messages") == damaged_run(stdout, damaged: 1, of: 3)
  })
}

test "the README's table is as it shows" with scenarios {
  stdout = """
    message number,line number,message status,station,latitude (deg),pressure (hPa),has_wind,wind_speed (m/s),levels,profile round,profile.depth (m),profile.temperature (°C)
    1,2,ok,2041,-62.37,987.2,1,12.25,2,1,0.5,-1.72
    1,2,ok,2041,-62.37,987.2,1,12.25,2,2,25.0,0.35
    2,3,"damaged: it ends early: profile[2].depth needs 9 bits, with 6 left",,,,,,,,,
    3,4,ok,2042,48.10,1013.2,0,,0,,,

    """
  with_layout(drifter_layout.utf8_lossy(), () => {
    write_file("messages", drifter_messages)
    expect run_command("table layout messages --group profile")
      == damaged_run(stdout, damaged: 1, of: 3)
  })
}
