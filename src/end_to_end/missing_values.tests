// What each command does with a field that has `missing`.
import server/scenarios { CommandResult, run_command, write_file }
import ./machine { damaged_run, with_layout }

test "a wrong missing value gets the layout rejected, with its line" with scenarios {
  (source, problem) = each(
    (
      "a: signed 8 missing 127\nb: signed 8 missing 128\n",
      "2: 'signed 8' can't hold the missing value 128",
    ),
    (
      "a: unsigned 8 missing 255\n\nb: unsigned 8 missing -1\n",
      "3: 'unsigned 8' can't hold the missing value -1",
    ),
    (
      "a: unsigned 8 missing 0\nb: unsigned 8 scale 0.1 missing 25.5\n",
      "2: 'missing' takes the stored integer, with no decimal point",
    ),
    (
      "a: unsigned 8 scale 2 missing 255\nb: unsigned 8 missing 255 scale 2\n",
      "2: 'missing' has to come last, and at most once",
    ),
  )
  rejected = CommandResult { exit_code: 3, stderr: "layout:{problem}\n" }
  with_layout(source, () => {
    expect run_command("check layout") == rejected
    expect run_command("decode layout -", input: "0102\n") == rejected
  })
}

test "a count that may be missing gets the layout rejected before any decoding" with scenarios {
  stderr = "layout:2: 'n' isn't read on every path to here (see line 1, where it may be missing)\n"
  with_layout("n: unsigned 4 missing 15\nrepeat g[n] \{ x: unsigned 4 }\n", () => {
    // This message's count isn't missing, and it would decode.
    for command in ["check layout", "decode layout -", "table layout -"] {
      expect run_command(command, input: "17\n") == CommandResult { exit_code: 3, stderr }
    }
  })
}

const sensors_layout = """
  station: unsigned 8
  pressure: unsigned 11 scale 0.1 offset 850 unit "hPa" missing 2047
  sst: unsigned 12 scale 0.01 offset -5 unit "°C" missing 4095
  drogue: unsigned 1
  """
const sensors_messages = "07CC120D\n07FFF210\n07FFDFFF\n07FFFFFF\n07FFFF\n"

test "decode prints no line for a missing field" with scenarios {
  stdout = """
    message 1 (line 1): ok
      station = 7
      pressure = 1013.2 hPa
      sst = 18.10 °C
      drogue = 1
    message 2 (line 2): ok
      station = 7
      sst = 18.12 °C
      drogue = 0
    message 3 (line 3): ok
      station = 7
      pressure = 1054.6 hPa
      drogue = 1
    message 4 (line 4): ok
      station = 7
      drogue = 1
    message 5 (line 5): damaged: it ends early: sst needs 12 bits, with 5 left

    """
  with_layout(sensors_layout, () => {
    expect run_command("decode layout -", input: sensors_messages)
      == damaged_run(stdout, damaged: 1, of: 5)
  })
}

test "a missing field keeps its column, and its cell is empty" with scenarios {
  stdout = """
    message number,line number,message status,station,pressure (hPa),sst (°C),drogue
    1,1,ok,7,1013.2,18.10,1
    2,2,ok,7,,18.12,0
    3,3,ok,7,1054.6,,1
    4,4,ok,7,,,1
    5,5,"damaged: it ends early: sst needs 12 bits, with 5 left",,,,

    """
  with_layout(sensors_layout, () => {
    expect run_command("table layout -", input: sensors_messages)
      == damaged_run(stdout, damaged: 1, of: 5)
  })
}

test "a message whose fields are all missing is still ok" with scenarios {
  source = """
    tilt: signed 8 missing -128
    roll: signed 4 missing -1
    missing: unsigned 4 scale 2 missing +4
    clock: unsigned 64 missing 18446744073709551615
    """
  input = "80F4FFFFFFFFFFFFFFFF\nFF82FFFFFFFFFFFFFFFE\n80F4FFFFFFFFFFFFFFFF00\n"
  stdout = """
    message 1 (line 1): ok
    message 2 (line 2): ok
      tilt = -1
      roll = -8
      missing = 4
      clock = 18446744073709551614
    message 3 (line 3): ok, with 1 byte left unread

    """
  with_layout(source, () => {
    expect run_command("decode layout -", input: input) == CommandResult { stdout }
  })
}

test "a round whose fields are all missing has no row, and the rest keep their numbers"
    with scenarios {
  source = """
    n: unsigned 8
    repeat level[n] \{
      temp: signed 8 scale 0.5 unit "°C" missing -128
      salt: unsigned 8 scale 0.1 offset 20 missing 0
    }
    battery: unsigned 8 scale 0.1 unit "V" missing 255
    """
  stdout = """
    message number,line number,message status,n,level round,level.temp (°C),level.salt,battery (V)
    1,1,ok,4,1,10.0,35.0,12.5
    1,1,ok,4,2,,35.1,12.5
    1,1,ok,4,4,-1.5,,12.5
    2,2,ok,2,,,,

    """
  with_layout(source, () => {
    write_file("messages", "04 1496 8097 8000 FD00 7D\n02 8000 8000 FF\n")
    expect run_command("table layout messages --group level") == CommandResult { stdout }
  })
}
