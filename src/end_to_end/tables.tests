// The rows and columns that `table` prints, and when it prints none.
import server/scenarios { CommandResult, run_command, write_file }
import ./machine { damaged_run, two_fields, with_layout }

const profile_layout = """
  station: unsigned 8
  has_wind: unsigned 4
  levels: unsigned 4
  if has_wind \{ wind: unsigned 8 scale 0.25 unit "m/s" }
  repeat profile[levels] \{
    depth: unsigned 4 scale 5 unit "m"
    temp: signed 12 scale 0.01 unit "°C"
  }
  battery: unsigned 8 scale 0.1 unit "V"
  """
const profile_messages = "# pier\n07 12 31 1F54 5023 7D\n08 02 1F54 50\n\n09 00 78 0000\n"

test "table gives each message a row" with scenarios {
  stdout = """
    message number,line number,message status,station,has_wind,levels,wind (m/s),battery (V)
    1,2,ok,7,1,2,12.25,12.5
    2,3,"damaged: it ends early: profile[2].temp needs 12 bits, with 4 left",,,,,
    3,5,"ok, with 2 bytes left unread",9,0,0,,12.0

    """
  with_layout(profile_layout, () => {
    write_file("messages", profile_messages)
    expect run_command("table layout messages") == damaged_run(stdout, damaged: 1, of: 3)
  })
}

test "table gives each round of the group a row" with scenarios {
  stdout = """
    message number,line number,message status,station,has_wind,levels,wind (m/s),profile round,profile.depth (m),profile.temp (°C),battery (V)
    1,2,ok,7,1,2,12.25,1,5,-1.72,12.5
    1,2,ok,7,1,2,12.25,2,25,0.35,12.5
    2,3,"damaged: it ends early: profile[2].temp needs 12 bits, with 4 left",,,,,,,,
    3,5,"ok, with 2 bytes left unread",9,0,0,,,,,12.0

    """
  with_layout(profile_layout, () => {
    expect run_command("table layout - --group profile", input: profile_messages)
      == damaged_run(stdout, damaged: 1, of: 3)
  })
}

const casts_layout = """
  casts: unsigned 8
  repeat cast[casts] \{
    n: unsigned 8
    repeat level[n] \{
      salty: unsigned 1
      depth: unsigned 7 unit "m"
      if salty \{ salt: unsigned 8 scale 0.1 offset 20 }
    }
    tilt: signed 8
  }
  repeat cell[2] \{ volts: unsigned 4 }
  """
const casts_messages = "03 02 8596 0A FF 00 02 01 14 03 CD\n00 CD\n00\n"

test "a table of an inner group shows the groups around it" with scenarios {
  stdout = """
    message number,line number,message status,casts,cast round,cast.n,cast.level round,cast.level.salty,cast.level.depth (m),cast.level.salt,cast.tilt
    1,1,ok,3,1,2,1,1,5,35.0,-1
    1,1,ok,3,1,2,2,0,10,,-1
    1,1,ok,3,2,0,,,,,2
    1,1,ok,3,3,1,1,0,20,,3
    2,2,ok,0,,,,,,,
    3,3,"damaged: it ends early: cell[1].volts needs 4 bits, with 0 left",,,,,,,,

    """
  with_layout(casts_layout, () => {
    write_file("messages", casts_messages)
    expect run_command("table layout messages --group cast.level")
      == damaged_run(stdout, damaged: 1, of: 3)
  })
}

test "a table of an outer group leaves out the groups inside it" with scenarios {
  stdout = """
    message number,line number,message status,casts,cast round,cast.n,cast.tilt
    1,1,ok,3,1,2,-1
    1,1,ok,3,2,0,2
    1,1,ok,3,3,1,3
    2,2,ok,0,,,
    3,3,"damaged: it ends early: cell[1].volts needs 4 bits, with 0 left",,,,

    """
  with_layout(casts_layout, () => {
    write_file("messages", casts_messages)
    expect run_command("table layout messages --group cast")
      == damaged_run(stdout, damaged: 1, of: 3)
  })
}

test "a table with no messages still has its headings" with scenarios {
  stdout = """
    message number,line number,message status,casts,cell round,cell.volts

    """
  with_layout(casts_layout, () => {
    write_file("messages", "# nothing yet\n")
    expect run_command("table layout messages --group cell") == CommandResult { stdout }
  })
}

test "groups with one name in different branches count as one" with scenarios {
  source = """
    status: unsigned 8
    if status == 0 \{
      repeat s[1] \{ speed: unsigned 8 unit "m/s" }
    } else if status == 1 \{
      repeat s[2] \{ speed: unsigned 4 unit "kn, gust" }
    } else if status == 2 \{
      repeat s[1] \{ speed: unsigned 8 scale 0.5 unit "m/s" }
    }
    line: unsigned 8 unit ""
    """
  stdout = """
    message number,line number,message status,status,s round,s.speed (m/s),"s.speed (kn, gust)",line
    1,1,ok,0,1,10,,1
    2,2,ok,1,1,,3,2
    2,2,ok,1,2,,4,2
    3,3,ok,2,1,2.5,,3
    4,4,ok,3,,,,4

    """
  with_layout(source, () => {
    write_file("messages", "000A01\n013402\n020503\n0304\n")
    expect run_command("table layout messages --group s") == CommandResult { stdout }
  })
}

test "a round with no readings gets no row" with scenarios {
  stdout = """
    message number,line number,message status,n,slot round,end
    1,1,ok,2,,-2

    """
  with_layout("n: unsigned 8\nrepeat slot[n] \{ spare 8 }\nend: signed 8\n", () => {
    write_file("messages", "02AABBFE\n")
    expect run_command("table layout messages --group slot") == CommandResult { stdout }
  })
}

test "an unknown group is named, along with the layout's groups" with scenarios {
  with_layout(casts_layout, () => {
    write_file("messages", casts_messages)
    expect run_command("table layout messages --group level") == CommandResult {
      exit_code: 2,
      stderr: "buoy: no group is named 'level' (the layout has cast, cast.level, cell)\n",
    }

    write_file("layout", two_fields)
    expect run_command("table layout messages --group=") == CommandResult {
      exit_code: 2,
      stderr: "buoy: no group is named '' (the layout has no groups)\n",
    }
  })
}

test "table prints no headings if the messages are missing or the layout is rejected"
    with scenarios {
  with_layout(two_fields, () => {
    expect run_command("table layout x")
      == CommandResult { exit_code: 2, stderr: "buoy: \"x\": no such file or folder\n" }

    write_file("layout", "repeat g[n] \{ x: signed 8 }\n")
    expect run_command("table layout - --group other", input: "00\n")
      == CommandResult { exit_code: 3, stderr: "layout:1: no field is named 'n'\n" }
  })
}
