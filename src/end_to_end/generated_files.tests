// Made-up layouts, each with a file that mixes whole and damaged messages.
import random
import server/scenarios { CommandResult, run_command }
import /src/made_up { Design }
import /src/table_model
import ./machine { damaged_run, with_layout }

// What happens to a message on its way into the file.
type Fate = whole | padded | cut | garbled | lost | commented_out
type Fates = List<Fate> where it.size <= 20

// Returns the message's line in the file, and its status if it should be reported.
fn arrival(edit rng: random.Rng, message: made_up.Message, fate: Fate) -> (Text, Text?) {
  hex = message.hex()
  cut = 1 + rng.below(hex.size - 1)
  match fate {
    :whole => (hex, "ok")
    :padded => ("{hex}a5", "ok, with 1 byte left unread")
    :cut => (hex[..cut], "damaged: {message.damage_if_cut(cut)}")
    :garbled =>
      ("{hex[..cut]}?{hex[cut + 1..]}", "damaged: it has a character that isn't a hex digit")
    :lost => ("", none)
    :commented_out => ("#{hex}", none)
  }
}

// A message that should be reported. `intact` is none if it's damaged.
data Report { number: Int, line: Int, status: Text, intact: made_up.Message? }

data MessageFile { text: Text = "", reports: List<Report> = [] }

// Makes up a line for each fate.
fn MessageFile.random(edit rng: random.Rng, design: Design, fates: [Fate]) -> MessageFile {
  var file = MessageFile {}
  for at, fate in fates {
    message = design.random_message(edit rng)
    (line, reported) = arrival(edit rng, message, fate)
    file.text.add("{line}\n")
    status = reported else continue
    intact = if fate is :whole | :padded { message } else { none }
    file.reports.push(Report { number: file.reports.size + 1, line: at + 1, status, intact })
  }

  file
}

test "whole and damaged messages can come in any order" (seed: u64, fates: Fates) with scenarios {
  var rng = random.new(seed), stdout = ""
  design = Design.random(edit rng)
  file = MessageFile.random(edit rng, design, fates)
  for entry in file.reports {
    stdout.add("message {entry.number} (line {entry.line}): {entry.status}\n")
    if entry.intact is some(message) { stdout.add(message.readings) }
  }

  damaged = file.reports.count(entry => entry.intact is none)
  expected = if damaged == 0 {
    CommandResult { stdout }
  } else {
    damaged_run(stdout, damaged, of: file.reports.size)
  }

  with_layout(design.source(), () => {
    expect run_command("decode layout -", input: file.text) == expected
  })
}

test "a table of any group holds just what the buoy sent" (seed: u64, fates: Fates) with scenarios {
  var rng = random.new(seed), design = Design.random(edit rng)

  // Few designs have nested groups, so half of the runs wait for one that does.
  wants_nesting = rng.below(2) == 0
  while wants_nesting and not table_model.groups(design).any(name => name.has('.')) {
    design = Design.random(edit rng)
  }

  group = try rng.choice(table_model.groups(design))
  headings = table_model.headings(design, group)
  file = MessageFile.random(edit rng, design, fates)
  var stdout = table_model.line(headings)
  for entry in file.reports {
    var first = Map<Text, Text>()
    first["message number"] = "{entry.number}"
    first["line number"] = "{entry.line}"
    first["message status"] = entry.status
    sent = entry.intact?.sent else made_up.Sent {}
    for row in table_model.rows(sent, "", group, first) {
      stdout.add(table_model.line(headings.map(heading => row.get(heading) else "")))
    }
  }

  option = if group == "" { "" } else { " --group {group}" }
  with_layout(design.source(), () => {
    decoded = run_command("decode layout -", input: file.text)
    expect run_command("table layout -{option}", input: file.text)
      == CommandResult { ..decoded, stdout }
  })
}
