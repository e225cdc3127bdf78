// These tests run the real main on a simulated machine, and cover its options, files and exit
// codes. Those in end_to_end/ use the helpers here, and have a file for each kind of rule.
import json
import server/scenarios { CommandResult, run_command, start_command }
import ./drawn_missions { Shape, random_mission }
import ./lab_file { Antenna, Command, LabFile, Lot, Satellite, pass }
import ./sample_files { as_filed, file_of }

const readme: Str = embed "../README.md"
const readme_mission: Str = embed "../examples/one_pass.json"
const morning: Str = embed "../examples/morning.json"
const morning_plan: Str = embed "../examples/morning.txt"

fn with_tool(scene: fn()) {
  scenarios.run(main, autostart: false, files: [("morning.json", morning)], scene)
}

// Runs the tool once, on a machine of its own.
pub fn run(lab: LabFile, options: Str = "") -> CommandResult {
  var outcome = CommandResult {}
  with_tool(() => { outcome = run_command(options, input: lab.as_json()) })
  outcome
}

pub fn text_plan(lab: LabFile, exit_code: Int = 0) -> Text {
  outcome = run(lab)
  expect outcome.exit_code == exit_code
  outcome.stdout
}

// Returns a line for each contact of the JSON plan, and then for each missed command.
pub fn outline(lab: LabFile, exit_code: Int = 0, effort: Effort? = none) -> List<Text> {
  option = effort.map(chosen => " --effort {chosen}") else ""
  outcome = run(lab, "--json{option}")
  expect outcome.exit_code == exit_code

  output = json.parse(outcome.stdout)
  var lines = List<Text>()
  for contact in output.at("contacts").items() {
    what = contact.at("command").opt_text() else "{contact.at("bytes").int()} bytes"
    lines.push("{contact.at("start").text()[11..19]} to {contact.at("end").text()[11..19]} {what}")
  }

  for miss in output.at("missed_commands").items() {
    lines.push("{miss.at("name").text()}: {miss.at("reason").text()}")
  }

  lines
}

test "plans the example, from a file or from standard input" with scenarios {
  with_tool(() => {
    expect run_command("morning.json") == CommandResult { stdout: morning_plan }
    expect run_command("", input: morning) == CommandResult { stdout: morning_plan }
  })
}

test "README.md shows its example's file, and the plan that's printed for it" with scenarios {
  with_tool(() => {
    outcome = run_command("", input: readme_mission)
    expect outcome.exit_code == 0
    expect readme.contains("```json\n{readme_mission}```")
    expect readme.contains("```text\n{outcome.stdout}```")
  })
}

test "--json prints the same plan for other programs" with scenarios {
  with_tool(() => {
    output = json.parse(run_command("morning.json --json").stdout)
    first = output.at("contacts").item(0)
    expect first.at("end").text() == "2027-01-08T02:06:53Z" and first.at("bytes").int() == 2_704_800
    expect output.at("contacts").item(2).at("command").text() == "arm survey"

    loss = output.at("satellites").item(1).at("overwritten").item(0)
    expect loss.at("bytes").int() == 386_400 and loss.at("gathered_start").opt_text() is none
    photo = output.at("satellites").item(2).at("data").item(0)
    expect photo.at("delivered_by").text() == "2027-01-08T03:36:01Z"
  })
}

test "prints a drawn mission's plan, and exits with 1 only if it misses a command" (seed: u64)
    with scenarios {
  lab = as_filed(random_mission(seed, Shape { seconds: 25, commands: 4 }))
  chosen = Plan.of(lab, 2)
  unsent = lab.commands.size - chosen.contacts.count(contact => not contact.is_download())
  count = unsent.with_noun("required command", "required commands")
  ending = if unsent == 0 {
    CommandResult {}
  } else {
    CommandResult { exit_code: 1, stderr: "contact-planner: {count} couldn't be booked\n" }
  }

  expect run(file_of(lab), "--effort 2")
    == CommandResult { ..ending, stdout: report.as_text(lab, chosen) }
  expect run(file_of(lab), "--effort 2 --json")
    == CommandResult { ..ending, stdout: json_report.as_json(lab, chosen) }
}

test "the most extreme dates, sizes and turning times are planned exactly" with scenarios {
  data = [
    Lot { name: "health", bytes_per_second: 1 },
    Lot { name: "photo", at: "00:05:00", bytes: 999_000_000_000_000_000 },
  ]
  lab = LabFile {
    start: "0000-01-01T00:00:00Z",
    end: "9999-12-31T23:59:59Z",
    antennas: [
      Antenna { name: "roof", turn_seconds: 1_000_000_000_000 },
      Antenna { name: "dish", turn_seconds: 45, can_command: false },
    ],
    satellites: [
      Satellite { name: "ada", recorder_bytes: Int.max_value(), stored_bytes: 400, data },
      Satellite { name: "bee", recorder_bytes: 100, stored_bytes: 70 },
    ],
    passes: [
      pass("ada", "roof", "00:10:00", "00:12:00", [(0, 10), (60, 20)]),
      pass("bee", "dish", "00:00:00", "00:02:00", [(0, 7)]),
    ],
    commands: [Command { name: "reset", satellite: "ada", seconds: 20, end: "00:30:00" }],
  }

  expect text_plan(lab).contains("999,000,315,569,520,399")
  expect run(lab, "--json").stdout.contains(`"gathered": 999000315569520399`)
}

test "a mission with nothing in it gets an empty plan" with scenarios {
  lab = LabFile { end: "00:10:00", antennas: [], satellites: [], passes: [] }
  expected = """
    Contact plan for 2027-01-08 00:00:00 to 00:10:00 (all times are UTC)
    Required commands booked: 0 of 0
    Bytes that will be overwritten: 0

    Recorders
      none

    Expected deliveries
      none

    Overwritten data
      none

    Totals by data
      none

    """
  expect text_plan(lab) == expected
}

// A valid mission, for a test to make one mistake in.
const one_pass = LabFile {
  antennas: [Antenna { name: "roof", turn_seconds: 30 }],
  satellites: [Satellite { name: "aurora", recorder_bytes: 1000 }],
  passes: [pass("aurora", "roof", "00:10:00", "00:11:00", [(0, 100)])],
}

fn refusal(message: Str) -> CommandResult {
  CommandResult { exit_code: 2, stderr: "contact-planner: {message}\n" }
}

test "bad input and bad options exit with 2, and print no plan" with scenarios {
  var lab = one_pass
  lab.passes.push(pass("aurora", "yard", "00:00:00", "00:02:00", [(0, 7)]))
  expect run(lab) == refusal(`"passes[1].antenna": "yard" isn't one of the antennas`)

  with_tool(() => {
    expect run_command("x") == refusal(`"x": no such file or folder`)
    expect run_command("", input: "").exit_code == 2
    expect run_command("morning.json --effort 0").exit_code == 2
  })
}

test "passes that overlap by one second are refused" with scenarios {
  var lab = one_pass
  lab.passes.push(pass("aurora", "roof", "00:10:59", "00:12:00", [(0, 100)]))
  expect run(lab) == refusal(`"passes[1]": overlaps passes[0], of the same satellite and antenna`)
}

test "a recorder can't begin with one byte more than it holds" with scenarios {
  var lab = one_pass
  lab.satellites[0].stored_bytes = 1001
  expect run(lab) == refusal(`"satellites[0].stored_bytes": is more than the recorder holds`)
}

test "an effort of 0 is refused by name" with scenarios {
  outcome = run(one_pass, "--effort 0")
  expect outcome.exit_code == 2 and outcome.stdout == "" and outcome.stderr.contains("effort")
}

test "a reader that goes away ends the tool with 141" with scenarios {
  with_tool(() => {
    process = start_command("morning.json")
    process.close_output()
    expect process.wait_for_exit(1m) == 141
  })
}
