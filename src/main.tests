// These tests run the real main on a simulated machine.
import json
import server/scenarios { CommandResult, run_command, start_command }
import ./lab_file { LabFile }
import ./sample_files { as_filed, file_of }
import ./samples { Shape, burst, command_for, flow, pass_of, random_mission, satellite }
import ./mission

const morning: Str = embed "../examples/morning.json"
const morning_plan: Str = embed "../examples/morning.txt"
const small: Str = embed "../test/data/small.json"

fn with_tool(scene: fn()) {
  scenarios.run(main, autostart: false, files: [("morning.json", morning)], scene)
}

// Runs the tool once, on a machine of its own.
pub fn run(lab: LabFile, options: Str = "") -> CommandResult {
  var outcome = CommandResult {}
  with_tool(() => { outcome = run_command(options, input: lab.as_json()) })
  outcome
}

pub fn text_plan(lab: LabFile, exit_code: Int = 0) -> Text {
  outcome = run(lab)
  expect outcome.exit_code == exit_code
  outcome.stdout
}

// Returns a line for each contact of the JSON plan, and then for each missed command.
pub fn outline(lab: LabFile, exit_code: Int = 0, effort: Effort? = none) -> List<Text> {
  option = effort.map(chosen => " --effort {chosen}") else ""
  outcome = run(lab, "--json{option}")
  expect outcome.exit_code == exit_code

  output = json.parse(outcome.stdout)
  var lines = List<Text>()
  for contact in output.at("contacts").items() {
    what = contact.at("command").opt_text() else "{contact.at("bytes").int()} bytes"
    lines.push("{contact.at("start").text()[11..19]} to {contact.at("end").text()[11..19]} {what}")
  }

  for miss in output.at("missed_commands").items() {
    lines.push("{miss.at("name").text()}: {miss.at("reason").text()}")
  }

  lines
}

test "plans the example, from a file or from standard input" with scenarios {
  with_tool(() => {
    expect run_command("morning.json") == CommandResult { stdout: morning_plan }
    expect run_command("", input: morning) == CommandResult { stdout: morning_plan }
  })
}

test "--json prints the same plan for other programs" with scenarios {
  with_tool(() => {
    output = json.parse(run_command("morning.json --json").stdout)
    first = output.at("contacts").item(0)
    expect first.at("end").text() == "2027-01-08T02:06:53Z" and first.at("bytes").int() == 2_704_800
    expect output.at("contacts").item(2).at("command").text() == "arm survey"

    loss = output.at("satellites").item(1).at("overwritten").item(0)
    expect loss.at("bytes").int() == 386_400 and loss.at("gathered_start").opt_text() is none
    photo = output.at("satellites").item(2).at("data").item(0)
    expect photo.at("delivered_by").text() == "2027-01-08T03:36:01Z"
  })
}

test "prints a drawn mission's plan, and exits with 1 only if it misses a command" (seed: u64)
    with scenarios {
  lab = as_filed(random_mission(seed, Shape { seconds: 25, commands: 4 }))
  chosen = Plan.of(lab, 2)
  unsent = lab.commands.size - chosen.contacts.count(contact => not contact.is_download())
  count = unsent.with_noun("required command", "required commands")
  ending = if unsent == 0 {
    CommandResult {}
  } else {
    CommandResult { exit_code: 1, stderr: "contact-planner: {count} couldn't be booked\n" }
  }

  with_tool(() => {
    expect run_command("--effort 2", input: file_of(lab).as_json())
      == CommandResult { ..ending, stdout: report.as_text(lab, chosen) }
    expect run_command("--effort 2 --json", input: file_of(lab).as_json())
      == CommandResult { ..ending, stdout: json_report.as_json(lab, chosen) }
  })
}

// The first satellite has room for 20 of its 21 patches. An hour later, the last satellite has a
// fast pass that would empty its recorder before a photo fills it again, and then a slow one.
fn one_patch_too_many() -> Text {
  passes = [
    pass_of(0, 0, [flow(0, 600, 100)]),
    pass_of(1, 0, [flow(1800, 1860, 100)]),
    pass_of(0, 0, [flow(1860, 1890, 100)]),
    pass_of(2, 0, [flow(3600, 3660, 100)]),
    pass_of(2, 0, [flow(5400, 5460, 1)]),
  ]
  idle = satellite(6000, [])
  satellites = [idle, idle, satellite(6000, [burst(-1, 6000), burst(4200, 6000)])]
  patches = List.filled_by(21, at => command_for(0, 30, end: 2400 + at))
  commands = [command_for(1, 60)] + patches + [command_for(2, 60)]
  file_of(samples.with_own_names(samples.mission_of([30], satellites, passes, commands))).as_json()
}

test "a command leaves the fast pass for data, though another is undecided" with scenarios {
  with_tool(() => {
    expect outline_of_text(one_patch_too_many(), exit_code: 1)[20..] == [
      "00:30:00 to 00:31:00 command0",
      "01:00:00 to 01:01:00 6000 bytes",
      "01:30:00 to 01:31:00 command22",
      "command21: undecided",
    ]
  })
}

test "the most extreme dates, sizes and turning times are planned exactly" with scenarios {
  extreme = small
    .replace("1970-01-01T00:01:00Z", "0000-01-01T00:00:00Z")
    .replace("1970-01-01T01:00:00Z", "9999-12-31T23:59:59Z")
    .replace(`"turn_seconds": 30`, `"turn_seconds": 1000000000000`)
    .replace("2500", "9223372036854775807")
    .replace(`"bytes": 2000`, `"bytes": 999000000000000000`)
  with_tool(() => {
    expect run_command("", input: extreme).stdout.contains("999,000,315,569,520,399")
    expect run_command("--json", input: extreme).stdout.contains(`"gathered": 999000315569520399`)
  })
}

test "bad input and bad options exit with 2, and print no plan" with scenarios {
  with_tool(() => {
    expect run_command("x")
      == CommandResult { exit_code: 2, stderr: "contact-planner: \"x\": no such file or folder\n" }
    expect run_command("", input: small.replace(`"antenna": "dish"`, `"antenna": "yard"`))
      == CommandResult {
        exit_code: 2,
        stderr: "contact-planner: \"passes[1].antenna\": \"yard\" isn't one of the antennas\n",
      }

    expect run_command("", input: "").exit_code == 2
    expect run_command("morning.json --effort 0").exit_code == 2
  })
}

test "a reader that goes away ends the tool with 141" with scenarios {
  with_tool(() => {
    process = start_command("morning.json")
    process.close_output()
    expect process.wait_for_exit(1m) == 141
  })
}

// The times are a day in January 2027 and a time of day. Each rate comes after its `after_seconds`.
fn pass(start: Str, end: Str, rates: [(Int, Int)]) -> Text {
  entries =
    rates.map(((after, rate)) => "\{\"after_seconds\": {after}, \"bytes_per_second\": {rate}}")
  """
    \{"satellite": "aurora", "antenna": "roof", "start": "2027-01-{start}Z", "end": "2027-01-{end}Z",
     "rates": [{entries.join(", ")}]}
    """
}

// Runs the tool, and returns a line for each contact and then for each missed command.
fn outline_of_text(mission: Str, exit_code: Int = 0, effort: Effort? = none) -> List<Text> {
  option = effort.map(chosen => " --effort {chosen}") else ""
  outcome = run_command("--json{option}", input: mission)
  expect outcome.exit_code == exit_code

  output = json.parse(outcome.stdout)
  var lines = List<Text>()
  for contact in output.at("contacts").items() {
    what = contact.at("command").opt_text() else "{contact.at("bytes").int()} bytes"
    lines.push("{contact.at("start").text()[11..19]} to {contact.at("end").text()[11..19]} {what}")
  }

  for miss in output.at("missed_commands").items() {
    lines.push("{miss.at("name").text()}: {miss.at("reason").text()}")
  }

  lines
}

// Ten minutes with one antenna. The times in the helpers below are its minutes and seconds.
fn ten_minutes(satellites: [Text], passes: [Text], commands: Str = "") -> Text {
  """
    \{"start": "2027-01-08T00:00:00Z", "end": "2027-01-08T00:10:00Z",
     "antennas": [\{"name": "roof", "turn_seconds": 45}],
     "satellites": [{satellites.join(", ")}],
     "passes": [{passes.join(", ")}],
     "commands": [{commands}]}
    """
}

fn craft(name: Str, size: Int, lots: [Text], stored: Int = 0) -> Text {
  """
    \{"name": "{name}", "recorder_bytes": {size}, "stored_bytes": {stored},
     "data": [{lots.join(", ")}]}
    """
}

fn lot(name: Str, at: Str, bytes: Int, priority: Int? = none, due: Str? = none) -> Text {
  rank = priority.map(given => ", \"priority\": {given}") else ""
  by = due.map(time => ", \"due\": \"2027-01-08T00:{time}Z\"") else ""
  "\{\"name\": \"{name}\", \"at\": \"2027-01-08T00:{at}Z\", \"bytes\": {bytes}{rank}{by}}"
}

fn ten_seconds(name: Str, minute: Int, rate: Int) -> Text {
  pass("08T00:0{minute}:00", "08T00:0{minute}:10", [(0, rate)]).replace("aurora", name)
}

test "a few bytes of a higher priority outweigh another satellite's many" with scenarios {
  health = [lot("health 1", "00:00", 100, priority: 1), lot("health 2", "02:00", 100, priority: 1)]
  satellites = [
    craft("aurora", 100, health),
    craft("borealis", 5000, [lot("survey", "02:00", 5000)], stored: 5000),
  ]
  mission = ten_minutes(satellites, [ten_seconds("aurora", 1, 10), ten_seconds("borealis", 1, 500)])
  with_tool(() => {
    expect outline_of_text(mission) == ["00:01:00 to 00:01:10 100 bytes"]
  })
}

// One pass can either bring down a photo on time, or save another satellite's survey.
fn photo_or_survey(priority: Int?) -> Text {
  surveys = [lot("survey 1", "00:00", 2000, priority), lot("survey 2", "02:00", 2000, priority)]
  ten_minutes(
    [
      craft("aurora", 5000, [lot("flood photo", "00:10", 1000, due: "01:10")]),
      craft("borealis", 2000, surveys),
    ],
    [ten_seconds("aurora", 1, 100), ten_seconds("borealis", 1, 200), ten_seconds("aurora", 5, 100)],
  )
}

test "a lot that's on time outweighs lost bytes of its own priority" with scenarios {
  with_tool(() => {
    expect outline_of_text(photo_or_survey(none)) == ["00:01:00 to 00:01:10 1000 bytes"]
    expect run_command("", input: photo_or_survey(none)).stdout
      .contains("Bytes that will be overwritten: 2,000\nData on time: 1 of 1\n\nAntenna roof\n")
  })
}

test "a lot is sent late to save a higher priority, and the exit code is 0" with scenarios {
  rows = """
    Bytes that will be overwritten: 0
    Data on time: 0 of 1

    LATE DATA
      Data         Satellite  Due                  Why
      flood photo  aurora     2027-01-08 00:01:10  delivered by 2027-01-08 00:05:10

    Antenna roof
      Time                             Satellite  Contact               Bytes  Recorder after
      2027-01-08 00:01:00 to 00:01:10  borealis   download, whole pass  2,000              0%
      2027-01-08 00:05:00 to 00:05:10  aurora     download, whole pass  1,000              0%
    """
  with_tool(() => {
    outcome = run_command("", input: photo_or_survey(1))
    expect outcome.exit_code == 0 and outcome.stdout.contains(rows)
  })
}

// A satellite passes over a roof and a faster dish, which is blocked for two minutes.
fn blocked_dish(from: Int, gatherer: mission.Satellite) -> mission.Mission {
  dish = [flow(600, from, 38_400), flow(from, from + 120, 0), flow(from + 120, 1200, 38_400)]
  passes = [pass_of(0, 0, [flow(600, 1200, 9600)]), pass_of(0, 1, dish)]
  var lab = samples.with_own_names(samples.mission_of([60, 60], [gatherer], passes))
  lab.period.end = 3600
  lab
}

const two_scans = satellite(20_000_000, [burst(0, 19_584_000), burst(2000, 20_000_000)])

const urgent_scan = samples.with_due(
  samples.with_priorities(satellite(20_000_000, [burst(0, 19_584_000)]), [9]),
  1800,
)

test "the roof takes over while the dish is blocked, to save data or a due time" with scenarios {
  with_tool(() => {
    expect outline_of_text(file_of(blocked_dish(900, two_scans)).as_json()) == [
      "00:10:00 to 00:15:00 11520000 bytes",
      "00:15:00 to 00:17:00 1152000 bytes",
      "00:17:00 to 00:20:00 6912000 bytes",
    ]
    expect outline_of_text(file_of(blocked_dish(700, urgent_scan)).as_json()) == [
      "00:10:00 to 00:11:40 3840000 bytes",
      "00:11:40 to 00:13:40 1152000 bytes",
      "00:13:40 to 00:20:00 14592000 bytes",
    ]
  })
}

test "the first scan all comes down, wherever the dish is blocked" {
  set_time_limit(120s)
  gatherer = each(two_scans, urgent_scan)
  for from in 601..1080 {
    expect Plan.of(blocked_dish(from, gatherer)).ledgers.items[0].totals.received == 19_584_000
  }
}

// Both lots are only on time if the satellite with the lower priority is served first.
fn patch_and_clock(end: Int, dues: (Int, Int), is_reversed: Bool) -> Text {
  satellites = [(80_000, 9, dues.0), (10_000, 5, dues.1)].map(((bytes, priority, due)) => {
    plain = satellite(1_000_000, [burst(0, bytes)])
    samples.with_due(samples.with_priorities(plain, [priority]), due)
  })

  passes = [pass_of(1, 0, [flow(0, end, 1000)]), pass_of(0, 0, [flow(30, end, 1000)])]
  commands = [command_for(0, 240), command_for(1, 30)]
  var lab = samples.with_own_names(samples.mission_of([60], satellites, passes, commands))
  lab.period.end = 3600
  if is_reversed { lab.commands.reverse() }
  file_of(lab).as_json()
}

test "commands swap places to put both lots on time, however they're listed" with scenarios {
  is_reversed = each(false, true)
  with_tool(() => {
    expect run_command("", input: patch_and_clock(430, (3000, 3000), is_reversed)).stdout
      .contains("booked: 2 of 2\nBytes that will be overwritten: 0\nData on time: 2 of 2\n")
    expect outline_of_text(patch_and_clock(420, (180, 10), is_reversed)) == [
      "00:00:00 to 00:00:10 10000 bytes",
      "00:00:10 to 00:00:40 command1",
      "00:01:40 to 00:03:00 80000 bytes",
      "00:03:00 to 00:07:00 command0",
    ]
  })
}
