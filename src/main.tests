// These tests run the real main on a simulated machine.
import json
import server/scenarios { CommandResult, run_command, start_command }

const morning: Str = embed "../examples/morning.json"
const morning_plan: Str = embed "../examples/morning.txt"
const small: Str = embed "../test/data/small.json"

fn with_tool(scene: fn()) {
  scenarios.run(main, autostart: false, files: [("morning.json", morning)], scene)
}

test "plans the example, from a file or from standard input" with scenarios {
  with_tool(() => {
    expect run_command("morning.json") == CommandResult { stdout: morning_plan }
    expect run_command("", input: morning) == CommandResult { stdout: morning_plan }
  })
}

test "a missed command is explained, and the rest is still planned" with scenarios {
  with_tool(() => {
    outcome = run_command("-", input: small.replace(`"seconds": 20`, `"seconds": 121`))
    expect outcome.exit_code == 1
    expect outcome.stderr == "contact-planner: 1 required command couldn't be booked\n"
    expect outcome.stdout.contains("Required commands booked: 0 of 1")
    expect outcome.stdout.contains("no pass in its window is long enough")
    expect outcome.stdout.contains("00:10:00 to 00:12:00  ada        download, whole pass  1,800")
  })
}

test "a command that's crowded out names its rival" with scenarios {
  rival = `"commands": [{"name": "patch", "satellite": "ada", "seconds": 101},`
  crowded = small.replace(`"commands": [`, rival)
  with_tool(() => {
    outcome = run_command("", input: crowded)
    expect outcome.exit_code == 1
    expect outcome.stdout.contains("it can't fit together with patch (ada)")

    output = json.parse(run_command("--json", input: crowded).stdout)
    expect output.at("missed_commands").item(0).at("name").text() == "reset"
    expect output.at("missed_commands").item(0).at("reason").text() == "crowded_out"
  })
}

test "--json prints the same plan for other programs" with scenarios {
  with_tool(() => {
    output = json.parse(run_command("morning.json --json").stdout)
    first = output.at("contacts").item(0)
    expect first.at("end").text() == "2027-01-08T02:06:53Z" and first.at("bytes").int() == 2_704_800
    expect output.at("contacts").item(2).at("command").text() == "arm survey"

    loss = output.at("satellites").item(1).at("overwritten").item(0)
    expect loss.at("bytes").int() == 386_400 and loss.at("gathered_start").opt_text() is none
    photo = output.at("satellites").item(2).at("data").item(0)
    expect photo.at("delivered_by").text() == "2027-01-08T03:35:57Z"
  })
}

test "the most extreme dates, sizes and turning times are planned exactly" with scenarios {
  extreme = small
    .replace("1970-01-01T00:01:00Z", "0000-01-01T00:00:00Z")
    .replace("1970-01-01T01:00:00Z", "9999-12-31T23:59:59Z")
    .replace(`"turn_seconds": 30`, `"turn_seconds": 1000000000000`)
    .replace("2500", "9223372036854775807")
    .replace(`"bytes": 2000`, `"bytes": 999000000000000000`)
  with_tool(() => {
    expect run_command("", input: extreme).stdout.contains("999,000,315,569,520,399")
    expect run_command("--json", input: extreme).stdout.contains(`"gathered": 999000315569520399`)
  })
}

test "bad input and bad options exit with 2, and print no plan" with scenarios {
  with_tool(() => {
    expect run_command("x")
      == CommandResult { exit_code: 2, stderr: "contact-planner: \"x\": no such file or folder\n" }
    expect run_command("", input: small.replace(`"antenna": "dish"`, `"antenna": "yard"`))
      == CommandResult {
        exit_code: 2,
        stderr: "contact-planner: \"passes[1].antenna\": \"yard\" isn't one of the antennas\n",
      }

    expect run_command("", input: "").exit_code == 2
    expect run_command("morning.json --effort 0").exit_code == 2
  })
}

test "a reader that goes away ends the tool with 141" with scenarios {
  with_tool(() => {
    process = start_command("morning.json")
    process.close_output()
    expect process.wait_for_exit(1m) == 141
  })
}
