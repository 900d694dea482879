// What the command reads, and what it refuses.
import server/scenarios { CommandResult, run_command }
import /src/main { soho_with, with_tool }

fn refusal(message: Str) -> CommandResult {
  CommandResult { exit_code: 2, stderr: "more-labels: {message}\n" }
}

test "a map is read from a file or from standard input" with scenarios {
  with_tool(() => {
    from_file = run_command("soho.json")
    expect from_file.exit_code == 0
      and from_file.stdout.contains(`"name":"Soho","position":"top_right"`)
    expect run_command("", input: soho_with([])) == from_file
  })
}

test "priority defaults to 1, and marker_radius to 4" with scenarios {
  with_tool(() => {
    spelled_out = soho_with([`"priority": 1`, `"marker_radius": 4`])
    expect run_command("soho.json") == run_command("", input: spelled_out)
  })
}

test "bad input is refused, with where and why" with scenarios {
  with_tool(() => {
    expect run_command("x") == refusal(`"x": no such file or folder`)
    expect run_command("", input: soho_with([], text_width: "0"))
      == refusal(`"points[0].text_width": must be 1 to 1000000000`)
    expect run_command("", input: soho_with([`"priority": -1`]))
      == refusal(`"points[0].priority": must be 0 to 1000000000`)
    expect run_command("", input: soho_with([], text_width: "40.5"))
      == refusal(`"points[0].text_width": must be a whole number`)
    expect run_command("", input: soho_with([`"priorty": 2`]))
      == refusal(`"points[0]": line 2: priorty isn't allowed here. Did you mean priority?`)
  })
}

test "a short name needs all three fields, within their limits, and no others" with scenarios {
  with_tool(() => {
    valid = `"short": {"name": "So", "text_width": 12, "text_height": 20}`
    expect run_command("", input: soho_with([valid])).exit_code == 0
    for (short, message) in [
      (`{"text_width": 12, "text_height": 20}`, `"points[0].short.name": is needed`),
      (`{"name": "So", "text_height": 20}`, `"points[0].short.text_width": is needed`),
      (`{"name": "So", "text_width": 12}`, `"points[0].short.text_height": is needed`),
      (
        `{"name": "So", "text_width": 0, "text_height": 20}`,
        `"points[0].short.text_width": must be 1 to 1000000000`,
      ),
      (
        `{"name": "So", "text_width": 12, "text_height": 1000000001}`,
        `"points[0].short.text_height": must be 1 to 1000000000`,
      ),
      (
        `{"name": "So", "text_width": 12.5, "text_height": 20}`,
        `"points[0].short.text_width": must be a whole number`,
      ),
      (
        `{"name": "So", "text_width": 12, "priority": 2, "text_height": 20}`,
        `"points[0].short": line 2: the name at column 62 isn't allowed`,
      ),
      (`"So"`, "points[0].short"),
    ] {
      result = run_command("", input: soho_with([`"short": ` + short]))
      expect result.exit_code == 2 and result.stdout == "" and result.stderr.contains(message)
    }
  })
}

test "a short name that's null is the same as none" with scenarios {
  with_tool(() => {
    expect run_command("", input: soho_with([`"short": null`])) == run_command("soho.json")
  })
}

test "a preferred position that's null is the same as none" with scenarios {
  with_tool(() => {
    expect run_command("", input: soho_with([`"preferred_position": null`]))
      == run_command("soho.json")
  })
}

test "a preferred position has to be one of the eight, spelled as in the output" with scenarios {
  positions = "top_right, top_left, bottom_right, bottom_left, right, left, top or bottom"
  with_tool(() => {
    for value in [
      `"north"`,
      `"Left"`,
      `"top-left"`,
      `""`,
      "5",
      "false",
      `["left"]`,
      `{"left": {}}`,
    ] {
      expect run_command("", input: soho_with([`"preferred_position": ` + value]))
        == refusal(`"points[0].preferred_position": must be ` + positions)
    }
  })
}
