// These tests run the real main on a simulated machine, with the real Python.
import server/scenarios { CommandResult, run_command }

const soho = `
  {"width": 200, "height": 100, "points": [
    {"name": "Soho", "x": 100, "y": 50, "text_width": 40, "text_height": 10}
  ]}
  `

fn with_tool(scene: fn()) {
  scenarios.run(main, autostart: false, files: [("soho.json", soho)], scene)
}

test "a map is read from a file or from standard input" with scenarios {
  with_tool(() => {
    from_file = run_command("soho.json")
    expect from_file.exit_code == 0
      and from_file.stdout.contains(`"name":"Soho","position":"top_right"`)
    expect run_command("", input: soho) == from_file
  })
}

test "--summary prints text in place of JSON" with scenarios {
  with_tool(() => {
    expect run_command("--summary soho.json").stdout.contains("This search  1 of 1")
  })
}

fn refusal(message: Str) -> CommandResult {
  CommandResult { exit_code: 2, stderr: "more-labels: {message}\n" }
}

test "bad input is refused, with where and why" with scenarios {
  with_tool(() => {
    expect run_command("x") == refusal(`"x": no such file or folder`)
    expect run_command("", input: soho.replace("40", "0"))
      == refusal(`"points[0].text_width": must be 1 to 1000000000`)
    expect run_command("", input: soho.replace("40", "40.5"))
      == refusal(`"points[0].text_width": must be a whole number`)
    expect run_command("", input: soho.replace(`"x"`, `"priorty": 2, "x"`))
      == refusal(`"points[0]": line 2: priorty isn't allowed here. Did you mean priority?`)
  })
}
