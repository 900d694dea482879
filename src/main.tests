// Helpers that run the real main on a simulated machine, with the real Python. The tests that use
// them are in command/, by subject.
import server/scenarios { CommandResult, run_command }

// A map of one point, with any more fields that are given. They're text, so they can be invalid.
pub fn soho_with(fields: [Str], text_width: Str = "40") -> Text {
  more = fields.map(field => "{field}, ").join("")
  """
    \{"width": 200, "height": 100, "points": [
      \{"name": "Soho", {more}"x": 100, "y": 50, "text_width": {text_width}, "text_height": 10}
    ]}
    """
}

// The machine has one file, soho.json.
pub fn with_tool(scene: fn()) {
  scenarios.run(main, autostart: false, files: [("soho.json", soho_with([]))], scene)
}

// Joins the lines of some JSON that's been laid out for reading.
pub fn json_output(text: Str) -> CommandResult {
  CommandResult { stdout: text.lines().map(line => line.trim()).join("") + "\n" }
}

pub fn expect_json(map: Str, expected: Str) {
  with_tool(() => { expect run_command("", input: map) == json_output(expected) })
}

pub fn expect_summary(map: Str, summary: Str) {
  with_tool(() => {
    expect run_command("--summary", input: map) == CommandResult { stdout: summary }
  })
}
