// These tests run the real main on a simulated machine.
import server/scenarios { CommandResult, run_command }

const two_scenes = "scene 3 3\ntriangle 0.5 0.5 2.5 0.5 0.5 2.5\nscene 3 1\nline 0.5 0.5 2.5 0.5\n"
const top_left_dump = "P1\n3 3\n110\n100\n000\nP1\n3 1\n111\n"

fn with_tool(steps: fn()) {
  scenarios.run(main, autostart: false, files: [("scenes", two_scenes)], steps)
}

fn refusal(message: Str) -> CommandResult {
  CommandResult { exit_code: 2, stderr: "rasterjudge: {message}\n" }
}

test "scenes prints the probes, and then random scenes that the seed repeats" with scenarios {
  with_tool(() => {
    printed = run_command("scenes --seed 7 --count 30").stdout
    expect scene.parse(printed).size == generator.probes.size + 30
    expect scene.parse(run_command("scenes --count 0").stdout) == generator.probes
    expect run_command("scenes --seed 7 --count 30").stdout == printed
    expect run_command("scenes --seed 8 --count 30").stdout != printed
    expect run_command("scenes --size 4097").exit_code == 2
  })
}

test "draw prints a dump under the convention that's named" with scenarios {
  with_tool(() => {
    expect run_command("draw scenes") == CommandResult { stdout: top_left_dump }
    expect run_command("draw - --as ends=start", input: two_scenes)
      == CommandResult { stdout: "P1\n3 3\n110\n100\n000\nP1\n3 1\n110\n" }
  })
}

test "draw refuses bad options and bad scenes" with scenarios {
  with_tool(() => {
    expect run_command("draw scenes --as ends=any")
      == refusal("--as: give just one choice for each axis")
    expect run_command("draw scenes --as ends")
      == refusal("--as: expected AXIS=CHOICE, but found 'ends'")
    expect run_command("draw nowhere") == refusal("\"nowhere\": no such file or folder")
    expect run_command("draw -", input: "scene 1 1\nline")
      == refusal("-: line 2: a line needs four coordinates")
  })
}

test "rules says which choices are mistakes" with scenarios {
  with_tool(() => {
    listing = run_command("rules").stdout
    expect listing.contains("\n  top-left      permitted  a triangle owns")
    expect listing.contains("\n  neither       mistake    a line leaves out")
  })
}
