// Tests the commands and their options, by running the real main on a simulated machine. The tests
// of what `judge` reports run it in the same way, with these helpers.
import server/scenarios { CommandResult, run_command, write_file }

pub const two_scenes =
  "scene 3 3\ntriangle 0.5 0.5 2.5 0.5 0.5 2.5\nscene 3 1\nline 0.5 0.5 2.5 0.5\n"

pub const top_left_dump = "P1\n3 3\n110\n100\n000\nP1\n3 1\n111\n"

pub fn with_tool(steps: fn()) {
  scenarios.run(main, autostart: false, files: [("scenes", two_scenes)], steps)
}

pub fn refusal(message: Str) -> CommandResult {
  CommandResult { exit_code: 2, stderr: "rasterjudge: {message}\n" }
}

test "scenes prints the fixed scenes, and then random scenes that the seed repeats" with scenarios {
  with_tool(() => {
    printed = run_command("scenes --seed 7 --count 30").stdout
    expect scene.parse(printed).size == generator.fixed_scenes.size + 30
    expect scene.parse(run_command("scenes --count 0").stdout) == generator.fixed_scenes
    expect run_command("scenes --seed 7 --count 30").stdout == printed
    expect run_command("scenes --seed 8 --count 30").stdout != printed
    expect run_command("scenes --size 4097").exit_code == 2
  })
}

test "scenes prints each of the seed's series in turn, at the size that's asked" with scenarios {
  with_tool(() => {
    expect scene.parse(run_command("scenes").stdout)
      == generator.fixed_scenes + List.filled_by(200, i => generator.random_scene(1, i, 16))
    expect scene.parse(run_command("scenes --seed 7 --count 30 --size 99").stdout)
      == generator.fixed_scenes + List.filled_by(30, i => generator.random_scene(7, i, 99))
  })
}

test "the twentieth fixed scene is a steep line, and the random ones follow it" with scenarios {
  stdout = """
    scene 2 2
    triangle 0.25 0.25 1 0.25 0.25 1
    scene 3 3
    triangle 0.5 0.5 2.5 0.5 0.5 2.5
    scene 3 3
    triangle 2.5 2.5 2.5 0.5 0.5 2.5
    scene 3 3
    triangle 0 0 2 0 0 2
    scene 3 3
    triangle 2 2 2 0 0 2
    scene 3 1
    line 0.5 0.5 2.5 0.5
    scene 3 1
    line 0 0 2 0
    scene 5 3
    line 0.5 0.5 4.5 2.5
    scene 5 3
    line 4.5 2.5 0.5 0.5
    scene 5 3
    line 0 0 4 2
    scene 5 3
    line 4 2 0 0
    scene 3 2
    line 0 0 3 2
    scene 3 3
    line 3 3 0 1
    scene 3 2
    line 0 1 3 1
    scene 4 2
    line 0 0 4 1
    scene 4 1
    line 0 1 4 -2
    scene 4 4
    triangle 0.75 0.75 3.75 0.75 0.75 3.75
    scene 4 4
    triangle 0.5 0.5 4.5 0.5 0.5 4.5
    scene 4 3
    triangle -1.75 -1.75 5.25 -0.75 -0.75 4.25
    scene 3 5
    line 0.5 0.5 2.5 4.5
    scene 12 10
    triangle 6.5 3.5 9.5 -1.5 0.5 1.5
    scene 6 14
    line 5 1 5 6

    """
  with_tool(() => {
    expect run_command("scenes --count 2") == CommandResult { stdout }
  })
}

test "draw prints a dump under the convention that's named" with scenarios {
  with_tool(() => {
    expect run_command("draw scenes") == CommandResult { stdout: top_left_dump }
    expect run_command("draw - --as ends=start", input: two_scenes)
      == CommandResult { stdout: "P1\n3 3\n110\n100\n000\nP1\n3 1\n110\n" }
  })
}

test "draw refuses bad options and bad scenes" with scenarios {
  with_tool(() => {
    expect run_command("draw scenes --as ends=any")
      == refusal("--as: give just one choice for each axis")
    expect run_command("draw scenes --as ends")
      == refusal("--as: expected AXIS=CHOICE, but found 'ends'")
    expect run_command("draw nowhere") == refusal("\"nowhere\": no such file or folder")
    expect run_command("draw -", input: "scene 1 1\nline")
      == refusal("-: line 2: a line needs four coordinates")
  })
}

test "rules says which choices are mistakes" with scenarios {
  with_tool(() => {
    listing = run_command("rules").stdout
    expect listing.contains("\n  top-left      permitted  a triangle owns")
    expect listing.contains("\n  neither       mistake    a line leaves out")
  })
}

test "rules ends with the slips, as mistakes, and then what always holds" with scenarios {
  ending = """
      neither       mistake    a line leaves out both of its endpoints
    slip
      flipped       mistake    the rows are in reverse order
      inverted      mistake    0 and 1 are swapped
      blank         mistake    nothing is drawn
      short         mistake    the last row and column are blank
      no-lines      mistake    lines are left out
      no-triangles  mistake    triangles are left out
      cull-cw       mistake    clockwise triangles are left out
      cull-ccw      mistake    counterclockwise triangles are left out
      no-backward   mistake    lines that run left, or up if steep, are left out
      no-clipped    mistake    shapes with a vertex off the canvas are left out
      by-columns    mistake    steep lines are drawn by columns too
      line-floor    mistake    a line's endpoints are rounded down to pixels
      line-nearest  mistake    a line's endpoints are rounded to the nearest pixels
    always
      a line of no length draws only under ends=both
      a level or upright line that's halfway takes the higher coordinate under rounding=start or end

    """
  with_tool(() => { expect run_command("rules").stdout.ends_with(ending) })
}

test "draw adds a slip to the convention that's named" with scenarios {
  steep = "scene 3 5\nline 0.5 0.5 2.5 4.5\nscene 2 3\nline 0.5 0.5 0.5 2.5\n"
    + "scene 2 2\nline 1.5 1.5 1.5 1.5\n"
  mixed = "scene 5 3\nline 0.25 0.75 3.5 1.5\nscene 3 3\ntriangle 0.5 0.5 2.5 0.5 0.5 2.5\n"
  with_tool(() => {
    expect run_command("draw scenes --as 'slip=flipped ends=start'")
      == CommandResult { stdout: "P1\n3 3\n000\n100\n110\nP1\n3 1\n110\n" }
    expect run_command("draw - --as slip=by-columns", input: steep) == CommandResult {
      stdout: "P1\n3 5\n100\n000\n010\n000\n001\nP1\n2 3\n00\n00\n00\nP1\n2 2\n00\n01\n",
    }

    expect run_command("draw - --as 'rounding=low slip=line-nearest'", input: mixed)
      == CommandResult { stdout: "P1\n5 3\n00000\n11100\n00011\nP1\n3 3\n110\n100\n000\n" }
  })
}

test "draw takes a choice for every axis and a slip, in any order" with scenarios {
  scenes =
    "scene 4 2\nline 0.5 0.5 4.5 -1.5\nscene 4 3\ntriangle -1.5 -0.5 4.5 0.5 0.5 3.5\nscene 2 2\n"
  explanation =
    "slip=flipped ends=start rounding=cast edges=bottom-right vertices=even centers=integer"
  with_tool(() => {
    expect run_command("draw - --as '{explanation}'", input: scenes) == CommandResult {
      stdout: "P1\n4 2\n0000\n1110\nP1\n4 3\n1110\n1111\n0000\nP1\n2 2\n00\n00\n",
    }
  })
}

test "draw takes one slip at most, and none can be permitted" with scenarios {
  labels = "flipped, inverted, blank, short, no-lines, no-triangles, cull-cw, cull-ccw, "
    + "no-backward, no-clipped, by-columns, line-floor, line-nearest"
  with_tool(() => {
    for label in ["", "any", "blank,short", "no_lines"] {
      expect run_command("draw scenes --as slip={label}")
        == refusal("--as: slip can't be '{label}': give just one of {labels}")
    }

    expect run_command("draw scenes --as 'slip=blank slip=short'")
      == refusal("--as: slip is given twice")

    write_file("ann", top_left_dump)
    expect run_command("judge scenes ann --permit 'ends=any slip=flipped'")
      == refusal("--permit: a slip is always a mistake")
  })
}

test "of two faults, --as names the one in its convention, and --permit the first" with scenarios {
  no_choice = "expected AXIS=CHOICE, but found 'ends'"
  with_tool(() => {
    expect run_command("draw scenes --as 'slip=oops ends'") == refusal("--as: {no_choice}")
    expect run_command("judge scenes ann --permit 'ends slip=blank'")
      == refusal("--permit: {no_choice}")
    expect run_command("judge scenes ann --permit 'slip=blank ends'")
      == refusal("--permit: a slip is always a mistake")
  })
}

test "an option that's given twice is refused, so that neither use is ignored" with scenarios {
  with_tool(() => {
    write_file("ann", top_left_dump)
    expect run_command("judge scenes ann --permit ends=start").exit_code == 1
    expect run_command("judge scenes ann --permit ends=start --permit centers=half")
      == refusal("--permit was given twice (see --help)")
    expect run_command("draw scenes --as ends=start --as centers=half")
      == refusal("--as was given twice (see --help)")
    expect run_command("scenes --seed 1 --seed 2") == refusal("--seed was given twice (see --help)")
  })
}

test "nobody passes a contest that has no scenes" with scenarios {
  with_tool(() => {
    write_file("empty", "")
    expect run_command("judge empty empty") == refusal("empty: there are no scenes")
  })
}

test "nobody is judged if a scene has a bad coordinate" with scenarios {
  problem = "a coordinate has to be a decimal multiple of 1/16, from -1000000 to 1000000"
  with_tool(() => {
    write_file("scenes.txt", "scene 3 1\nline 0.1 0.5 2.5 0.5\n")
    write_file("hal.pbm", "P1 3 1 111\n")
    expect run_command("judge scenes.txt hal.pbm") == refusal("scenes.txt: line 2: {problem}")
  })
}
