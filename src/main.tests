// These tests run the real main on a simulated machine.
import server/scenarios { CommandResult, run_command, write_file }

const two_scenes = "scene 3 3\ntriangle 0.5 0.5 2.5 0.5 0.5 2.5\nscene 3 1\nline 0.5 0.5 2.5 0.5\n"
const top_left_dump = "P1\n3 3\n110\n100\n000\nP1\n3 1\n111\n"

pub fn with_tool(steps: fn()) {
  scenarios.run(main, autostart: false, files: [("scenes", two_scenes)], steps)
}

fn refusal(message: Str) -> CommandResult {
  CommandResult { exit_code: 2, stderr: "rasterjudge: {message}\n" }
}

test "scenes prints the fixed scenes, and then random scenes that the seed repeats" with scenarios {
  with_tool(() => {
    printed = run_command("scenes --seed 7 --count 30").stdout
    expect scene.parse(printed).size == generator.fixed_scenes.size + 30
    expect scene.parse(run_command("scenes --count 0").stdout) == generator.fixed_scenes
    expect run_command("scenes --seed 7 --count 30").stdout == printed
    expect run_command("scenes --seed 8 --count 30").stdout != printed
    expect run_command("scenes --size 4097").exit_code == 2
  })
}

test "scenes prints each of the seed's series in turn, at the size that's asked" with scenarios {
  with_tool(() => {
    expect scene.parse(run_command("scenes").stdout)
      == generator.fixed_scenes + List.filled_by(200, i => generator.random_scene(1, i, 16))
    expect scene.parse(run_command("scenes --seed 7 --count 30 --size 99").stdout)
      == generator.fixed_scenes + List.filled_by(30, i => generator.random_scene(7, i, 99))
  })
}

test "the twentieth fixed scene is a steep line, and the random ones follow it" with scenarios {
  stdout = """
    scene 2 2
    triangle 0.25 0.25 1 0.25 0.25 1
    scene 3 3
    triangle 0.5 0.5 2.5 0.5 0.5 2.5
    scene 3 3
    triangle 2.5 2.5 2.5 0.5 0.5 2.5
    scene 3 3
    triangle 0 0 2 0 0 2
    scene 3 3
    triangle 2 2 2 0 0 2
    scene 3 1
    line 0.5 0.5 2.5 0.5
    scene 3 1
    line 0 0 2 0
    scene 5 3
    line 0.5 0.5 4.5 2.5
    scene 5 3
    line 4.5 2.5 0.5 0.5
    scene 5 3
    line 0 0 4 2
    scene 5 3
    line 4 2 0 0
    scene 3 2
    line 0 0 3 2
    scene 3 3
    line 3 3 0 1
    scene 3 2
    line 0 1 3 1
    scene 4 2
    line 0 0 4 1
    scene 4 1
    line 0 1 4 -2
    scene 4 4
    triangle 0.75 0.75 3.75 0.75 0.75 3.75
    scene 4 4
    triangle 0.5 0.5 4.5 0.5 0.5 4.5
    scene 4 3
    triangle -1.75 -1.75 5.25 -0.75 -0.75 4.25
    scene 3 5
    line 0.5 0.5 2.5 4.5
    scene 12 10
    triangle 6.5 3.5 9.5 -1.5 0.5 1.5
    scene 6 14
    line 5 1 5 6

    """
  with_tool(() => {
    expect run_command("scenes --count 2") == CommandResult { stdout }
  })
}

test "a rasterizer that can't draw steep lines fails the fixed scenes" with scenarios {
  with_tool(() => {
    write_file("fixed", run_command("scenes --count 0").stdout)
    write_file("lee", run_command("draw fixed --as slip=by-columns").stdout)
    result = run_command("judge fixed lee")
    expect result.exit_code == 1 and result.stdout.starts_with("lee: FAIL\n")
    expect result.stdout.contains("\n      slip=by-columns: steep lines are drawn by columns too\n")
  })
}

test "draw prints a dump under the convention that's named" with scenarios {
  with_tool(() => {
    expect run_command("draw scenes") == CommandResult { stdout: top_left_dump }
    expect run_command("draw - --as ends=start", input: two_scenes)
      == CommandResult { stdout: "P1\n3 3\n110\n100\n000\nP1\n3 1\n110\n" }
  })
}

test "draw refuses bad options and bad scenes" with scenarios {
  with_tool(() => {
    expect run_command("draw scenes --as ends=any")
      == refusal("--as: give just one choice for each axis")
    expect run_command("draw scenes --as ends")
      == refusal("--as: expected AXIS=CHOICE, but found 'ends'")
    expect run_command("draw nowhere") == refusal("\"nowhere\": no such file or folder")
    expect run_command("draw -", input: "scene 1 1\nline")
      == refusal("-: line 2: a line needs four coordinates")
  })
}

test "rules says which choices are mistakes" with scenarios {
  with_tool(() => {
    listing = run_command("rules").stdout
    expect listing.contains("\n  top-left      permitted  a triangle owns")
    expect listing.contains("\n  neither       mistake    a line leaves out")
  })
}

test "rules ends with the slips, as mistakes, and then what always holds" with scenarios {
  ending = """
      neither       mistake    a line leaves out both of its endpoints
    slip
      flipped       mistake    the rows are in reverse order
      inverted      mistake    0 and 1 are swapped
      blank         mistake    nothing is drawn
      short         mistake    the last row and column are blank
      no-lines      mistake    lines are left out
      no-triangles  mistake    triangles are left out
      cull-cw       mistake    clockwise triangles are left out
      cull-ccw      mistake    counterclockwise triangles are left out
      no-backward   mistake    lines that run left, or up if steep, are left out
      no-clipped    mistake    shapes with a vertex off the canvas are left out
      by-columns    mistake    steep lines are drawn by columns too
      line-floor    mistake    a line's endpoints are rounded down to pixels
      line-nearest  mistake    a line's endpoints are rounded to the nearest pixels
    always
      a line of no length draws only under ends=both
      a level or upright line that's halfway takes the higher coordinate under rounding=start or end

    """
  with_tool(() => { expect run_command("rules").stdout.ends_with(ending) })
}

test "draw adds a slip to the convention that's named" with scenarios {
  steep = "scene 3 5\nline 0.5 0.5 2.5 4.5\nscene 2 3\nline 0.5 0.5 0.5 2.5\n"
    + "scene 2 2\nline 1.5 1.5 1.5 1.5\n"
  mixed = "scene 5 3\nline 0.25 0.75 3.5 1.5\nscene 3 3\ntriangle 0.5 0.5 2.5 0.5 0.5 2.5\n"
  with_tool(() => {
    expect run_command("draw scenes --as 'slip=flipped ends=start'")
      == CommandResult { stdout: "P1\n3 3\n000\n100\n110\nP1\n3 1\n110\n" }
    expect run_command("draw - --as slip=by-columns", input: steep) == CommandResult {
      stdout: "P1\n3 5\n100\n000\n010\n000\n001\nP1\n2 3\n00\n00\n00\nP1\n2 2\n00\n01\n",
    }

    expect run_command("draw - --as 'rounding=low slip=line-nearest'", input: mixed)
      == CommandResult { stdout: "P1\n5 3\n00000\n11100\n00011\nP1\n3 3\n110\n100\n000\n" }
  })
}

test "draw takes one slip at most, and none can be permitted" with scenarios {
  labels = "flipped, inverted, blank, short, no-lines, no-triangles, cull-cw, cull-ccw, "
    + "no-backward, no-clipped, by-columns, line-floor, line-nearest"
  with_tool(() => {
    for label in ["", "any", "blank,short", "no_lines"] {
      expect run_command("draw scenes --as slip={label}")
        == refusal("--as: slip can't be '{label}': give just one of {labels}")
    }

    expect run_command("draw scenes --as 'slip=blank slip=short'")
      == refusal("--as: slip is given twice")

    write_file("ann", top_left_dump)
    expect run_command("judge scenes ann --permit 'ends=any slip=flipped'")
      == refusal("--permit: a slip is always a mistake")
  })
}

test "a pass lists every convention that fits" with scenarios {
  stdout = """
    ann: PASS
      Every pixel of 2 scenes is explained by:
        centers=half vertices=exact edges=top-left rounding=high,low,start,end,even ends=both
        centers=half vertices=exact edges=top-left rounding=floor,cast ends=both (not permitted)
        centers=integer vertices=floor,truncate,even edges=top-left rounding=any ends=both (not permitted)
        (28 combinations fit equally well.)


    """
  with_tool(() => {
    write_file("ann", top_left_dump)
    expect run_command("judge scenes ann") == CommandResult { stdout }
  })
}

test "a failure names the mistake, and shows a scene where it matters" with scenarios {
  stdout = """
    bo: FAIL
      Every pixel of 2 scenes is explained by:
        centers=half vertices=exact edges=inclusive rounding=any ends=both (not permitted)
          edges=inclusive: a triangle owns the centers on all its edges, so neighbors overlap
        centers=integer vertices=floor,truncate,even edges=inclusive rounding=any ends=both (not permitted)
          vertices=floor: coordinates are rounded down to whole numbers
          vertices=truncate: coordinates are rounded toward zero, as a cast to int does
          vertices=even: coordinates are rounded to whole numbers, with halves going to the even one
          edges=inclusive: a triangle owns the centers on all its edges, so neighbors overlap
        (28 combinations fit equally well.)
      The closest permitted convention, with 3 pixels wrong, is:
        centers=half vertices=exact edges=top-left,top-right rounding=high,low,start,end,even ends=both
        (10 combinations fit equally well.)

      Compared with centers=half vertices=exact edges=top-left rounding=high ends=both,
      the simplest scene that disagrees is number 1:
        scene 3 3
        triangle 0.5 0.5 2.5 0.5 0.5 2.5

               0   1   2
           0 ### ### +++
             ### ### +++
           1 ### +++   .
             ### +++
           2 +++   .   .
             +++
        ### in both   +++ only submitted   --- only expected

        (2, 0): expected 0, submitted 1
        (1, 1): expected 0, submitted 1
        (0, 2): expected 0, submitted 1


    """
  with_tool(() => {
    write_file("bo", "P1 3 3 111 110 100 P1 3 1 111")
    expect run_command("judge scenes bo") == CommandResult { exit_code: 1, stdout }
    expect run_command("judge scenes bo --permit edges=inclusive").stdout.starts_with("bo: PASS\n")
    expect run_command("judge scenes bo --permit centers=corner")
      == refusal("--permit: centers can't be 'corner': its choices are half, integer")
  })
}

test "an option that's given twice is refused, so that neither use is ignored" with scenarios {
  with_tool(() => {
    write_file("ann", top_left_dump)
    expect run_command("judge scenes ann --permit ends=start").exit_code == 1
    expect run_command("judge scenes ann --permit ends=start --permit centers=half")
      == refusal("--permit was given twice (see --help)")
    expect run_command("draw scenes --as ends=start --as centers=half")
      == refusal("--as was given twice (see --help)")
    expect run_command("scenes --seed 1 --seed 2") == refusal("--seed was given twice (see --help)")
  })
}

test "pixels that no convention explains are counted, and the first ten are listed" with scenarios {
  with_tool(() => {
    write_file("cy", "P1 4 6 1111 1111 1111 0000 0000 0000")
    result = run_command("judge - cy", input: "scene 4 6")
    expect result.exit_code == 1
    expect result.stdout.starts_with(
      "cy: FAIL\n  No convention explains every pixel. The best fit, with 12 pixels wrong, is:\n"
    )
    expect result.stdout.contains("(1680 combinations fit equally well.)")
    expect result.stdout.ends_with("    (1, 2): expected 0, submitted 1\n    and 2 more\n\n")
  })
}

test "a damaged or missing dump changes nobody else's report" with scenarios {
  with_tool(() => {
    write_file("ann", top_left_dump)
    write_file("bo", "P1 3 3 111 110 100 P1 3 1 111")
    write_file("cut", "P1 3 3 110")
    (ann, bo) = (run_command("judge scenes ann").stdout, run_command("judge scenes bo").stdout)
    cut = "cut: FAIL\n  The dump can't be judged: picture 1 has too few pixels (at byte 10).\n\n"
    expect run_command("judge scenes cut ann") == CommandResult { exit_code: 1, stdout: cut + ann }
    expect run_command("judge scenes ann gone cut bo")
      == CommandResult { ..refusal("\"gone\": no such file or folder"), stdout: ann + cut + bo }
  })
}

test "a dump that opens but can't be read gets no verdict, and the others do" with scenarios {
  with_tool(() => {
    write_file("ann", top_left_dump)
    ann = run_command("judge scenes ann").stdout
    expect run_command("judge scenes . ann")
      == CommandResult { ..refusal("\".\": it's a folder"), stdout: ann }
  })
}

test "a dump's name can't forge a line that says PASS" with scenarios {
  with_tool(() => {
    write_file("eve: PASS\nnobody", "")
    printed = run_command("judge scenes 'eve: PASS\nnobody'").stdout
    expect printed.lines()[0].ends_with("nobody: FAIL")
  })
}

test "nobody passes a contest that has no scenes" with scenarios {
  with_tool(() => {
    write_file("empty", "")
    expect run_command("judge empty empty") == refusal("empty: there are no scenes")
  })
}

test "the picture is cropped around the first mismatch, and not a later one" with scenarios {
  var submitted = Picture(60, 60)
  for (x, y) in [(30, 10), (5, 30), (50, 50)] { submitted.set(x, y) }
  ending = """
        Only columns 22 to 37 and rows 2 to 17 are shown.

        (30, 10): expected 0, submitted 1
        (5, 30): expected 0, submitted 1
        (50, 50): expected 0, submitted 1


    """
  with_tool(() => {
    write_file("di", dump.write(submitted))
    printed = run_command("judge - di", input: "scene 60 60").stdout
    expect printed.contains("\n      10{"   .".repeat(8)} +++{"   .".repeat(7)}\n")
    expect printed.ends_with(ending)
  })
}

test "a mistake with other errors on top is shown against the mistake" with scenarios {
  // The closest permitted convention disagrees on the triangle too, which is the simpler scene.
  scenes = "scene 3 3\ntriangle 0.5 0.5 2.5 0.5 0.5 2.5\nscene 10 2\nline 0 -9 9 -9"
  with_tool(() => {
    strays = each(1, 2, 10)
    write_file("ed", "P1 3 3 111 110 100 P1 10 2 {"1".repeat(strays).pad_end(20, '0')}")
    printed = run_command("judge - ed", input: scenes).stdout
    expect printed.contains("The best fit, with {strays.with_noun("pixel", "pixels")} wrong, is:")
    expect printed.contains("The closest permitted convention, with {strays + 3} pixels wrong, is:")
    expect printed.contains(
      "  Compared with centers=half vertices=exact edges=inclusive rounding=high ends=both,\n"
        + "  the simplest scene that disagrees is number 2:\n"
    )
  })
}

test "a mistake is only spelled out if it more than halves the wrong pixels" with scenarios {
  // The permitted conventions get four more pixels wrong than `edges=inclusive` does.
  scenes = "scene 4 4\ntriangle 0.5 0.5 3.5 0.5 0.5 3.5\nscene 10 1"
  with_tool(() => {
    strays = each(3, 4, 5)
    write_file("fay", "P1 4 4 1111 1110 1100 1000 P1 10 1 {"1".repeat(strays).pad_end(10, '0')}")
    printed = run_command("judge - fay", input: scenes).stdout
    expect printed.contains("The closest permitted convention, with {strays + 4} pixels wrong, is:")
    expect printed.contains(" edges=inclusive rounding=any ends=any (not permitted)\n")
    expect printed.contains("\n      edges=inclusive: a triangle owns") == (strays == 3)
  })
}

test "under a slip, a mistake is weighed against permitted conventions with that slip"
    with scenarios {
  // The last triangle is missing, so every convention without a slip is far worse.
  scenes =
    "scene 4 4\ntriangle 0.5 0.5 0.5 3.5 3.5 0.5\nscene 10 1\nscene 9 9\ntriangle 0 0 9 0 0 9"
  with_tool(() => {
    strays = each(3, 4)
    row = "1".repeat(strays).pad_end(10, '0')
    write_file("gil", "P1 4 4 1111 1110 1100 1000 P1 10 1 {row} P1 9 9 {"0".repeat(81)}")
    printed = run_command("judge - gil", input: scenes).stdout
    expect printed.contains(" edges=inclusive rounding=any ends=any slip=cull-cw (not permitted)\n")
    expect printed.contains("\n      edges=inclusive: a triangle owns") == (strays == 3)
    expect printed.contains("\n      slip=cull-cw: clockwise triangles are left out\n")
  })
}

test "in a contest with many slips, each entrant gets the report that they would alone"
    with scenarios {
  set_time_limit(120s)
  kinds = ["slip=flipped", "ends=both", "slip=no-lines", "slip=inverted", "ends=neither", "empty"]
  with_tool(() => {
    for kind in kinds[..5] {
      write_file(kind, run_command("draw scenes --as {kind}").stdout)
    }

    write_file("empty", "")
    alone = kinds.map(kind => run_command("judge scenes {kind}").stdout)
    expect run_command("judge scenes {"{kinds.join(" ")} ".repeat(50)}")
      == CommandResult { exit_code: 1, stdout: alone.join("").repeat(50) }
  })
}

test "a damaged dump fails, even if a permitted convention matches its whole pictures"
    with scenarios {
  (contents, scenes, line) = each(
    (
      "P1 1 1 0 P1 1 1 0 done",
      2,
      "1 of 2 scenes: there's more after picture 2, which should be the last (at byte 18)",
    ),
    (
      "P1 1 1 0\n".repeat(1002),
      1019,
      "1,002 of 1,019 scenes: picture 1003 is missing (at byte 9018)",
    ),
  )
  with_tool(() => {
    write_file("kit", contents)
    result = run_command("judge - kit", input: "scene 1 1\n".repeat(scenes))
    expect result.exit_code == 1
    expect result.stdout.starts_with("kit: FAIL\n  Judged on {line}.\n  Every pixel of ")
    expect result.stdout.ends_with("    (1680 combinations fit equally well.)\n\n")
  })
}
