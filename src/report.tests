// The reports on undamaged dumps that no slip explains. The others are in slip_reports.tests and
// damage_reports.tests.
import server/scenarios { CommandResult, run_command, write_file }
import ./contest { Contest, check_reports, varied_scenes }
import ./dump
import ./main { refusal, top_left_dump, two_scenes, with_tool }

test "a pass lists every convention that fits" with scenarios {
  stdout = """
    ann: PASS
      Every pixel of 2 scenes is explained by:
        centers=half vertices=exact edges=top-left rounding=high,low,start,end,even ends=both
        centers=half vertices=exact edges=top-left rounding=floor,cast ends=both (not permitted)
        centers=integer vertices=floor,truncate,even edges=top-left rounding=any ends=both (not permitted)
        (28 combinations fit equally well.)


    """
  with_tool(() => {
    write_file("ann", top_left_dump)
    expect run_command("judge scenes ann") == CommandResult { stdout }
  })
}

test "a failure names the mistake, and shows a scene where it matters" with scenarios {
  stdout = """
    bo: FAIL
      Every pixel of 2 scenes is explained by:
        centers=half vertices=exact edges=inclusive rounding=any ends=both (not permitted)
          edges=inclusive: a triangle owns the centers on all its edges, so neighbors overlap
        centers=integer vertices=floor,truncate,even edges=inclusive rounding=any ends=both (not permitted)
          vertices=floor: coordinates are rounded down to whole numbers
          vertices=truncate: coordinates are rounded toward zero, as a cast to int does
          vertices=even: coordinates are rounded to whole numbers, with halves going to the even one
          edges=inclusive: a triangle owns the centers on all its edges, so neighbors overlap
        (28 combinations fit equally well.)
      The closest permitted convention, with 3 pixels wrong, is:
        centers=half vertices=exact edges=top-left,top-right rounding=high,low,start,end,even ends=both
        (10 combinations fit equally well.)

      Compared with centers=half vertices=exact edges=top-left rounding=high ends=both,
      the simplest scene that disagrees is number 1:
        scene 3 3
        triangle 0.5 0.5 2.5 0.5 0.5 2.5

               0   1   2
           0 ### ### +++
             ### ### +++
           1 ### +++   .
             ### +++
           2 +++   .   .
             +++
        ### in both   +++ only submitted   --- only expected

        (2, 0): expected 0, submitted 1
        (1, 1): expected 0, submitted 1
        (0, 2): expected 0, submitted 1


    """
  with_tool(() => {
    write_file("bo", "P1 3 3 111 110 100 P1 3 1 111")
    expect run_command("judge scenes bo") == CommandResult { exit_code: 1, stdout }
    expect run_command("judge scenes bo --permit edges=inclusive").stdout.starts_with("bo: PASS\n")
    expect run_command("judge scenes bo --permit centers=corner")
      == refusal("--permit: centers can't be 'corner': its choices are half, integer")
  })
}

test "pixels that no convention explains are counted, and the first ten are listed" with scenarios {
  with_tool(() => {
    write_file("cy", "P1 4 6 1111 1111 1111 0000 0000 0000")
    result = run_command("judge - cy", input: "scene 4 6")
    expect result.exit_code == 1
    expect result.stdout.starts_with(
      "cy: FAIL\n  No convention explains every pixel. The best fit, with 12 pixels wrong, is:\n"
    )
    expect result.stdout.contains("(1680 combinations fit equally well.)")
    expect result.stdout.ends_with("    (1, 2): expected 0, submitted 1\n    and 2 more\n\n")
  })
}

test "the picture is cropped around the first mismatch, and not a later one" with scenarios {
  var submitted = Picture(60, 60)
  for (x, y) in [(30, 10), (5, 30), (50, 50)] { submitted.set(x, y) }
  ending = """
        Only columns 22 to 37 and rows 2 to 17 are shown.

        (30, 10): expected 0, submitted 1
        (5, 30): expected 0, submitted 1
        (50, 50): expected 0, submitted 1


    """
  with_tool(() => {
    write_file("di", dump.write(submitted))
    printed = run_command("judge - di", input: "scene 60 60").stdout
    expect printed.contains("\n      10{"   .".repeat(8)} +++{"   .".repeat(7)}\n")
    expect printed.ends_with(ending)
  })
}

test "a mistake with other errors on top is shown against the mistake" with scenarios {
  // The closest permitted convention disagrees on the triangle too, which is the simpler scene.
  scenes = "scene 3 3\ntriangle 0.5 0.5 2.5 0.5 0.5 2.5\nscene 10 2\nline 0 -9 9 -9"
  with_tool(() => {
    strays = each(1, 2, 10)
    write_file("ed", "P1 3 3 111 110 100 P1 10 2 {"1".repeat(strays).pad_end(20, '0')}")
    printed = run_command("judge - ed", input: scenes).stdout
    expect printed.contains("The best fit, with {strays.with_noun("pixel", "pixels")} wrong, is:")
    expect printed.contains("The closest permitted convention, with {strays + 3} pixels wrong, is:")
    expect printed.contains(
      "  Compared with centers=half vertices=exact edges=inclusive rounding=high ends=both,\n"
        + "  the simplest scene that disagrees is number 2:\n"
    )
  })
}

test "a mistake is only spelled out if it more than halves the wrong pixels" with scenarios {
  // The permitted conventions get four more pixels wrong than `edges=inclusive` does.
  scenes = "scene 4 4\ntriangle 0.5 0.5 3.5 0.5 0.5 3.5\nscene 10 1"
  with_tool(() => {
    strays = each(3, 4, 5)
    write_file("fay", "P1 4 4 1111 1110 1100 1000 P1 10 1 {"1".repeat(strays).pad_end(10, '0')}")
    printed = run_command("judge - fay", input: scenes).stdout
    expect printed.contains("The closest permitted convention, with {strays + 4} pixels wrong, is:")
    expect printed.contains(" edges=inclusive rounding=any ends=any (not permitted)\n")
    expect printed.contains("\n      edges=inclusive: a triangle owns") == (strays == 3)
  })
}

test "a mistake that fits only a little better is listed, and isn't spelled out" with scenarios {
  ivy = """
    P1 2 2 10 00  P1 3 3 110 100 000  P1 3 3 000 010 000  P1 3 3 100 000 000  P1 3 3 010 110 000
    P1 3 1 010  P1 3 1 110  P1 5 3 00000 01100 00010  P1 5 3 00000 01100 00010
    P1 5 3 11000 00110 00000  P1 5 3 11000 00110 00000  P1 3 2 100 011  P1 3 3 000 100 011
    P1 3 2 000 111  P1 4 2 1111 0000  P1 4 1 1000  P1 4 4 0000 0110 0100 0001
    P1 4 4 1111 1110 1100 1001  P1 4 3 1111 1110 1000  P1 3 5 100 010 010 010 101
    P1 4 4 1110 1100 1000 0001
    """
  jo = """
    P1 2 2 10 00  P1 3 3 110 100 000  P1 3 3 000 010 000  P1 3 3 100 000 000  P1 3 3 010 110 000
    P1 3 1 010  P1 3 1 110  P1 5 3 00000 01100 00010  P1 5 3 00000 01100 00010
    P1 5 3 11000 00110 00000  P1 5 3 11000 00110 00000  P1 3 2 100 011  P1 3 3 000 100 011
    P1 3 2 000 111  P1 4 2 1111 0000  P1 4 1 1000  P1 4 4 0000 0110 0100 0001
    P1 4 4 1111 1110 1100 1000  P1 4 3 1111 1110 1000  P1 3 5 100 010 010 010 001
    P1 4 4 1110 1100 1000 0000
    """
  reports = """
    ivy.pbm: FAIL
      No convention explains every pixel. The best fit, with 4 pixels wrong, is:
        centers=half vertices=exact edges=top-left rounding=high ends=neither (not permitted)
      The closest permitted convention, with 7 pixels wrong, is:
        centers=half vertices=exact edges=top-left rounding=high ends=start,end
        (2 combinations fit equally well.)

      Compared with centers=half vertices=exact edges=top-left rounding=high ends=neither,
      the simplest scene that disagrees is number 20:
        scene 3 5
        line 0.75 0.25 2.25 4.75

               0   1   2
           0 ###   .   .
             ###
           1   . ###   .
                 ###
           2   . ###   .
                 ###
           3   . ###   .
                 ###
           4 +++   . ###
             +++     ###
        ### in both   +++ only submitted   --- only expected

        (0, 4): expected 0, submitted 1

    jo.pbm: FAIL
      No convention explains every pixel. The best fit, with 1 pixel wrong, is:
        centers=half vertices=exact edges=top-left rounding=high ends=neither (not permitted)
          ends=neither: a line leaves out both of its endpoints
      The closest permitted convention, with 4 pixels wrong, is:
        centers=half vertices=exact edges=top-left rounding=high ends=start,end
        (2 combinations fit equally well.)

      Compared with centers=half vertices=exact edges=top-left rounding=high ends=neither,
      the simplest scene that disagrees is number 17:
        scene 4 4
        triangle 0.75 0.75 3.75 0.75 0.75 3.75

               0   1   2   3
           0   .   .   .   .

           1   . ### ###   .
                 ### ###
           2   . ###   .   .
                 ###
           3   .   .   . +++
                         +++
        ### in both   +++ only submitted   --- only expected

        (3, 3): expected 0, submitted 1


    """
  check_reports(Contest {
    scenes: varied_scenes(),
    dumps: [("ivy.pbm", ivy), ("jo.pbm", jo)],
    reports,
  })
}

test "a dump's name can't forge a line that says PASS" with scenarios {
  with_tool(() => {
    write_file("eve: PASS\nnobody", "")
    printed = run_command("judge scenes 'eve: PASS\nnobody'").stdout
    expect printed.lines()[0].ends_with("nobody: FAIL")
  })
}

test "an entrant passes with P1 and P4, comments, and scenes whose lines end in any way"
    with scenarios {
  scenes = "# two scenes\r\nscene 3 2\r\nline 2.5 0.5 1.5 1.5 # leftward\r"
    + "scene 3 1\nline 0.5 0.5 2.50 0.5\n"
  ann = "P4\n3 2\n?_# next\nP1 3 1 1 1 1\n# done"
  reports = """
    ann.pbm: PASS
      Every pixel of 2 scenes is explained by:
        centers=half vertices=exact edges=top-left,top-right,bottom-left,bottom-right rounding=high,low,start,end,even ends=both
        centers=half vertices=exact edges=top-left,top-right,bottom-left,bottom-right rounding=floor,cast ends=both (not permitted)
        centers=half vertices=exact edges=inclusive,exclusive rounding=any ends=both (not permitted)
        centers=integer vertices=floor,truncate edges=any rounding=any ends=both (not permitted)
        (126 combinations fit equally well.)


    """
  check_reports(Contest { scenes, dumps: [("ann.pbm", ann)], reports, exit_code: 0 })
}

test "--permit makes a mistake of each choice that it leaves out" with scenarios {
  bo = "P1 3 3 111 110 100 P1 3 1 111\n"
  cy = "P1 3 3 110 100 000 P1 3 1 111\n"
  reports = """
    bo.pbm: PASS
      Every pixel of 2 scenes is explained by:
        centers=half vertices=exact edges=inclusive rounding=high,low,start,end,even ends=both
        centers=half vertices=exact edges=inclusive rounding=floor,cast ends=both (not permitted)
        centers=integer vertices=floor,truncate,even edges=inclusive rounding=any ends=both (not permitted)
        (28 combinations fit equally well.)

    cy.pbm: FAIL
      Every pixel of 2 scenes is explained by:
        centers=half vertices=exact edges=top-left rounding=any ends=both (not permitted)
          edges=top-left: a triangle owns the centers on its left edges and on a flat top
        centers=integer vertices=floor,truncate,even edges=top-left rounding=any ends=both (not permitted)
          vertices=floor: coordinates are rounded down to whole numbers
          vertices=truncate: coordinates are rounded toward zero, as a cast to int does
          vertices=even: coordinates are rounded to whole numbers, with halves going to the even one
          edges=top-left: a triangle owns the centers on its left edges and on a flat top
        (28 combinations fit equally well.)
      The closest permitted convention, with 3 pixels wrong, is:
        centers=half vertices=exact edges=inclusive rounding=high,low,start,end,even ends=both
        (5 combinations fit equally well.)

      Compared with centers=half vertices=exact edges=inclusive rounding=high ends=both,
      the simplest scene that disagrees is number 1:
        scene 3 3
        triangle 0.5 0.5 2.5 0.5 0.5 2.5

               0   1   2
           0 ### ### ---
             ### ### ---
           1 ### ---   .
             ### ---
           2 ---   .   .
             ---
        ### in both   +++ only submitted   --- only expected

        (2, 0): expected 1, submitted 0
        (1, 1): expected 1, submitted 0
        (0, 2): expected 1, submitted 0


    """
  check_reports(Contest {
    scenes: two_scenes,
    dumps: [("bo.pbm", bo), ("cy.pbm", cy)],
    reports,
    options: "--permit edges=inclusive",
  })
}

test "a picture that's cropped stays on the canvas, and mismatches outside it are listed"
    with scenarios {
  strays = [
    (30, 12),
    (31, 12),
    (39, 12),
    (0, 13),
    (30, 13),
    (22, 14),
    (37, 15),
    (38, 15),
    (5, 18),
    (25, 19),
    (26, 19),
    (39, 19),
  ]
  var flo = Picture(40, 20)
  for (x, y) in strays { flo.set(x, y) }
  reports = """
    flo.pbm: FAIL
      No convention explains every pixel. The best fit, with 12 pixels wrong, is:
        centers=any vertices=exact edges=top-left,top-right,bottom-left,bottom-right rounding=high,low,start,end,even ends=both,start,end
        centers=any vertices=exact edges=top-left,top-right,bottom-left,bottom-right rounding=high,low,start,end,even ends=neither (not permitted)
        centers=any vertices=exact edges=top-left,top-right,bottom-left,bottom-right rounding=floor,cast ends=any (not permitted)
        centers=any vertices=exact edges=inclusive,exclusive rounding=any ends=any (not permitted)
        centers=any vertices=floor,truncate,nearest,even edges=any rounding=any ends=any (not permitted)
        (1680 combinations fit equally well.)

      Compared with centers=half vertices=exact edges=top-left rounding=high ends=both,
      the simplest scene that disagrees is number 1:
        scene 40 20

              22  23  24  25  26  27  28  29  30  31  32  33  34  35  36  37
           4   .   .   .   .   .   .   .   .   .   .   .   .   .   .   .   .

           5   .   .   .   .   .   .   .   .   .   .   .   .   .   .   .   .

           6   .   .   .   .   .   .   .   .   .   .   .   .   .   .   .   .

           7   .   .   .   .   .   .   .   .   .   .   .   .   .   .   .   .

           8   .   .   .   .   .   .   .   .   .   .   .   .   .   .   .   .

           9   .   .   .   .   .   .   .   .   .   .   .   .   .   .   .   .

          10   .   .   .   .   .   .   .   .   .   .   .   .   .   .   .   .

          11   .   .   .   .   .   .   .   .   .   .   .   .   .   .   .   .

          12   .   .   .   .   .   .   .   . +++ +++   .   .   .   .   .   .
                                             +++ +++
          13   .   .   .   .   .   .   .   . +++   .   .   .   .   .   .   .
                                             +++
          14 +++   .   .   .   .   .   .   .   .   .   .   .   .   .   .   .
             +++
          15   .   .   .   .   .   .   .   .   .   .   .   .   .   .   . +++
                                                                         +++
          16   .   .   .   .   .   .   .   .   .   .   .   .   .   .   .   .

          17   .   .   .   .   .   .   .   .   .   .   .   .   .   .   .   .

          18   .   .   .   .   .   .   .   .   .   .   .   .   .   .   .   .

          19   .   .   . +++ +++   .   .   .   .   .   .   .   .   .   .   .
                         +++ +++
        ### in both   +++ only submitted   --- only expected
        Only columns 22 to 37 and rows 4 to 19 are shown.

        (30, 12): expected 0, submitted 1
        (31, 12): expected 0, submitted 1
        (39, 12): expected 0, submitted 1
        (0, 13): expected 0, submitted 1
        (30, 13): expected 0, submitted 1
        (22, 14): expected 0, submitted 1
        (37, 15): expected 0, submitted 1
        (38, 15): expected 0, submitted 1
        (5, 18): expected 0, submitted 1
        (25, 19): expected 0, submitted 1
        and 2 more


    """
  check_reports(Contest { scenes: "scene 40 20\n", dumps: [("flo.pbm", dump.write(flo))], reports })
}
