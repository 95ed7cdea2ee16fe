// The reports on dumps that are damaged or can't be read.
import server/scenarios { CommandResult, run_command, write_file }
import ./contest { Contest, check_reports }
import ./main { refusal, top_left_dump, with_tool }

const three_scenes = """
  scene 3 3
  triangle 0.5 0.5 2.5 0.5 0.5 2.5
  scene 3 1
  line 0.5 0.5 2.5 0.5
  scene 2 2
  line -3 0.5 1.5 0.5
  """

// What fits `110 100 000` when the first of those scenes is all that's judged.
const top_left_ties = """
      centers=half vertices=exact edges=top-left rounding=high,low,start,end,even ends=both,start,end
      centers=half vertices=exact edges=top-left rounding=high,low,start,end,even ends=neither (not permitted)
      centers=half vertices=exact edges=top-left rounding=floor,cast ends=any (not permitted)
      centers=half vertices=floor,truncate,even edges=top-right,bottom-right,inclusive rounding=any ends=any (not permitted)
      centers=integer vertices=floor,truncate,even edges=top-left rounding=any ends=any (not permitted)
      (364 combinations fit equally well.)
  """

test "if the last picture is missing, those before it still name the mistake" with scenarios {
  ann = "P1\n3 3\n111\n110\n100\nP1\n3 1\n111\n"
  reports = """
    ann.pbm: FAIL
      Judged on 2 of 3 scenes: picture 3 is missing (at byte 30).
      Every pixel of 2 scenes is explained by:
        centers=half vertices=exact edges=inclusive rounding=any ends=both (not permitted)
          edges=inclusive: a triangle owns the centers on all its edges, so neighbors overlap
        centers=integer vertices=floor,truncate,even edges=inclusive rounding=any ends=both (not permitted)
          vertices=floor: coordinates are rounded down to whole numbers
          vertices=truncate: coordinates are rounded toward zero, as a cast to int does
          vertices=even: coordinates are rounded to whole numbers, with halves going to the even one
          edges=inclusive: a triangle owns the centers on all its edges, so neighbors overlap
        (28 combinations fit equally well.)
      The closest permitted convention, with 3 pixels wrong, is:
        centers=half vertices=exact edges=top-left,top-right rounding=high,low,start,end,even ends=both
        (10 combinations fit equally well.)

      Compared with centers=half vertices=exact edges=top-left rounding=high ends=both,
      the simplest scene that disagrees is number 1:
        scene 3 3
        triangle 0.5 0.5 2.5 0.5 0.5 2.5

               0   1   2
           0 ### ### +++
             ### ### +++
           1 ### +++   .
             ### +++
           2 +++   .   .
             +++
        ### in both   +++ only submitted   --- only expected

        (2, 0): expected 0, submitted 1
        (1, 1): expected 0, submitted 1
        (0, 2): expected 0, submitted 1


    """
  check_reports(Contest { scenes: three_scenes, dumps: [("ann.pbm", ann)], reports })
}

test "a slip is found in a dump that's cut off" with scenarios {
  scenes = """
    scene 2 2
    triangle 0.25 0.25 1 0.25 0.25 1
    scene 3 3
    triangle 0.5 0.5 2.5 0.5 0.5 2.5
    scene 3 3
    triangle 2.5 2.5 2.5 0.5 0.5 2.5
    scene 3 3
    triangle 0 0 2 0 0 2
    scene 3 3
    triangle 2 2 2 0 0 2
    scene 3 1
    line 0.5 0.5 2.5 0.5
    scene 3 1
    line 0 0 2 0
    scene 5 3
    line 0.5 0.5 4.5 2.5
    """
  bob = "P1\n2 2\n00\n10\nP1\n3 3\n000\n100\n110\nP1\n3 3\n000\n010\n000\nP1\n3 3\n000\n000\n100\n"
    + "P1\n3 3\n000\n110\n010\nP1\n3 1\n111\nP1\n3 1\n1"
  reports = """
    bob.pbm: FAIL
      Judged on 6 of 8 scenes: picture 7 has too few pixels (at byte 108).
      Every pixel of 6 scenes is explained by:
        centers=half vertices=exact edges=top-left rounding=any ends=both slip=flipped (not permitted)
          slip=flipped: the rows are in reverse order
        (7 combinations fit equally well.)

      Compared with centers=half vertices=exact edges=top-left rounding=high ends=both,
      the simplest scene that disagrees is number 1:
        scene 2 2
        triangle 0.25 0.25 1 0.25 0.25 1

               0   1
           0 ---   .
             ---
           1 +++   .
             +++
        ### in both   +++ only submitted   --- only expected

        (0, 0): expected 1, submitted 0
        (0, 1): expected 0, submitted 1


    """
  check_reports(Contest { scenes, dumps: [("bob.pbm", bob)], reports })
}

test "the last picture doesn't count if a timing is printed after it" with scenarios {
  scenes = """
    scene 3 3
    triangle 0.5 0.5 2.5 0.5 0.5 2.5
    scene 3 1
    line 0.5 0.5 2.5 0.5
    """
  cy = "P1\n3 3\n110\n100\n000\nP1\n3 1\n010\ndone in 3 ms\n"
  reports = """
    cy.pbm: FAIL
      Judged on 1 of 2 scenes: there's more after picture 2, which should be the last (at byte 30).
      Every pixel of 1 scene is explained by:
    {top_left_ties}


    """
  check_reports(Contest { scenes, dumps: [("cy.pbm", cy)], reports })
}

test "a picture after one of the wrong size doesn't count, even if it looks sound" with scenarios {
  di = "P1\n3 3\n111\n110\n100\nP1\n1 3\n0\n0\n0\nP1\n2 2\n00\n11\n"
  reports = """
    di.pbm: FAIL
      Judged on 1 of 3 scenes: picture 2 is 1 by 3, which isn't its scene's size (at byte 25).
      Every pixel of 1 scene is explained by:
        centers=half vertices=exact edges=inclusive rounding=any ends=any (not permitted)
          edges=inclusive: a triangle owns the centers on all its edges, so neighbors overlap
        centers=integer vertices=floor,truncate,even edges=inclusive rounding=any ends=any (not permitted)
          vertices=floor: coordinates are rounded down to whole numbers
          vertices=truncate: coordinates are rounded toward zero, as a cast to int does
          vertices=even: coordinates are rounded to whole numbers, with halves going to the even one
          edges=inclusive: a triangle owns the centers on all its edges, so neighbors overlap
        (112 combinations fit equally well.)
      The closest permitted convention, with 3 pixels wrong, is:
        centers=half vertices=exact edges=top-left,top-right rounding=high,low,start,end,even ends=both,start,end
        (30 combinations fit equally well.)

      Compared with centers=half vertices=exact edges=top-left rounding=high ends=both,
      the simplest scene that disagrees is number 1:
        scene 3 3
        triangle 0.5 0.5 2.5 0.5 0.5 2.5

               0   1   2
           0 ### ### +++
             ### ### +++
           1 ### +++   .
             ### +++
           2 +++   .   .
             +++
        ### in both   +++ only submitted   --- only expected

        (2, 0): expected 0, submitted 1
        (1, 1): expected 0, submitted 1
        (0, 2): expected 0, submitted 1


    """
  check_reports(Contest { scenes: three_scenes, dumps: [("di.pbm", di)], reports })
}

test "a dump with no whole picture can't be judged" with scenarios {
  ed = "P1\n3 3\n111\n11"
  flo = ""
  reports = """
    ed.pbm: FAIL
      The dump can't be judged: picture 1 has too few pixels (at byte 13).

    flo.pbm: FAIL
      The dump can't be judged: picture 1 is missing (at byte 0).


    """
  check_reports(Contest {
    scenes: three_scenes,
    dumps: [("ed.pbm", ed), ("flo.pbm", flo)],
    reports,
  })
}

test "--permit holds for a damaged dump too" with scenarios {
  gus = "P1 3 3 110 100 000 P1 3 1 111 P1 2 2 11 0x"
  reports = """
    gus.pbm: FAIL
      Judged on 2 of 3 scenes: picture 3 has a pixel that isn't 0 or 1 (at byte 41).
      Every pixel of 2 scenes is explained by:
        centers=half vertices=exact edges=top-left rounding=any ends=both (not permitted)
          ends=both: a line includes both of its endpoints
        centers=integer vertices=floor,truncate,even edges=top-left rounding=any ends=both (not permitted)
          centers=integer: pixel (x, y) is sampled at (x, y)
          vertices=floor: coordinates are rounded down to whole numbers
          vertices=truncate: coordinates are rounded toward zero, as a cast to int does
          vertices=even: coordinates are rounded to whole numbers, with halves going to the even one
          ends=both: a line includes both of its endpoints
        (28 combinations fit equally well.)
      The closest permitted convention, with 1 pixel wrong, is:
        centers=half vertices=exact edges=top-left rounding=high,low,start,end,even ends=start
        (5 combinations fit equally well.)

      Compared with centers=half vertices=exact edges=top-left rounding=high ends=start,
      the simplest scene that disagrees is number 2:
        scene 3 1
        line 0.5 0.5 2.5 0.5

               0   1   2
           0 ### ### +++
             ### ### +++
        ### in both   +++ only submitted   --- only expected

        (2, 0): expected 0, submitted 1


    """
  check_reports(Contest {
    scenes: three_scenes,
    dumps: [("gus.pbm", gus)],
    reports,
    options: "--permit 'centers=half ends=start'",
  })
}

test "dumps of different lengths are judged together, and the undamaged one passes" with scenarios {
  hal = "P1 3 3 110 100 001 P1 3 1 1"
  ivy = "P1\n3 3\n110\n100\n000\nP1\n3 1\n111\nP1\n2 2\n11\n00\n"
  jo = "P1 3 3 110 100 000 P1 3 1 000 Segmentation fault\n"
  reports = """
    hal.pbm: FAIL
      Judged on 1 of 3 scenes: picture 2 has too few pixels (at byte 27).
      No convention explains every pixel. The best fit, with 1 pixel wrong, is:
    {top_left_ties}

      Compared with centers=half vertices=exact edges=top-left rounding=high ends=both,
      the simplest scene that disagrees is number 1:
        scene 3 3
        triangle 0.5 0.5 2.5 0.5 0.5 2.5

               0   1   2
           0 ### ###   .
             ### ###
           1 ###   .   .
             ###
           2   .   . +++
                     +++
        ### in both   +++ only submitted   --- only expected

        (2, 2): expected 0, submitted 1

    ivy.pbm: PASS
      Every pixel of 3 scenes is explained by:
        centers=half vertices=exact edges=top-left rounding=high,low,start,end,even ends=both
        centers=half vertices=exact edges=top-left rounding=floor,cast ends=both (not permitted)
        centers=integer vertices=floor,truncate,even edges=top-left rounding=any ends=both (not permitted)
        (28 combinations fit equally well.)

    jo.pbm: FAIL
      Judged on 1 of 3 scenes: picture 3 doesn't begin with P1 or P4, a width and a height (at byte 30).
      Every pixel of 1 scene is explained by:
    {top_left_ties}


    """
  check_reports(Contest {
    scenes: three_scenes,
    dumps: [("hal.pbm", hal), ("ivy.pbm", ivy), ("jo.pbm", jo)],
    reports,
  })
}

test "a P4 picture whose header ends in CR LF isn't judged" with scenarios {
  // The LF is read as the first row, which leaves the real one in front of the next header.
  scenes = """
    scene 8 1
    line 2.5 0.5 5.5 0.5
    scene 8 1
    line 2.5 0.5 5.5 0.5
    """
  ann = "P4\r\n8 1\r\n<P4\r\n8 1\r\n<"
  reports = """
    ann.pbm: FAIL
      The dump can't be judged: picture 2 doesn't begin with P1 or P4, a width and a height (at byte 9).


    """
  check_reports(Contest { scenes, dumps: [("ann.pbm", ann)], reports })
}

test "a picture that a timing fills up doesn't count" with scenarios {
  // The second picture stops a pixel short, and the 1 of `12 ms` fills it up.
  scenes = """
    scene 3 3
    triangle 0.5 0.5 2.5 0.5 0.5 2.5
    scene 3 1
    line 0.5 0.5 1.5 0.5
    scene 1 1
    """
  bob = "P1 3 3 111 110 100 P1 3 1 1112 ms\n"
  reports = """
    bob.pbm: FAIL
      Judged on 1 of 3 scenes: picture 3 doesn't begin with P1 or P4, a width and a height (at byte 29).
      Every pixel of 1 scene is explained by:
        centers=half vertices=exact edges=inclusive rounding=any ends=any (not permitted)
          edges=inclusive: a triangle owns the centers on all its edges, so neighbors overlap
        centers=integer vertices=floor,truncate,even edges=inclusive rounding=any ends=any (not permitted)
          vertices=floor: coordinates are rounded down to whole numbers
          vertices=truncate: coordinates are rounded toward zero, as a cast to int does
          vertices=even: coordinates are rounded to whole numbers, with halves going to the even one
          edges=inclusive: a triangle owns the centers on all its edges, so neighbors overlap
        (112 combinations fit equally well.)
      The closest permitted convention, with 3 pixels wrong, is:
        centers=half vertices=exact edges=top-left,top-right rounding=high,low,start,end,even ends=both,start,end
        (30 combinations fit equally well.)

      Compared with centers=half vertices=exact edges=top-left rounding=high ends=both,
      the simplest scene that disagrees is number 1:
        scene 3 3
        triangle 0.5 0.5 2.5 0.5 0.5 2.5

               0   1   2
           0 ### ### +++
             ### ### +++
           1 ### +++   .
             ### +++
           2 +++   .   .
             +++
        ### in both   +++ only submitted   --- only expected

        (2, 0): expected 0, submitted 1
        (1, 1): expected 0, submitted 1
        (0, 2): expected 0, submitted 1


    """
  check_reports(Contest { scenes, dumps: [("bob.pbm", bob)], reports })
}

test "a last picture that a timing fills up counts no more than one that's cut off" with scenarios {
  scenes = """
    scene 3 3
    triangle 0.5 0.5 2.5 0.5 0.5 2.5
    scene 3 1
    line 0.5 0.5 1.5 0.5
    """
  cy = "P1 3 3 110 100 000 P1 3 1 1112 ms\n"
  di = "P1 3 3 110 100 000 P1 3 1 1"
  reports = """
    cy.pbm: FAIL
      Judged on 1 of 2 scenes: there's more after picture 2, which should be the last (at byte 29).
      Every pixel of 1 scene is explained by:
    {top_left_ties}

    di.pbm: FAIL
      Judged on 1 of 2 scenes: picture 2 has too few pixels (at byte 27).
      Every pixel of 1 scene is explained by:
    {top_left_ties}


    """
  check_reports(Contest { scenes, dumps: [("cy.pbm", cy), ("di.pbm", di)], reports })
}

test "a dump with more after its only picture can't be judged" with scenarios {
  scenes = "scene 3 1\nline 0.5 0.5 1.5 0.5\n"
  ed = "P1 3 1 110\ndone in 3 ms\n"
  reports = """
    ed.pbm: FAIL
      The dump can't be judged: there's more after picture 1, which should be the last (at byte 11).


    """
  check_reports(Contest { scenes, dumps: [("ed.pbm", ed)], reports })
}

test "a width that runs on from P1 or P4 is refused, but a comment can part them" with scenarios {
  scenes = "scene 2 1\nline 0.5 0.5 1.5 0.5\n"
  flo = "P12 1 11\n"
  gus = "P42 1\n@"
  hal = "P1# mine\n2 1 11\n"
  reports = """
    flo.pbm: FAIL
      The dump can't be judged: picture 1 doesn't begin with P1 or P4, a width and a height (at byte 2).

    gus.pbm: FAIL
      The dump can't be judged: picture 1 doesn't begin with P1 or P4, a width and a height (at byte 2).

    hal.pbm: PASS
      Every pixel of 1 scene is explained by:
        centers=half vertices=exact edges=top-left,top-right,bottom-left,bottom-right rounding=high,low,start,end,even ends=both
        centers=half vertices=exact edges=top-left,top-right,bottom-left,bottom-right rounding=floor,cast ends=both (not permitted)
        centers=half vertices=exact edges=inclusive,exclusive rounding=any ends=both (not permitted)
        centers=half vertices=even edges=any rounding=high,start,end,even,cast ends=any (not permitted)
        centers=integer vertices=floor,truncate edges=any rounding=any ends=both (not permitted)
        centers=integer vertices=even edges=any rounding=any ends=both,start (not permitted)
        (330 combinations fit equally well.)


    """
  check_reports(Contest {
    scenes,
    dumps: [("flo.pbm", flo), ("gus.pbm", gus), ("hal.pbm", hal)],
    reports,
  })
}

test "a width that runs on from P1 costs the picture before it too" with scenarios {
  scenes = """
    scene 3 3
    triangle 0.5 0.5 2.5 0.5 0.5 2.5
    scene 3 1
    line 0.5 0.5 1.5 0.5
    scene 1 1
    """
  ivy = "P1 3 3 110 100 000 P1 3 1 110 P11 1 0\n"
  reports = """
    ivy.pbm: FAIL
      Judged on 1 of 3 scenes: picture 3 doesn't begin with P1 or P4, a width and a height (at byte 32).
      Every pixel of 1 scene is explained by:
    {top_left_ties}


    """
  check_reports(Contest { scenes, dumps: [("ivy.pbm", ivy)], reports })
}

test "a damaged dump fails, even if a permitted convention matches its whole pictures"
    with scenarios {
  (contents, scenes, line) = each(
    (
      "P1 1 1 0 P1 1 1 0 done",
      2,
      "1 of 2 scenes: there's more after picture 2, which should be the last (at byte 18)",
    ),
    (
      "P1 1 1 0\n".repeat(1002),
      1019,
      "1,002 of 1,019 scenes: picture 1003 is missing (at byte 9018)",
    ),
  )
  with_tool(() => {
    write_file("kit", contents)
    result = run_command("judge - kit", input: "scene 1 1\n".repeat(scenes))
    expect result.exit_code == 1
    expect result.stdout.starts_with("kit: FAIL\n  Judged on {line}.\n  Every pixel of ")
    expect result.stdout.ends_with("    (1680 combinations fit equally well.)\n\n")
  })
}

test "a damaged or missing dump changes nobody else's report" with scenarios {
  with_tool(() => {
    write_file("ann", top_left_dump)
    write_file("bo", "P1 3 3 111 110 100 P1 3 1 111")
    write_file("cut", "P1 3 3 110")
    (ann, bo) = (run_command("judge scenes ann").stdout, run_command("judge scenes bo").stdout)
    cut = "cut: FAIL\n  The dump can't be judged: picture 1 has too few pixels (at byte 10).\n\n"
    expect run_command("judge scenes cut ann") == CommandResult { exit_code: 1, stdout: cut + ann }
    expect run_command("judge scenes ann gone cut bo")
      == CommandResult { ..refusal("\"gone\": no such file or folder"), stdout: ann + cut + bo }
  })
}

test "a dump that opens but can't be read gets no verdict, and the others do" with scenarios {
  with_tool(() => {
    write_file("ann", top_left_dump)
    ann = run_command("judge scenes ann").stdout
    expect run_command("judge scenes . ann")
      == CommandResult { ..refusal("\".\": it's a folder"), stdout: ann }
  })
}

test "a missing file gives the code 2, even if a failure comes after it" with scenarios {
  stdout = """
    di.pbm: PASS
      Every pixel of 2 scenes is explained by:
        centers=half vertices=exact edges=top-left rounding=high,low,start,end,even ends=both
        centers=half vertices=exact edges=top-left rounding=floor,cast ends=both (not permitted)
        centers=integer vertices=floor,truncate,even edges=top-left rounding=any ends=both (not permitted)
        (28 combinations fit equally well.)

    ed.pbm: FAIL
      The dump can't be judged: picture 2 doesn't begin with P1 or P4, a width and a height (at byte 23).


    """
  with_tool(() => {
    write_file("di.pbm", "P1 3 3 110 100 000 P1 3 1 111\n")
    write_file("ed.pbm", "P1 3 3 110 100 000 P1 3")
    expect run_command("judge scenes di.pbm gone.pbm ed.pbm")
      == CommandResult { ..refusal("\"gone.pbm\": no such file or folder"), stdout }
  })
}
