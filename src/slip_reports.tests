// The reports on dumps that a slip explains best.
import server/scenarios { CommandResult, run_command, write_file }
import ./contest { Contest, check_reports, varied_scenes }
import ./main { with_tool }

test "an entrant who draws upside down is blamed for nothing else, and the next passes"
    with scenarios {
  ann = """
    P1 2 2 00 10  P1 3 3 000 100 110  P1 3 3 000 010 000  P1 3 3 000 000 100  P1 3 3 000 110 010
    P1 3 1 111  P1 3 1 110  P1 5 3 00011 01100 10000  P1 5 3 00011 01100 10000
    P1 5 3 00000 00110 11000  P1 5 3 00000 00110 11000  P1 3 2 011 100  P1 3 3 011 100 000
    P1 3 2 111 000  P1 4 2 0000 1111  P1 4 1 1000  P1 4 4 0000 0100 0110 0000
    P1 4 4 1000 1100 1110 1111  P1 4 3 1000 1110 1111  P1 3 5 001 010 010 010 100
    P1 4 4 0000 1000 1100 1110
    """
  bob = """
    P1 2 2 10 00  P1 3 3 110 100 000  P1 3 3 000 010 000  P1 3 3 100 000 000  P1 3 3 010 110 000
    P1 3 1 111  P1 3 1 110  P1 5 3 10000 01100 00011  P1 5 3 10000 01100 00011
    P1 5 3 11000 00110 00000  P1 5 3 11000 00110 00000  P1 3 2 100 011  P1 3 3 000 100 011
    P1 3 2 000 111  P1 4 2 1111 0000  P1 4 1 1000  P1 4 4 0000 0110 0100 0000
    P1 4 4 1111 1110 1100 1000  P1 4 3 1111 1110 1000  P1 3 5 100 010 010 010 001
    P1 4 4 1110 1100 1000 0000
    """
  reports = """
    ann.pbm: FAIL
      Every pixel of 21 scenes is explained by:
        centers=half vertices=exact edges=top-left rounding=high ends=both slip=flipped (not permitted)
          slip=flipped: the rows are in reverse order

      Compared with centers=half vertices=exact edges=top-left rounding=high ends=both,
      the simplest scene that disagrees is number 1:
        scene 2 2
        triangle 0.25 0.25 1 0.25 0.25 1

               0   1
           0 ---   .
             ---
           1 +++   .
             +++
        ### in both   +++ only submitted   --- only expected

        (0, 0): expected 1, submitted 0
        (0, 1): expected 0, submitted 1

    bob.pbm: PASS
      Every pixel of 21 scenes is explained by:
        centers=half vertices=exact edges=top-left rounding=high ends=both


    """
  check_reports(Contest {
    scenes: varied_scenes(),
    dumps: [("ann.pbm", ann), ("bob.pbm", bob)],
    reports,
  })
}

test "a slip can be on top of a mistake, or of a permitted convention" with scenarios {
  cy = """
    P1 2 2 10 00  P1 3 3 111 110 100  P1 3 3 000 000 000  P1 3 3 110 100 000  P1 3 3 000 000 000
    P1 3 1 111  P1 3 1 110  P1 5 3 10000 01100 00011  P1 5 3 10000 01100 00011
    P1 5 3 11000 00110 00000  P1 5 3 11000 00110 00000  P1 3 2 100 011  P1 3 3 000 100 011
    P1 3 2 000 111  P1 4 2 1111 0000  P1 4 1 1000  P1 4 4 0000 0110 0100 0000
    P1 4 4 1111 1111 1110 1100  P1 4 3 1111 1110 1000  P1 3 5 100 010 010 010 001
    P1 4 4 0000 0000 0000 0000
    """
  di = """
    P1 2 2 10 00  P1 3 3 110 100 000  P1 3 3 000 010 000  P1 3 3 100 000 000  P1 3 3 010 110 000
    P1 3 1 111  P1 3 1 111  P1 5 3 10000 01100 00011  P1 5 3 11000 00110 00001
    P1 5 3 10000 01100 00011  P1 5 3 11000 00110 00001  P1 3 2 100 011  P1 3 3 000 100 011
    P1 3 2 000 111  P1 4 2 1100 0011  P1 4 1 0100  P1 4 4 0000 0110 0100 0000
    P1 4 4 1111 1110 1100 1000  P1 4 3 1111 1110 1000  P1 3 5 100 010 010 001 001
    P1 4 4 1110 1100 1000 0000
    """
  reports = """
    cy.pbm: FAIL
      Every pixel of 21 scenes is explained by:
        centers=half vertices=exact edges=inclusive rounding=high ends=both slip=cull-ccw (not permitted)
          edges=inclusive: a triangle owns the centers on all its edges, so neighbors overlap
          slip=cull-ccw: counterclockwise triangles are left out

      Compared with centers=half vertices=exact edges=inclusive rounding=high ends=both,
      the simplest scene that disagrees is number 3:
        scene 3 3
        triangle 2.5 2.5 2.5 0.5 0.5 2.5

               0   1   2
           0   .   . ---
                     ---
           1   . --- ---
                 --- ---
           2 --- --- ---
             --- --- ---
        ### in both   +++ only submitted   --- only expected

        (2, 0): expected 1, submitted 0
        (1, 1): expected 1, submitted 0
        (2, 1): expected 1, submitted 0
        (0, 2): expected 1, submitted 0
        (1, 2): expected 1, submitted 0
        (2, 2): expected 1, submitted 0

    di.pbm: FAIL
      Every pixel of 21 scenes is explained by:
        centers=half vertices=exact edges=top-left rounding=end ends=both slip=line-floor (not permitted)
          slip=line-floor: a line's endpoints are rounded down to pixels

      Compared with centers=half vertices=exact edges=top-left rounding=end ends=both,
      the simplest scene that disagrees is number 7:
        scene 3 1
        line 0 0 2 0

               0   1   2
           0 ### ### +++
             ### ### +++
        ### in both   +++ only submitted   --- only expected

        (2, 0): expected 0, submitted 1


    """
  check_reports(Contest {
    scenes: varied_scenes(),
    dumps: [("cy.pbm", cy), ("di.pbm", di)],
    reports,
  })
}

test "a slip that leaves pixels wrong is what the scene is shown against" with scenarios {
  ed = """
    P1 2 2 10 01  P1 3 3 110 100 000  P1 3 3 000 010 000  P1 3 3 100 000 000  P1 3 3 010 110 000
    P1 3 1 000  P1 3 1 000  P1 5 3 00000 00000 00000  P1 5 3 00000 00000 00000
    P1 5 3 00000 00000 00000  P1 5 3 00000 00000 00000  P1 3 2 000 000  P1 3 3 000 000 000
    P1 3 2 000 000  P1 4 2 0000 0000  P1 4 1 0000  P1 4 4 0000 0110 0100 0000
    P1 4 4 1111 1110 1100 1000  P1 4 3 1111 1110 1000  P1 3 5 000 000 000 000 000
    P1 4 4 1110 1100 1000 0000
    """
  reports = """
    ed.pbm: FAIL
      No convention explains every pixel. The best fit, with 1 pixel wrong, is:
        centers=half vertices=exact edges=top-left rounding=any ends=any slip=no-lines (not permitted)
          slip=no-lines: lines are left out
        (28 combinations fit equally well.)

      Compared with centers=half vertices=exact edges=top-left rounding=high ends=both slip=no-lines,
      the simplest scene that disagrees is number 1:
        scene 2 2
        triangle 0.25 0.25 1 0.25 0.25 1

               0   1
           0 ###   .
             ###
           1   . +++
                 +++
        ### in both   +++ only submitted   --- only expected

        (1, 1): expected 0, submitted 1


    """
  check_reports(Contest { scenes: varied_scenes(), dumps: [("ed.pbm", ed)], reports })
}

test "each slip that ties has its own line" with scenarios {
  flo = "P1 4 4 0000 0000 0000 0000"
  reports = """
    flo.pbm: FAIL
      Every pixel of 1 scene is explained by:
        centers=any vertices=any edges=any rounding=any ends=any slip=inverted (not permitted)
          slip=inverted: 0 and 1 are swapped
        centers=any vertices=any edges=any rounding=any ends=any slip=blank (not permitted)
          slip=blank: nothing is drawn
        centers=any vertices=any edges=any rounding=any ends=any slip=no-triangles (not permitted)
          slip=no-triangles: triangles are left out
        centers=any vertices=any edges=any rounding=any ends=any slip=cull-cw (not permitted)
          slip=cull-cw: clockwise triangles are left out
        centers=any vertices=any edges=any rounding=any ends=any slip=no-clipped (not permitted)
          slip=no-clipped: shapes with a vertex off the canvas are left out
        (8400 combinations fit equally well.)

      Compared with centers=half vertices=exact edges=top-left rounding=high ends=both,
      the simplest scene that disagrees is number 1:
        scene 4 4
        triangle -2 -2 20 -2 -2 20

               0   1   2   3
           0 --- --- --- ---
             --- --- --- ---
           1 --- --- --- ---
             --- --- --- ---
           2 --- --- --- ---
             --- --- --- ---
           3 --- --- --- ---
             --- --- --- ---
        ### in both   +++ only submitted   --- only expected

        (0, 0): expected 1, submitted 0
        (1, 0): expected 1, submitted 0
        (2, 0): expected 1, submitted 0
        (3, 0): expected 1, submitted 0
        (0, 1): expected 1, submitted 0
        (1, 1): expected 1, submitted 0
        (2, 1): expected 1, submitted 0
        (3, 1): expected 1, submitted 0
        (0, 2): expected 1, submitted 0
        (1, 2): expected 1, submitted 0
        and 6 more


    """
  check_reports(Contest {
    scenes: "scene 4 4\ntriangle -2 -2 20 -2 -2 20\n",
    dumps: [("flo.pbm", flo)],
    reports,
  })
}

test "a slip isn't named at exactly half as many wrong pixels, but is at fewer" with scenarios {
  gus = "P1 3 3 000 000 000  P1 4 4 1111 1111 1111 1111  P1 20 1 11111111100000000000"
  hal = "P1 3 3 000 000 000  P1 4 4 1111 1111 1111 1111  P1 20 1 11111111000000000000"
  reports = """
    gus.pbm: FAIL
      No convention explains every pixel. The best fit, with 18 pixels wrong, is:
        centers=any vertices=exact edges=top-left,top-right,bottom-left,bottom-right rounding=high,low,start,end,even ends=both,start,end
        centers=any vertices=exact edges=top-left,top-right,bottom-left,bottom-right rounding=high,low,start,end,even ends=neither (not permitted)
        centers=any vertices=exact edges=top-left,top-right,bottom-left,bottom-right rounding=floor,cast ends=any (not permitted)
        centers=any vertices=exact edges=inclusive,exclusive rounding=any ends=any (not permitted)
        centers=any vertices=floor,truncate,nearest,even edges=any rounding=any ends=any (not permitted)
        (1680 combinations fit equally well.)

      Compared with centers=half vertices=exact edges=top-left rounding=high ends=both,
      the simplest scene that disagrees is number 3:
        scene 20 1

               0   1   2   3   4   5   6   7   8   9  10  11  12  13  14  15
           0 +++ +++ +++ +++ +++ +++ +++ +++ +++   .   .   .   .   .   .   .
             +++ +++ +++ +++ +++ +++ +++ +++ +++
        ### in both   +++ only submitted   --- only expected
        Only columns 0 to 15 and rows 0 to 0 are shown.

        (0, 0): expected 0, submitted 1
        (1, 0): expected 0, submitted 1
        (2, 0): expected 0, submitted 1
        (3, 0): expected 0, submitted 1
        (4, 0): expected 0, submitted 1
        (5, 0): expected 0, submitted 1
        (6, 0): expected 0, submitted 1
        (7, 0): expected 0, submitted 1
        (8, 0): expected 0, submitted 1

    hal.pbm: FAIL
      No convention explains every pixel. The best fit, with 8 pixels wrong, is:
        centers=any vertices=any edges=any rounding=any ends=any slip=cull-cw (not permitted)
          slip=cull-cw: clockwise triangles are left out
        (1680 combinations fit equally well.)

      Compared with centers=half vertices=exact edges=top-left rounding=high ends=both slip=cull-cw,
      the simplest scene that disagrees is number 3:
        scene 20 1

               0   1   2   3   4   5   6   7   8   9  10  11  12  13  14  15
           0 +++ +++ +++ +++ +++ +++ +++ +++   .   .   .   .   .   .   .   .
             +++ +++ +++ +++ +++ +++ +++ +++
        ### in both   +++ only submitted   --- only expected
        Only columns 0 to 15 and rows 0 to 0 are shown.

        (0, 0): expected 0, submitted 1
        (1, 0): expected 0, submitted 1
        (2, 0): expected 0, submitted 1
        (3, 0): expected 0, submitted 1
        (4, 0): expected 0, submitted 1
        (5, 0): expected 0, submitted 1
        (6, 0): expected 0, submitted 1
        (7, 0): expected 0, submitted 1


    """
  check_reports(Contest {
    scenes: "scene 3 3\ntriangle -2 -2 20 -2 -2 20\nscene 4 4\ntriangle -2 -2 -2 20 20 -2\nscene 20 1\n",
    dumps: [("gus.pbm", gus), ("hal.pbm", hal)],
    reports,
  })
}

test "under a slip, a mistake is weighed against permitted conventions with that slip"
    with scenarios {
  // The last triangle is missing, so every convention without a slip is far worse.
  scenes =
    "scene 4 4\ntriangle 0.5 0.5 0.5 3.5 3.5 0.5\nscene 10 1\nscene 9 9\ntriangle 0 0 9 0 0 9"
  with_tool(() => {
    strays = each(3, 4)
    row = "1".repeat(strays).pad_end(10, '0')
    write_file("gil", "P1 4 4 1111 1110 1100 1000 P1 10 1 {row} P1 9 9 {"0".repeat(81)}")
    printed = run_command("judge - gil", input: scenes).stdout
    expect printed.contains(" edges=inclusive rounding=any ends=any slip=cull-cw (not permitted)\n")
    expect printed.contains("\n      edges=inclusive: a triangle owns") == (strays == 3)
    expect printed.contains("\n      slip=cull-cw: clockwise triangles are left out\n")
  })
}

test "in a contest with many slips, each entrant gets the report that they would alone"
    with scenarios {
  set_time_limit(120s)
  kinds = ["slip=flipped", "ends=both", "slip=no-lines", "slip=inverted", "ends=neither", "empty"]
  with_tool(() => {
    for kind in kinds[..5] {
      write_file(kind, run_command("draw scenes --as {kind}").stdout)
    }

    write_file("empty", "")
    alone = kinds.map(kind => run_command("judge scenes {kind}").stdout)
    expect run_command("judge scenes {"{kinds.join(" ")} ".repeat(50)}")
      == CommandResult { exit_code: 1, stdout: alone.join("").repeat(50) }
  })
}

test "a rasterizer that can't draw steep lines fails the fixed scenes" with scenarios {
  with_tool(() => {
    write_file("fixed", run_command("scenes --count 0").stdout)
    write_file("lee", run_command("draw fixed --as slip=by-columns").stdout)
    result = run_command("judge fixed lee")
    expect result.exit_code == 1 and result.stdout.starts_with("lee: FAIL\n")
    expect result.stdout.contains("\n      slip=by-columns: steep lines are drawn by columns too\n")
  })
}
