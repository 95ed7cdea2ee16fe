# Reviews

## 2027-01-09, at f58d431 (after damaged dumps)
**No bug found.**

### Tried
- 6,000 dumps in 600 random contests, against a separate judge in Python with exact fractions. They mixed P1 and P4, slips, stray pixels, damage and `--permit`. The verdicts, ties, counts, blame, scenes, pictures, mismatches and exit codes all agreed.
- A dump cut at each of its first 1,500 bytes, printed twice, with CR LF, with a message before or after it, and swapped with the scenes. Odd coordinates, options and file names.
- Links, a folder, a missing file, the program piped into itself, a pipe whose writer starts late or pauses for 40 s, and pipes with no end.
- The 19 fixed scenes tell apart the same 1,120 groups of conventions as they do with 400 random ones.
- Large contests. `scenes --size 4096` (a 915 MB dump) took 4.5 s, or 28 s with a slip. 200,019 scenes took 1.1 s, or 11 s with a slip. 15,000 dumps, two thirds of them damaged, took 1.9 s and 248 MB.

### For the owner to decide
These follow the ticket, README.md or NOTES.md as they're written, but could hurt a user. The likeliest harm is first.

1. **A picture can count as whole with pixels that the entrant never drew, and they're then blamed for a mistake that they didn't make.** The ticket counts every picture before the one that the message names, but also says "Nothing that I didn't draw counts". NOTES.md asks about a message that fills up a P4 picture. It's wider than that, and doesn't need a crash. Each of these entrants draws correctly, and the first three have the default scenes:
   - **P4 with CR LF in its headers,** as text output on Windows gives. The LF is read as the first row. They're told "Judged on 1 of 219 scenes", and that every pixel is explained by `slip=flipped: the rows are in reverse order`.
   - **P4 whose rows aren't padded to a byte.** The next header's `P` is read as a row. They're told `(1, 1): expected 0, submitted 1`, though they submitted 0 there.
   - **P1 with picture 2 left out.** The next ones have the same size, so they're judged against the wrong scenes. They're told "Judged on 4 of 219 scenes", and `slip=short`.
   - **P1 that stops a pixel short, and then prints `12 ms`.** With the scenes `scene 3 1`, `line 0.5 0.5 1.5 0.5` and `scene 1 1`, the dump `P1 3 1 1112 ms` is blamed for `vertices=even`.

   All of them rightly fail, and are told of the damage. Should the last picture before a bad header count, or should such a report carry a warning?
2. **One stalled pipe holds up the other entrants' reports, with no message.** `judge scenes good <(cat cut; echo oops; sleep 7)` had printed nothing after 5 s, not even for `good`. It waits even after it has found the damage. NOTES.md says that there's no time limit.
3. **A file's name can make a failure look like a pass.** A failing dump named `eve: PASS` gets the line `eve: PASS: FAIL`, which a search for `eve: PASS` finds. NOTES.md relies on entrants not naming their own files.
4. **None of the fixed scenes has a steep line.** So with `scenes --count 0`, an entrant with `slip=by-columns` gets PASS. It was caught with `--count 10`, and by default. README.md only promises that the fixed scenes tell conventions apart.

### What's called proved
No claim says that a dump is read against all of the contest's scenes, or that the `--permit` that was read is the one that's used. In a scratch copy that read only the first 19 scenes and ignored `--permit`, all 156 claims were still proved, and a dump with 19 of 219 pictures got PASS and the code 0. The program as it's committed does both correctly.

## 2027-01-09, at e1d2e46 (a second look, where the first didn't go)
**One bug found.** It loses reports. No verdict was wrong.

### Bug
**If the reports can't be written and any entrant fails, `judge` loses them without a word.**

    printf 'scene 3 1\nline 0.5 0.5 2.5 0.5\n' > scenes.txt
    echo 'P1 3 1 111' > ann    # passes
    echo 'P1 3 1 010' > bo     # fails
    rasterjudge judge scenes.txt ann bo > /dev/full

- **The right answer** is a message on standard error, and a code that isn't 0 or 1. The reports are the only record of who passed, and 1 is how nearly every real contest ends. On the same full disk, `draw` and `scenes` say `"standard output": the disk is full` and exit with 2.
- **The program** prints no message and exits with 1, just as it does when every report was saved.
- **It's the same if writing fails partway,** which is harder to notice. With `ulimit -f 8` in bash standing in for a disk that fills, `judge scenes.txt bo $(yes ann | head -99) > reports` saved 14 of the 100 verdicts. The other 86, all passes, were lost, with no message and the code 1.
- With `ann` alone it does warn, but exits with 101, which README.md doesn't list.

### Tried
- Output that can't be written, closed standard streams, few file handles, one core, and names that aren't UTF-8.
- The program from before the ticket (0bcb456), as a check on the ticket's two rules. 3,240 undamaged dumps got the same reports, as fast. So did the undamaged ones among 2,400 more, most of them cut or spoiled, in P1 and P4 and up to 300 pixels wide. The damaged ones kept the old message, and got the old program's report on their whole pictures.
- Those 3,240 were every convention, and every permitted one with each slip, on the default scenes. Each was listed as its own explanation, and just the 120 permitted ones passed.
- The size limit, from one byte under to two over, for whole, cut and overlong dumps.
- Eight 4,096 by 4,096 entrants, some damaged, in several batches. Each got the report that it gets alone.
- A dump that's replaced or deleted while it's read is judged as it was. One that's truncated meanwhile gets `it's busy` and the code 2.
- Crowded scenes. At 1920 by 1080, 90,000 triangles took 0.2 s, or 1.5 s with a slip. 10,000 long lines took 2.6 s, or 28 s with a slip.

### For the owner to decide
1. **An entrant can fail on a rule that entrants aren't given.** These two are in NOTES.md, but not in README.md's "For entrants" or in `rules`. Each entrant below is otherwise right, and gets FAIL and "No convention explains every pixel" on the default scenes.
   - **A line of no length.** `rules` says that under `ends=start` "a line includes its start". One who therefore draws the pixel for `line 7.5 11 7.5 11` (scene 209) fails by that one pixel.
   - **A level or upright line that's halfway between two pixels.** Under `rounding=start`, neither pixel is "toward its start". One who takes the lower coordinate fails by 35 pixels, first in `line 0 0 2 0` (scene 7).

   Should entrants be told these rules, or should both readings pass?
2. **A report prints every shape of the scene that it shows.** With one scene of 90,000 triangles, a failing entrant's report has 90,058 lines, and doesn't say which shapes are near the mismatch. Generated scenes have at most four shapes, so this only affects a contest that writes its own.
