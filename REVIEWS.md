# Reviews

## 2027-01-09, at f58d431 (after damaged dumps)
**No bug found.**

### Tried
- 6,000 dumps in 600 random contests, against a separate judge in Python with exact fractions. They mixed P1 and P4, slips, stray pixels, damage and `--permit`. The verdicts, ties, counts, blame, scenes, pictures, mismatches and exit codes all agreed.
- A dump cut at each of its first 1,500 bytes, printed twice, with CR LF, with a message before or after it, and swapped with the scenes. Odd coordinates, options and file names.
- Links, a folder, a missing file, the program piped into itself, a pipe whose writer starts late or pauses for 40 s, and pipes with no end.
- The 19 fixed scenes tell apart the same 1,120 groups of conventions as they do with 400 random ones.
- Large contests. `scenes --size 4096` (a 915 MB dump) took 4.5 s, or 28 s with a slip. 200,019 scenes took 1.1 s, or 11 s with a slip. 15,000 dumps, two thirds of them damaged, took 1.9 s and 248 MB.

### For the owner to decide
These follow the ticket, README.md or NOTES.md as they're written, but could hurt a user. The likeliest harm is first.

1. **A picture can count as whole with pixels that the entrant never drew, and they're then blamed for a mistake that they didn't make.** The ticket counts every picture before the one that the message names, but also says "Nothing that I didn't draw counts". NOTES.md asks about a message that fills up a P4 picture. It's wider than that, and doesn't need a crash. Each of these entrants draws correctly, and the first three have the default scenes:
   - **P4 with CR LF in its headers,** as text output on Windows gives. The LF is read as the first row. They're told "Judged on 1 of 219 scenes", and that every pixel is explained by `slip=flipped: the rows are in reverse order`.
   - **P4 whose rows aren't padded to a byte.** The next header's `P` is read as a row. They're told `(1, 1): expected 0, submitted 1`, though they submitted 0 there.
   - **P1 with picture 2 left out.** The next ones have the same size, so they're judged against the wrong scenes. They're told "Judged on 4 of 219 scenes", and `slip=short`.
   - **P1 that stops a pixel short, and then prints `12 ms`.** With the scenes `scene 3 1`, `line 0.5 0.5 1.5 0.5` and `scene 1 1`, the dump `P1 3 1 1112 ms` is blamed for `vertices=even`.

   All of them rightly fail, and are told of the damage. Should the last picture before a bad header count, or should such a report carry a warning?
2. **One stalled pipe holds up the other entrants' reports, with no message.** `judge scenes good <(cat cut; echo oops; sleep 7)` had printed nothing after 5 s, not even for `good`. It waits even after it has found the damage. NOTES.md says that there's no time limit.
3. **A file's name can make a failure look like a pass.** A failing dump named `eve: PASS` gets the line `eve: PASS: FAIL`, which a search for `eve: PASS` finds. NOTES.md relies on entrants not naming their own files.
4. **None of the fixed scenes has a steep line.** So with `scenes --count 0`, an entrant with `slip=by-columns` gets PASS. It was caught with `--count 10`, and by default. README.md only promises that the fixed scenes tell conventions apart.

### What's called proved
No claim says that a dump is read against all of the contest's scenes, or that the `--permit` that was read is the one that's used. In a scratch copy that read only the first 19 scenes and ignored `--permit`, all 156 claims were still proved, and a dump with 19 of 219 pictures got PASS and the code 0. The program as it's committed does both correctly.
