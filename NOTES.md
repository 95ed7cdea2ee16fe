# Notes

## Open questions
None.

## Rules that must always hold
1. I pass only if one and the same permitted convention matches every pixel of every scene, and if one does, I pass. No slip changes who passes.
2. I'm told of a slip exactly when one gets fewer than half as many pixels wrong as every convention without. Then all the best slipped explanations are listed, and no others. Otherwise every convention that fits my pictures as well as the best one is listed, and no worse one is.
3. A reported mismatch is a pixel of the canvas, with the value that I really submitted and the different one that the reference really drew. Counts and mismatches are true of what `draw` prints for that explanation.
4. The references are exact: no tie, sliver or clipped edge is decided by a rounding error.
5. The scene that I'm shown really disagrees, and no simpler one does.
6. A damaged dump never passes, never crashes the judge, and never changes another entrant's result.
7. Reading never goes on without taking in more of the dump.
8. If my dump is damaged, the fits, counts, scene and mismatches that I'm shown are those that my whole pictures get against their scenes alone. The picture just before a bad header, or before more output at the end, isn't whole, and never counts for or against a fit.
9. If `judge` exits with 0 or 1, every report was written in full.
10. No convention that's permitted by default passes the fixed scenes once it has a slip.

## Other rules
- One convention covers both lines and triangles, so they have to share their centers and their rounding of vertices. Only the slips `line-floor` and `line-nearest` set lines apart.
- `rounding=cast` is `int(y)` under `centers=half`, and `int(y + 0.5)` under `centers=integer`. Plain `int(y)` with whole-number centers fails, but has no name of its own.
- A fit is measured by the number of wrong pixels, added up over all the scenes. A pixel that's drawn twice looks like one that's drawn once.
- The simplest scene has the fewest shapes, then the smallest area, and then comes first in the file.
- If the best fits tie, the picture is drawn for the first one. Those with permitted conventions come first, and then it's the order that `rules` lists the choices: the convention first, and the slip last.
- If that fit explains every pixel, the scene is shown against its convention without the slip. If it has no slip, it's shown against the closest permitted convention.
- A line's mistakes are only spelled out if it gets fewer than half as many pixels wrong as every permitted convention does with the same slip, or with none if it has none. Its slip is always spelled out.
- Each tying slip has its own lines, in the order of `rules`, and its permitted conventions aren't set apart. A report that names a slip doesn't list the closest permitted convention.
- A slip leaves shapes out by their coordinates as written. So a triangle that's written with no area is neither clockwise nor counterclockwise, and a line of no length doesn't run backward.
- A report lists a scene's first ten mismatches, in reading order, and counts the rest. Its picture is cropped to 16 by 16 pixels around the first.
- A line at exactly 45 degrees is drawn by columns.
- A dump is damaged if a picture is missing, has the wrong size or is broken, or if anything but white space and comments follows the last one. The bits that pad a P4 row are ignored.
- A damaged dump fails even if a permitted convention matches all its whole pictures, and then no scene is shown.
- A header is also bad if the dump stops before its height, if a number in it is over 2^63 - 1, or if a P4 header of the right size is followed by something other than white space. So those cost the picture before it too.
- A dump fails unjudged if it has no whole picture, or if it's over the size limit, however many it has.
- A dump's white space is a space, a tab, LF, CR, a vertical tab or a form feed, and a comment ends at CR or LF.
- The judge has no time limit. If a dump is a pipe whose writer stalls, the judge waits, and so do the other reports.
- Entrants don't name their own files. A name is printed as it is, apart from control characters, so a failing dump named `eve: PASS` gets the line `eve: PASS: FAIL`.
- In a file of scenes, a line ends at LF, CR LF or CR.
- A file with no scenes is refused, since everyone would pass it. A scene with no shapes is allowed, and has to be blank.
