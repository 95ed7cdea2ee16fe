# Notes

## Rules that must always hold
1. I pass only if one and the same permitted convention matches every pixel of every scene. If one does, and my dump isn't damaged, I pass.
2. I'm told of a slip exactly when one gets fewer than half as many pixels wrong as every convention without. Then all the best slipped explanations are listed, and no others. Otherwise every convention that fits my pictures as well as the best one is listed, and no worse one is.
3. A reported mismatch is a pixel of the canvas, with the value that I really submitted and the different one that the reference really drew. Counts and mismatches are true of what `draw` prints for that explanation.
4. The references are exact: no tie, sliver or clipped edge is decided by a rounding error.
5. The scene that I'm shown really disagrees, and no simpler one does. The simplest has the fewest shapes, then the smallest area, and then comes first in the file.
6. A damaged dump never passes, never crashes the judge, and never changes another entrant's result. Its fits, counts, scene and mismatches are those that its whole pictures get against their scenes alone. The picture just before a bad header, or before more output at the end, isn't whole, and never counts for or against a fit.
7. Reading never goes on without taking in more of the dump.
8. If `judge` exits with 0 or 1, every report was written in full.
9. No convention that's permitted by default passes the fixed scenes once it has a slip.

## Other rules
### Drawing
- `rounding=cast` is `int(y)` under `centers=half`, and `int(y + 0.5)` under `centers=integer`. Plain `int(y)` with whole-number centers fails, but has no name of its own.
- A slip leaves shapes out by their coordinates as written. So a triangle that's written with no area is neither clockwise nor counterclockwise, and a line of no length doesn't run backward.

### Reports
- Without a slip, a report lists the permitted ties first. With slips, it gives each its own lines, in the order of `rules`, and neither sets permitted conventions apart nor lists the closest one.
- A scene is shown against the first of the best fits. Those with permitted conventions come first, and then it's the order in which `rules` lists the choices, with the slip last. If that fit explains every pixel, its slip is left off, or if it has none, the first of the closest permitted conventions takes its place. No scene is shown if a permitted convention matches every whole picture.
- A report lists all the shapes of that scene, and its first ten mismatches in reading order, and counts the rest. Its picture is cropped to 16 by 16 pixels around the first.
- A dump's name is printed as it is, apart from control characters, so a failing dump named `eve: PASS` gets the line `eve: PASS: FAIL`. Entrants shouldn't name their own files.

### Reading
- A header is also bad, and so costs the picture before it, if the dump stops before its height, if a number in it is over 2^63 - 1, or if a P4 header of the right size is followed by something other than white space.
- A dump's white space is a space, a tab, LF, CR, a vertical tab or a form feed, and a comment ends at CR or LF.
- In a file of scenes, a line ends at LF, CR LF or CR.
- A file with no scenes is refused, since everyone would pass it. A scene with no shapes is allowed, and has to be blank.
