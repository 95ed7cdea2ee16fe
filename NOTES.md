# Notes

## Open questions
- **Which conventions are permitted?** SPEC.md doesn't say. By default the judge permits those that keep a vertex's fraction, give a shared edge to exactly one triangle, take the pixel nearest to a line, and draw at least one of its ends. A contest can choose others with `--permit`.
- **What does a scene "still" disagree with?** We take it to be the best fit. If a mistake explains every pixel, nothing disagrees with that, so the scene is then shown against the closest permitted convention.
- **What are the formats?** SPEC.md gives none. Scenes are lines of text, and a dump is one black-and-white PBM picture for each scene. So a pixel that's drawn twice looks like one that's drawn once.
- **How large can a scene be?** SPEC.md gives no limit. To keep the arithmetic exact and the memory bounded, a canvas is at most 4,096 pixels on a side, and a coordinate is a multiple of 1/16 within a million pixels of 0.
- **How large can a dump be?** SPEC.md gives no limit, but an entrant's program that prints without end mustn't hold up the others. So a dump fails unjudged if it has more than 256 MiB, plus 16 bytes for each pixel of the scenes.
- **How long should the judge wait for a dump?** It has no time limit. If a dump is a pipe whose writer stalls, the judge waits, and so do the other reports. A limit would fail slow entrants too, so for now save each dump to a file first.
- **Should `int(y)` with whole-number centers be a mistake of its own?** `rounding=cast` is `int(y)` under `centers=half`, but `int(y + 0.5)` under `centers=integer`. An entrant who writes plain `int(y)` there rightly fails, but is told that nothing explains every pixel, and that `rounding=floor` is closest. Naming it would take an eighth rounding.
- **Can entrants name their own files?** We assume not. A name is printed as it is, apart from control characters, so a failing dump named `eve: PASS` gets the line `eve: PASS: FAIL`. A script has to read the end of that line, or the exit code.

## Rules that must always hold
1. I pass only if one and the same permitted convention matches every pixel of every scene, and if one does, I pass.
2. Every explanation that fits my pictures as well as the best one is listed, and no worse one is.
3. A reported mismatch is a pixel of the canvas, with the value that I really submitted and the different one that the reference really drew.
4. The references are exact: no tie, sliver or clipped edge is decided by a rounding error.
5. The scene that I'm shown really disagrees, and no simpler one does.
6. A damaged dump never passes, never crashes the judge, and never changes another entrant's result.

## Other rules
- One convention covers both lines and triangles, so they have to share their centers and their rounding of vertices.
- A fit is measured by the number of wrong pixels, added up over all the scenes.
- The simplest scene has the fewest shapes, then the smallest area, and then comes first in the file.
- If the best fits tie, the picture is drawn for the first one in the order that `rules` lists the choices, and a permitted one comes before a mistake. Mistakes are only spelled out if no permitted convention fits as well.
- A report lists a scene's first ten mismatches, in reading order, and counts the rest. Its picture is cropped to 16 by 16 pixels around the first.
- A line at exactly 45 degrees is drawn by columns. So is one of no length, which draws only under `ends=both`.
- A level or upright line that's halfway between two pixels takes the higher coordinate under `rounding=start` and `rounding=end`.
- A dump fails unjudged if a picture is missing, has the wrong size or is damaged, or if anything but white space and comments follows the last one. The bits that pad a P4 row are ignored.
- A dump's white space is a space, a tab, LF, CR, a vertical tab or a form feed, and a comment ends at CR or LF. In P4, one byte of white space has to follow the height, so a comment can't go there.
- In a file of scenes, a line ends at LF, CR LF or CR.
- A file with no scenes is refused, since everyone would pass it. A scene with no shapes is allowed, and has to be blank.
