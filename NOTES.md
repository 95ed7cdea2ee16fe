# Notes

## Open questions
- **Which conventions are permitted?** SPEC.md doesn't say. By default the judge permits those that keep a vertex's fraction, give a shared edge to exactly one triangle, take the pixel nearest to a line, and draw at least one of its ends. A contest can choose others with `--permit`.
- **What does a scene "still" disagree with?** We take it to be the best fit. If a mistake explains every pixel, nothing disagrees with that, so the scene is then shown against the closest permitted convention.
- **What are the formats?** SPEC.md gives none. Scenes are lines of text, and a dump is one black-and-white PBM picture for each scene. So a pixel that's drawn twice looks like one that's drawn once.
- **How large can a scene be?** SPEC.md gives no limit. To keep the arithmetic exact and the memory bounded, a canvas is at most 4,096 pixels on a side, and a coordinate is a multiple of 1/16 within a million pixels of 0.

## Rules that must always hold
1. I pass only if one and the same permitted convention matches every pixel of every scene, and if one does, I pass.
2. Every explanation that fits my pictures as well as the best one is listed, and no worse one is.
3. A reported mismatch is a pixel of the canvas, with the value that I really submitted and the different one that the reference really drew.
4. The references are exact: no tie, sliver or clipped edge is decided by a rounding error.
5. The scene that I'm shown really disagrees, and no simpler one does.
6. A damaged dump never passes, never crashes the judge, and never changes another entrant's result.
