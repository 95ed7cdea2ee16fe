import ./convention { conventions }
import ./generator { fixed_scenes }
import ./scene { parse }
import ./scorer { Scorer }

fn drawn(scenes: [Scene], convention: Convention) -> List<Picture> {
  scenes.map(scene => reference.draw(scene, convention))
}

fn judge(
  scenes: [Scene],
  pictures: List<Picture>,
  permitted: Family = Family.standard(),
) -> Verdict {
  var scorer = Scorer(scenes, [pictures[..]])
  decide(scenes, pictures, scorer.sheet(0), permitted)
}

test "on the fixed scenes, a permitted convention passes as itself, and a mistake is found and fails" {
  set_time_limit(120s)
  standard = Family.standard()
  dumps = conventions.map(convention => drawn(fixed_scenes, convention))
  var scorer = Scorer(fixed_scenes, dumps.map(pictures => pictures[..]))
  for i, convention in conventions {
    verdict = decide(fixed_scenes, dumps[i], scorer.sheet(i), standard)
    expect verdict.unslipped.best.mismatches == 0
      and verdict.unslipped.best.conventions.has(convention)
    if standard.has(convention) {
      expect verdict.unslipped.best.conventions == [convention]
        and verdict.outcome == :passed(convention)
    } else {
      expect verdict.outcome is :failed(shown)
        and standard.has(shown.against.convention)
        and shown.count > 0
    }
  }
}

test "one stray pixel fails, and is the mismatch that's reported" (
  convention: Convention,
  index: u8,
  position: u8,
) {
  // With the fixed scenes three times over, no other convention comes as close.
  scenes = fixed_scenes + fixed_scenes + fixed_scenes
  var pictures = drawn(scenes, convention)
  at = Int(index) % scenes.size
  edit spoiled = pictures[at]
  (x, y) = (Int(position) % spoiled.width, Int(position) / 8 % spoiled.height)
  expected = spoiled.at(x, y)
  spoiled.store(0, y, spoiled.words[y] ^ (u64(1) << (63 - x)))

  verdict = judge(scenes, pictures)
  expect verdict.unslipped.best.mismatches == 1
    and verdict.unslipped.best.conventions.has(convention)
  expect verdict.outcome is :failed(shown)
    and (shown.scene, shown.count) == (at, 1)
    and shown.first == [Mismatch { x, y, expected, submitted: not expected }]
}

test "switching between permitted conventions fails, and both are listed" {
  scenes = parse("scene 3 1\nline 0.5 0.5 2.5 0.5\nscene 3 1\nline 0.5 0.5 2.5 0.5")
  pictures = drawn(scenes[..1], Convention {}) + drawn(scenes[1..], Convention { ends: :start })
  verdict = judge(scenes, pictures)
  expect verdict.outcome is :failed(_) and verdict.unslipped.best.mismatches == 1
  expect verdict.unslipped.best.conventions.has(Convention {})
  expect verdict.unslipped.best.conventions.has(Convention { ends: :start })
}

test "the scene that's shown has the fewest shapes, then the smallest canvas, then comes first" {
  scenes = parse("scene 1 1\nline 9 9 9 9\nscene 3 2\nscene 1 1\nscene 1 4\nscene 2 2")
  var pictures = drawn(scenes, Convention {})
  for i in [0, 1, 3, 4] { pictures[i].set(0, 0) }
  expect judge(scenes, pictures).outcome is :failed(shown) and shown.scene == 3
}

test "the contest decides what's permitted" {
  overlapping = Convention { edges: :inclusive }
  permitted = Family.of(overlapping)
  expect judge(fixed_scenes, drawn(fixed_scenes, overlapping), permitted).outcome
    == :passed(overlapping)
  expect judge(fixed_scenes, drawn(fixed_scenes, Convention {}), permitted).outcome is :failed(_)
}

test "each slip is found, on top of a permitted convention or a mistake" {
  set_time_limit(120s)
  scenes = fixed_scenes + List.filled_by(60, i => generator.random_scene(1, i, 16))
  (convention, slip) = (each(Convention {}, Convention { edges: :exclusive }), each(Slip.all))
  verdict = judge(scenes, scenes.map(scene => reference.draw(scene, convention, slip)))
  expect verdict.slipped is [only]
    and (only.slip, only.fits.best.mismatches) == (slip, 0)
    and only.fits.best.conventions.has(convention)
  expect verdict.outcome is :failed(shown) and shown.against.slip is none
}

test "a slip that makes no difference is never mentioned, and the entrant passes" {
  scenes = parse("scene 3 1\nline 0.5 0.5 2.5 0.5")
  slip = each(Slip.flipped, :no_triangles, :no_backward, :no_clipped, :by_columns)
  verdict = judge(scenes, [reference.draw(scenes[0], Convention {}, slip)])
  expect verdict.outcome is :passed(_) and verdict.slipped.is_empty()
}

fn tying(slip: Slip, convention: Convention) -> SlipFits {
  fit = Fit { mismatches: 1, conventions: [convention] }
  SlipFits { slip, fits: Fits { best: fit, closest_permitted: fit } }
}

test "the first tie has a permitted convention, then the first convention, then the first slip" {
  (mistake, permitted) = (Convention { ends: :neither }, Convention { centers: :integer })
  first = tying(:flipped, mistake)
  expect first_tie([first, tying(:short, permitted)], Family.standard()).slip == :short
  expect first_tie([first, tying(:short, mistake)], Family.standard()).slip == :flipped
  expect first_tie([tying(:flipped, permitted), tying(:short, Convention {})], Family.standard())
    == Explanation { convention: Convention {}, slip: :short }
}
