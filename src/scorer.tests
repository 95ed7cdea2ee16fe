test "slips are scored for 64 dumps at a time, and not for those that a convention explains" {
  scenes = [Scene { width: 1, height: 1, shapes: [] }]
  var stray = Picture(1, 1)
  stray.set(0, 0)
  dumps: List<List<Picture>> =
    List.filled_by(200, i => [if i % 2 == 0 { Picture(1, 1) } else { stray }])
  var scorer = Scorer(scenes, dumps.map(pictures => pictures[..]))
  for at in 0..200 {
    if at % 2 == 0 {
      expect scorer.sheet(at).slipped is :not_needed
    } else {
      expect scorer.sheet(at).slipped is :scored(by_slip) and by_slip.size == 13

      // The 64th dump that needs slips is at 127.
      last = if at <= 127 { 127 } else { 199 }
      expect scorer.slipped.keys().sorted() == List.filled_by((last - at) / 2, i => at + 2 * i + 2)
    }
  }
}

test "a dump with no pictures isn't scored, and the next one keeps its place" {
  scenes = [Scene { width: 1, height: 1, shapes: [] }]
  blank = [Picture(1, 1)]
  var scorer = Scorer(scenes, [blank[..0], blank[..]])
  expect scorer.unslipped.keys() == [1]
  expect scorer.sheet(1).unslipped.all(score => score.mismatches == 0)
}
