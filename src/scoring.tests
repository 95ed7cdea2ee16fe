import random
import ./generator
import ./picture { count_mismatches }
import ./random_dump { any_dump }

// Draws every scene under every convention.
fn plain_scores(scenes: [Scene], pictures: [Picture], slip: Slip? = none) -> Scores {
  conventions.map(convention => {
    var mismatches = 0
    for i, scene in scenes {
      mismatches += count_mismatches(reference.draw(scene, convention, slip), pictures[i])
    }

    Score { convention, mismatches }
  })
}

fn scores_of(scenes: [Scene], dumps: [List<Picture>]) -> List<Scores> {
  score_all(scenes, dumps.map(pictures => pictures[..]))
}

fn slip_scores_of(scenes: [Scene], dumps: [List<Picture>]) -> List<ScoresBySlip> {
  unslipped = scores_of(scenes, dumps)
  score_slips(scenes, dumps.map(pictures => pictures[..]), unslipped.map(scores => scores[..]))
}

test "the scores are those of drawing each convention separately" (seed: u64) {
  var rng = random.new(seed)

  // The second scene mixes lines and triangles, and the third often has two words in a row.
  scenes = [
    generator.random_scene(seed, rng.below(10), 8),
    generator.random_scene(seed, 7 * rng.below(10) + 6, 5),
    Scene { ..generator.random_scene(seed, 6, 100), height: 4 },
    Scene { width: 2, height: 2, shapes: [] },
  ]
  dumps = List.filled_by(2, _ => any_dump(edit rng, scenes, :one_in_each_picture))
  expect scores_of(scenes, dumps) == dumps.map(pictures => plain_scores(scenes, pictures))
}

test "each slip's scores are those of drawing each convention with it" (seed: u64) {
  set_time_limit(120s)
  var rng = random.new(seed)
  scenes = [
    generator.random_scene(seed, 7 * rng.below(10) + 6, 5),
    Scene { ..generator.random_scene(seed, rng.below(10), 100), height: 3 },
    Scene { width: 1, height: 1, shapes: [] },
  ]
  dumps = List.filled_by(2, _ => any_dump(edit rng, scenes, :one_in_each_picture))
  expect slip_scores_of(scenes, dumps)
    == dumps.map(pictures => Slip.all.map(slip => plain_scores(scenes, pictures, slip)))
}

test "a dump that stops early is scored as if its scenes were the only ones" (seed: u64) {
  set_time_limit(120s)
  var rng = random.new(seed)
  scenes =
    List.filled_by(4, _ => Scene { ..generator.random_scene(seed, rng.below(70), 100), height: 3 })
  dumps = List.filled_by(3, _ => any_dump(edit rng, scenes[..rng.below(5)], :one_in_each_picture))
  scores = scores_of(scenes, dumps)
  slip_scores = slip_scores_of(scenes, dumps)
  for i, pictures in dumps {
    own = scenes[..pictures.size]
    expect scores[i] == plain_scores(own, pictures)
    expect slip_scores[i] == slip_scores_of(own, [pictures])[0]
  }
}

expect score_all(generator.fixed_scenes, []).is_empty()

test "a batch has over a thousand ordinary dumps, and just one that's too large to share" {
  expect batch_size(List.filled_by(1000, i => generator.random_scene(1, i, 16))) > 1000

  largest = Scene { width: 4096, height: 4096, shapes: [] }
  expect batch_size([largest]) == 125
  expect batch_size(List.filled(each(64, 1000), largest)) == 1
}
