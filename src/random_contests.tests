// Compares whole reports with those of the plain judge, in random contests and in two that chance
// would seldom give.
import random
import server/scenarios { run_command, write_file }
import ./convention { Convention }
import ./dump
import ./family { Family }
import ./generator
import ./main { with_tool }
import ./picture { Picture }
import ./plain_judge
import ./random_dump { any_dump }
import ./reference
import ./scene { Scene }
import ./slip { Slip }

// What an entrant hands in. If it's damaged, `damage` is the message for that, and `pictures` are
// those that come before it.
data Submission { contents: Text, pictures: List<Picture>, damage: Text? = none }

fn written(pictures: [Picture]) -> Text { pictures.map(drawn => dump.write(drawn)).join("") }

fn undamaged(pictures: List<Picture>) -> Submission {
  Submission { contents: written(pictures), pictures }
}

fn damaged(edit rng: random.Rng, pictures: [Picture]) -> Submission {
  count = rng.below(pictures.size + 1)
  (contents, message) = damage_after(edit rng, pictures, count)
  Submission { contents, pictures: copy pictures[..count], damage: message }
}

// Returns a dump that's damaged after its first `count` pictures, and the message for that.
fn damage_after(edit rng: random.Rng, pictures: [Picture], count: Int) -> (Text, Text) {
  sound = written(pictures[..count])
  if count == pictures.size {
    more = "there's more after picture {count}, which should be the last (at byte {sound.size})"
    return ("{sound}done in 3 ms\n", more)
  }

  name = "picture {count + 1}"
  if rng.chance(0.3) { return (sound, "{name} is missing (at byte {sound.size})") }
  if rng.chance(0.5) {
    no_header = "{name} doesn't begin with P1 or P4, a width and a height (at byte {sound.size})"
    return ("{sound}Segmentation fault\n", no_header)
  }

  // The next picture's last pixel is spoiled, and sound pictures follow it.
  start = (sound + dump.write(pictures[count])).trim_end()
  at = start.size - 1
  rest = written(pictures[count + 1..])
  ("{start[..at]}x\n{rest}", "{name} has a pixel that isn't 0 or 1 (at byte {at})")
}

fn permitted_by(permit: Str) -> List<Convention> { Family.standard().amended(permit).members() }

// The pictures of three entrants: one with any convention, one with a permitted one, and one with a
// slip.
fn three_dumps(edit rng: random.Rng, scenes: [Scene], permit: Str) -> List<List<Picture>> {
  [
    any_dump(edit rng, scenes, :up_to_two),
    any_dump(edit rng, scenes, :up_to_two, permitted_by(permit)),
    any_dump(edit rng, scenes, :up_to_two, slip: rng.choice(Slip.all)),
  ]
}

// Judges the submissions in one run, and expects the plain judge's reports and exit code.
fn check_contest(scenes: [Scene], submissions: [Submission], permit: Str) {
  permitted = permitted_by(permit)
  with_tool(() => {
    var command = "judge - --permit '{permit}'", lines = List<Text>(), exit_code = 0
    for i, submitted in submissions {
      name = "entrant{i}"
      write_file(name, submitted.contents)
      command.add(" {name}")
      (has_passed, wanted) = if submitted.damage is some(message) {
        (false, plain_judge.judge_damaged(name, scenes, submitted.pictures, message, permitted))
      } else {
        plain_judge.judge(name, scenes, submitted.pictures, permitted)
      }

      lines += wanted
      if not has_passed { exit_code = 1 }
    }

    result = run_command(command, input: scenes.map(made => made.text()).join(""))
    expect plain_judge.spelled_out(result.stdout) == lines
    expect Int(result.exit_code) == exit_code and result.stderr == ""
  })
}

test "a contest's reports are those of a plain judge" (seed: u64) with scenarios {
  set_time_limit(120s)
  var rng = random.new(seed)
  permit = ["centers=any", "edges=inclusive", "vertices=any", "ends=neither,end"][rng.below(4)]
  scenes = List.filled_by(rng.between(2, 4), _ => {
    if rng.chance(0.5) {
      generator.fixed_scenes[rng.below(generator.fixed_scenes.size)]
    } else {
      generator.random_scene(seed, rng.below(70), 4)
    }
  })

  dumps = three_dumps(edit rng, scenes, permit)
  check_contest(scenes, dumps.map(pictures => undamaged(pictures)), permit)
}

test "damaged dumps get a plain judge's reports on their whole pictures" (seed: u64)
    with scenarios {
  set_time_limit(120s)
  var rng = random.new(seed)
  permit = ["centers=any", "edges=inclusive", "ends=neither,end"][rng.below(3)]
  scenes = List.filled_by(3, _ => generator.random_scene(seed, rng.below(70), 4))
  dumps = three_dumps(edit rng, scenes, permit)
  check_contest(scenes, dumps.map(pictures => damaged(edit rng, pictures)), permit)
}

test "ten mismatches are all listed, and an eleventh is counted" with scenarios {
  set_time_limit(120s)
  scenes = scene.parse("scene 1 1\nscene 6 2")
  var submitted = Picture(6, 2)
  for i in 0..each(10, 11) { submitted.set(i % 6, i / 6) }
  check_contest(scenes, [undamaged([Picture(1, 1), submitted])], "centers=any")
}

test "a tie of just two conventions is counted" with scenarios {
  set_time_limit(120s)

  // With no lines in the scenes, both of the permitted conventions are as close.
  scenes = generator.fixed_scenes[1..3]
  pictures = scenes.map(made => reference.draw(made, Convention { edges: :inclusive }))
  permit = "centers=half edges=top-left rounding=high,low ends=both"
  check_contest(scenes, [undamaged(pictures)], permit)
}
