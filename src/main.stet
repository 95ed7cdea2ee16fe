// The command line. Only this module opens files or prints.

// This lets off a loop that waits for input, unless it has a `decreases`. So give one to each loop
// that reads a dump.
must terminate

import cli
import io
import system
import ./convention { Axis }
import ./dump { Dump }
import ./explanation
import ./family { Family }
import ./generator
import ./picture { Picture, Side }
import ./report { Rejection }
import ./scene { Scene }
import ./scorer { Scorer }
import ./scoring { ScoreSheet }
import ./slip { Slip }
import ./verdict

// Judges pictures of lines and triangles against a family of exact reference rasterizers.
type Command =
  | scenes(SceneOptions)  // print scenes for entrants to draw
  | draw(scenes: cli.FileOrDash, DrawOptions)  // print a reference rasterizer's pixel dump
  | judge(scenes: cli.FileOrDash, dumps: DumpFiles, JudgeOptions)  // judge entrants' pixel dumps
  | rules  // list the conventions and mistakes

data SceneOptions {
  seed: u64 = 1,      // the same seed gives the same scenes
  count: Size = 200,  // how many random scenes follow the fixed ones
  size: Side = 16,    // the longest side of a random scene, in pixels
}

data DrawOptions {
  convention: Text?,  // such as "ends=start slip=flipped"; other axes take their first choice
}

data JudgeOptions {
  permit: Text?,  // such as "centers=half ends=both,start"; other axes keep what `rules` permits
}

type DumpFiles = List<cli.File> where it.size > 0

Command is cli.Cli
SceneOptions is cli.Cli
DrawOptions is cli.Cli { convention as "--as CONVENTION" }
JudgeOptions is cli.Cli { permit as "--permit CHOICES" }

// Something is wrong with the contest's own options or scenes.
type Trouble { message: Text }

const failed_code: u8 = 1
const trouble_code: u8 = 2

// Whether all that's been printed has been written out since, with none of it lost.
spec fn is_output_written() -> Bool {
  (after Console.print(_) returned _ { Stdout.flush returned :done })
    and (after Console.line(_) returned _ { Stdout.flush returned :done })
    and after Stdout.write(_) returned _ { Stdout.flush returned :done }
}

fn main() -> u8 {
  claim if result != trouble_code { is_output_written() }
  claim never uses Stdout except [Console.print, Console.line, Stdout.write, Stdout.flush]

  run_and_flush() catch e {
    match e {
      Trouble(trouble) => complain(trouble.message)
      io.Error(error) => complain("{error}")
    }
  }
}

// `Console.print` never fails, so only the flush can tell that output was lost.
fn run_and_flush() -> u8 {
  code = run(read_command()) catch cli.Error(e) { cli.report(e) }
  if Stdout.flush() is :failed(reason) { fail io.Error { path: "standard output", reason } }
  code
}

// This leaves the help to `cli.report`, since printing it here would end the program unflushed.
fn read_command() -> Command {
  cli.read<Command>("rasterjudge", reject_repeats: true, prints_help: false)
}

fn complain(message: Str) -> u8 {
  io.report(trouble_code, "rasterjudge: {system.unquoted_line(message)}")
}

fn run(command: Command) -> u8 {
  match command {
    :scenes(options) => print_scenes(options)
    :draw(file, options) => draw(file, options)
    :judge(file, dumps, options) => {
      permitted = read_permitted(options)
      return judge(read_scenes(file), dumps, permitted)
    }
    :rules => print_rules()
  }

  0
}

fn print_scenes(options: SceneOptions) {
  io.with_stdout(add => {
    for fixed in generator.fixed_scenes { add(fixed.text()) }
    for i in 0..options.count {
      add(generator.random_scene(options.seed, i, options.size).text())
    }
  })
}

fn draw(file: cli.FileOrDash, options: DrawOptions) {
  explained = explanation.parse(options.convention else "") catch e {
    fail Trouble { message: "--as: {e.message}" }
  }

  scenes = read_scenes(file)
  io.with_stdout(add => for each in scenes { add(dump.write(explained.draw(each))) })
}

fn read_permitted(options: JudgeOptions) -> Family {
  explanation.parse_permitted(options.permit else "") catch e {
    fail Trouble { message: "--permit: {e.message}" }
  }
}

fn read_scenes(file: cli.FileOrDash) -> List<Scene> {
  text = io.reader_or_stdin(file.path()).read_all()
  scene.parse(text) catch e { fail Trouble { message: "{file.text()}: {e}" } }
}

// What came of reading one entrant's file. A dump is accepted if it has a whole picture and isn't
// too large, even if it's damaged.
type Entry = accepted(Dump) | rejected(Rejection) | unreadable(io.Error)

fn Entry.pictures(self) -> [Picture] {
  if self is :accepted(parsed) { parsed.pictures } else { [] }
}

spec fn is_undamaged(entry: Entry) -> Bool { entry is :accepted(parsed) and parsed.damage is none }

// Whether there have been `count` verdicts, and each of them was a pass.
spec fn have_all_passed(count: Int) -> Bool {
  verdict.decide.calls.size == count
    and every verdict.decide(_, _, _, _) returned decided { decided.outcome is :passed(_) }
}

// Whether none of the dumps that have been read was damaged.
spec fn were_undamaged() -> Bool {
  every dump.parse(_, _) returned parsed { parsed.damage is none }
}

// Whether these are all the whole pictures of a dump that's been read.
spec fn were_read(pictures: [Picture]) -> Bool {
  any dump.parse(_, _) returned parsed { identical(parsed.pictures[..], pictures) }
}

// Reports on each dump in turn, and returns the exit code.
fn judge(scenes: [Scene], files: [cli.File], permitted: Family) -> u8 {
  claim if result == 0 { have_all_passed(files.size) and were_undamaged() }

  // The entrant decides how long a dump is, so it's only ever asked for a few bytes at a time.
  claim never uses files except [io.open, io.File.into_reader, io.Reader.fill]
  claim before io.Reader.fill(_, wanted) { wanted <= 8 }

  // Flushing is left to `run_and_flush`, so main's proof needn't look in here.
  claim Stdout.flush never called

  batch_size = scoring.batch_size(scenes)
  var code: u8 = 0, done = 0
  while done < files.size {
    invariant 0 <= done <= files.size
      and if code == 0 { have_all_passed(done) and were_undamaged() }

    batch = files[done..].first_items(batch_size)
    code = max(code, judge_batch(scenes, batch, permitted))
    done += batch.size
  }

  code
}

// Does the same for as many dumps as can be held at once.
fn judge_batch(scenes: [Scene], files: [cli.File], permitted: Family) -> u8 {
  proved require scoring.can_hold(files.size, scenes)

  claim if result == 0 { have_all_passed(files.size) and were_undamaged() }

  // A verdict is on all the whole pictures of one dump, against their scenes alone.
  claim before verdict.decide(judged, pictures, _, rules) {
    1 <= pictures.size <= scenes.size
      and identical(judged, scenes[..pictures.size])
      and rules == permitted
      and were_read(pictures)
  }

  entries = read_entries(files, scenes)
  var scorer = Scorer(scenes, entries.map(entry => entry.pictures()))
  var code: u8 = 0
  for i, entry in entries {
    invariant if code == 0 {
      have_all_passed(i) and every k in 0..i { is_undamaged(entries[k]) }
    }

    name = files[i].text()
    code = max(code, match entry {
      :accepted(parsed) => judge_dump(name, parsed, scorer.sheet(i), scenes, permitted)
      :rejected(rejection) => reject(name, rejection)
      :unreadable(error) => complain("{error}")
    })
  }

  code
}

// Prints one dump's report, and returns the exit code that it calls for.
fn judge_dump(
  name: Str,
  parsed: Dump,
  sheet: ScoreSheet,
  scenes: [Scene],
  permitted: Family,
) -> u8 {
  proved require dump.fits_first(parsed.pictures, scenes)
    and scoring.is_true_sheet(sheet, scenes[..parsed.pictures.size], parsed.pictures)

  claim if result == 0 { have_all_passed(1) and parsed.damage is none }

  decided = verdict.decide(scenes[..parsed.pictures.size], parsed.pictures, sheet, permitted)
  Console.print(report.judged(name, parsed, decided, scenes, permitted))
  if decided.passes(parsed) { 0 } else { failed_code }
}

fn reject(name: Str, rejection: Rejection) -> u8 {
  Console.print(report.rejected(name, rejection))
  failed_code
}

// An entrant's program may print without end, and then nobody would get a report. This leaves far
// more room than any spacing or comments need.
fn max_dump_bytes(scenes: [Scene]) -> Size {
  (256 << 20) + 16 * scenes.sum(each => each.width * each.height)
}

// Whether each accepted entry has the pictures of a dump that's been read, and no damage that was
// found is hidden.
spec fn were_read_as(entries: [Entry], scenes: [Scene]) -> Bool {
  (every entry in entries {
    if entry is :accepted(parsed) {
      parsed.pictures.size > 0
        and dump.fits_first(parsed.pictures, scenes)
        and were_read(parsed.pictures)
    }
  }) and (were_undamaged() or any entry in entries { not is_undamaged(entry) })
}

fn read_entries(files: [cli.File], scenes: [Scene]) -> List<Entry> {
  claim result.size == files.size and were_read_as(result, scenes)
  claim verdict.decide never called

  var entries = List<Entry>()
  for file in files {
    entries.push(read_entry(file, scenes) catch e { :unreadable(e) })
  }

  entries
}

fn read_entry(file: cli.File, scenes: [Scene]) -> Entry {
  limit = max_dump_bytes(scenes)
  var input = io.open(file.path()).into_reader(max_bytes: limit + 1)
  parsed = dump.parse(edit input, scenes)
  if parsed.damage is not none {
    // The rest is only counted, to tell a runaway from a dump that's merely damaged.
    while input.fill(1) > 0 {
      decreases dump.room_left(input)

      input.skip(input.buffered().size)
    }
  }

  if input.position() > limit { return :rejected(:too_large(limit)) }
  if parsed.damage is some(damage) and parsed.pictures.is_empty() {
    return :rejected(:no_pictures(damage))
  }

  :accepted(parsed)
}

fn print_rules() {
  standard = Family.standard()
  for axis in Axis.all {
    Console.print(axis.name)
    for i, choice in axis.choices() {
      print_rule(choice.name, standard.allows(axis, i), choice.meaning)
    }
  }

  Console.print("slip")
  for slip in Slip.all { print_rule(slip.label(), false, slip.meaning) }

  Console.print("""
    always
      a line of no length draws only under ends=both
      a level or upright line that's halfway takes the higher coordinate under rounding=start or end
    """)
}

fn print_rule(name: Str, is_permitted: Bool, meaning: Str) {
  status = if is_permitted { "permitted" } else { "mistake  " }
  Console.print("  {name.pad_end(12)}  {status}  {meaning}")
}
