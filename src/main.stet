// The command line. Only this module reads files or prints.
import cli
import io
import system
import ./convention { Axis, Convention }
import ./dump
import ./family { Family }
import ./generator
import ./picture { Side }
import ./reference
import ./scene { Scene }

// Judges pictures of lines and triangles against a family of exact reference rasterizers.
type Command =
  | scenes(SceneOptions)                       // print scenes for entrants to draw
  | draw(scenes: cli.FileOrDash, DrawOptions)  // print a reference rasterizer's pixel dump
  | rules                                      // list the conventions and mistakes

data SceneOptions {
  seed: u64 = 1,      // the same seed gives the same scenes
  count: Size = 200,  // how many random scenes follow the fixed ones
  size: Side = 16,    // the longest side of a random scene, in pixels
}

data DrawOptions {
  convention: Text?,  // such as "centers=integer ends=start"; other axes take their first choice
}

Command is cli.Cli
SceneOptions is cli.Cli
DrawOptions is cli.Cli { convention as "--as CONVENTION" }

// Something is wrong with the contest's own options or scenes.
type Trouble { message: Text }

const trouble_code: u8 = 2

fn main() -> u8 {
  command = cli.read<Command>("rasterjudge") catch e { return cli.report(e) }
  run(command) catch e {
    match e {
      Trouble(trouble) => complain(trouble.message)
      io.Error(error) => complain("{error}")
    }
  }
}

fn complain(message: Str) -> u8 {
  io.report(trouble_code, "rasterjudge: {system.unquoted_line(message)}")
}

fn run(command: Command) -> u8 {
  match command {
    :scenes(options) => print_scenes(options)
    :draw(file, options) => {
      convention = parse_convention(options.convention else "")
      scenes = read_scenes(file)
      io.with_stdout(
        add => for each in scenes { add(dump.write(reference.draw(each, convention))) }
      )
    }
    :rules => print_rules()
  }

  0
}

fn print_scenes(options: SceneOptions) {
  io.with_stdout(add => {
    for probe in generator.probes { add(probe.text()) }
    for i in 0..options.count {
      add(generator.random_scene(options.seed, i, options.size).text())
    }
  })
}

fn parse_convention(text: Str) -> Convention {
  named = Family.of(Convention {}).amended(text) catch e {
    fail Trouble { message: "--as: {e.message}" }
  }

  [only] = named.members() else fail Trouble { message: "--as: give just one choice for each axis" }
  only
}

fn read_scenes(file: cli.FileOrDash) -> List<Scene> {
  text = io.reader_or_stdin(file.path()).read_all()
  scene.parse(text) catch e { fail Trouble { message: "{file.text()}: {e}" } }
}

fn print_rules() {
  standard = Family.standard()
  for axis in Axis.all {
    Console.print(axis.name)
    for i, choice in axis.choices() {
      status = if standard.allows(axis, i) { "permitted" } else { "mistake  " }
      Console.print("  {choice.name.pad_end(12)}  {status}  {choice.meaning}")
    }
  }
}
