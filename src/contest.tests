// Lets a test write out a whole contest, with the exact reports that it should get.
import server/scenarios { CommandResult, run_command, write_file }
import ./generator
import ./main { with_tool }

// Each dump is a file's name and its contents.
pub data Contest {
  scenes: Text,
  dumps: List<(Text, Text)>,
  reports: Text,
  options: Text = "",
  exit_code: u8 = 1,
}

pub fn check_reports(contest: Contest) {
  with_tool(() => {
    for (name, contents) in contest.dumps { write_file(name, contents) }
    names = contest.dumps.map(((name, _)) => name).join(" ")
    expect run_command("judge - {names} {contest.options}", input: contest.scenes)
      == CommandResult { exit_code: contest.exit_code, stdout: contest.reports }
  })
}

// The first 19 fixed scenes, a steep line and a counterclockwise triangle. These are enough to
// single out one explanation.
pub fn varied_scenes() -> Text {
  generator.fixed_scenes[..19].map(fixed => fixed.text()).join("")
    + "scene 3 5\nline 0.75 0.25 2.25 4.75\nscene 4 4\ntriangle 0 0 0 4 4 0\n"
}
