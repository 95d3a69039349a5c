// Looks at what a command has printed, and at what it has left on the simulated machine.
import server/scenarios { CommandResult, main_host, read_file, run_command }

pub fn saved(name: Str) -> Text { read_file(name) else panic("{name} was saved") }

pub fn saved_files() -> List<Text> {
  var names = List<Text>()
  main_host().edit_disk(disk => { names = disk.files.keys() })
  names.sorted()
}

pub fn folders() -> List<Text> {
  var names = List<Text>()
  main_host().edit_disk(disk => { names = disk.folders.keys() })
  names
}

// Returns the text of the drawing's group that has this id.
pub fn group(drawing: Str, id: Str) -> Str {
  (drawing.cut_text("<g id=\"{id}\"").1 else panic("there's a group {id}")).cut_text("</g>").0
}

// Checks that it prints just these lines, and that the only files are the ones that they name.
pub fn expect_plot(options: Str, lines: [Str]) {
  expect run_command(options) == CommandResult { stdout: lines.join("\n") + "\n" }
  expect saved_files() == lines.map(line => "{line.cut(':').0}")
}

pub fn expect_refusal(options: Str, words: [Str]) {
  folders_before = folders()
  outcome = run_command(options)
  expect outcome.exit_code == 2 and outcome.stdout == ""
  expect saved_files() == [] and folders() == folders_before
  for word in words { expect outcome.stderr.contains(word) }
}
