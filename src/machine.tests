// Runs the real main on a simulated machine, with a terminal and files.
import extra/tui
import server/scenarios { HostProcess, becomes_true, read_file, start_command, write_file }
import ./fixtures { keywords_in, rows_with }

pub const arguments = "subjects.txt pictures.csv work"

pub fn screen(process: HostProcess) -> Text {
  var pane = tui.Pane.new(80, 24, 0)
  _ = pane.push(process.terminal_output().bytes)
  pane.frame(0).text()
}

// Types the keys, and waits for the screen to show the text.
pub fn press(process: HostProcess, keys: Str, expected: Str) {
  process.type_text(keys)
  expect becomes_true(5s, () => screen(process).contains(expected))
}

pub fn start(expected: Str) -> HostProcess {
  process = start_command(arguments, has_terminal: true)
  press(process, "", expected)
  process
}

pub fn quit(process: HostProcess) {
  process.type_text("q")
  expect process.wait_for_exit(5s) == 0
}

// Starts a run, types the keys, waits for the text and quits.
pub fn run_with(keys: Str, expected: Str) {
  process = start("Which Kind of Crane")
  press(process, keys, expected)
  quit(process)
}

pub fn export_file() -> Text? { read_file("work/keywords.csv") }

// Types keys that end by exporting, and returns each picture's keywords.
pub fn keywords_after(process: HostProcess, keys: Str) -> List<Text> {
  press(process, keys, "Exported")
  keywords_in(export_file() else panic("there's no export"))
}

// Each picture has its shoot, its file and its tags.
pub fn write_pictures(pictures: [(Str, Str, Str)]) {
  rows = pictures.map(((shoot, file, tags)) => "{shoot},{file},Mist,{tags}")
  write_file("pictures.csv", "shoot,file,caption,tags\n{rows.join("\n")}")
}

pub fn write_captions(tags: Str, captions: [Text]) {
  write_file("pictures.csv", "shoot,file,caption,tags\n{rows_with(tags, captions)}")
}
