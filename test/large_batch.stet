// Types into the built program, PROGRAM, on a terminal of its own. The batch is a large one: 20,000
// subjects, and 50,000 pictures in shoots of 5,000.
import csv
import exec
import io
import net
import settings
import tasks
import extra/tui

const shoots = 10
const shoot_size = 5000
const branches = 200
const leaves = 100
const limit = 25

// Branch 0 has the bird, and branch 1 has the machine.
fn subjects() -> Text {
  var text = "limit: {limit}\n"
  for branch in 0..branches {
    text.add("Branch {branch}\n")
    if branch == 0 { text.add("  Crane (bird)\n") }
    if branch == 1 { text.add("  Crane (machine) = tower crane\n") }
    for leaf in 0..leaves { text.add("  Leaf {branch} {leaf} = word{branch}x{leaf}\n") }
  }

  text
}

// Every other shoot's files start with a hyphen, which a spreadsheet takes for a formula.
fn file_name(shoot: Int, at: Int) -> Text {
  if shoot % 2 == 0 { "-{at}.jpg" } else { "{at}.jpg" }
}

// The tags lean toward the bird. The caption of each shoot's last picture names the machine, though
// its other words lean toward the bird too. The rest begin with `usual_opening`.
fn pictures(usual_opening: Str) -> Text {
  var text = "shoot,file,caption,tags\n"
  for shoot in 0..shoots {
    for at in 0..shoot_size {
      opening = if at == shoot_size - 1 {
        "A tower crane by word0x1 and word0x2 and word0x3"
      } else {
        usual_opening
      }

      caption = "{opening} stands very still in the cold light of an early morning in March"
      tags = List.filled_by(30, tag => "word{2 + (at + tag) % (branches - 2)}x{at % leaves}")
      file = file_name(shoot, at)
      text.add("Shoot {shoot},{file},{caption},crane; word0x{at % leaves}; {tags.join("; ")}\n")
    }
  }

  text
}

// Types the keys, and plays the output on `screen`, a terminal emulator, until that shows `text`.
fn press(terminal: net.Conn, edit screen: tui.Pane, keys: Str, text: Str) {
  start = Clock.monotonic()
  terminal.add(keys.bytes)
  while not screen.frame(0).text().contains(text) {
    output = tasks.limit_waits(40s, () => terminal.next()) catch _ { none }
    _ = screen.push(output else panic("it didn't show {text}, but {screen.frame(0).text()}"))
  }

  Console.print("{(Clock.monotonic() - start).ms()} ms until: {text}")
}

// Each move to the open shoot counts the other 45,000 pictures' answers. It's left open again.
fn repeat_in_last_shoot(terminal: net.Conn, edit screen: tui.Pane) {
  press(terminal, edit screen, "\x1b[D", "“crane” in Shoot 8")
  press(terminal, edit screen, "\x1b[C", "Crane (bird), on 44,991 pictures of other shoots")
  press(terminal, edit screen, "p", "Crane (bird), on 4,999 pictures of this shoot")
  press(terminal, edit screen, "p", "every open picture's caption disagrees")
  press(terminal, edit screen, "u", "Undone: “crane” is Crane (bird) on 4,999 pictures of Shoot 9")
}

// Makes each kind of correction, and undoes all but an addition.
fn correct_last_shoot(terminal: net.Conn, edit screen: tui.Pane) {
  press(terminal, edit screen, "s", "Shoot 10 of 10")
  press(terminal, edit screen, "x", "Branch 0 is removed from 5,000 pictures")
  press(terminal, edit screen, "r", "Branch 0 is restored to 5,000 pictures")
  press(terminal, edit screen, "aCrane (bird)\r", "1 was left out: 4999.jpg.")
  press(terminal, edit screen, "\x1b[BcCrane (machine)\r", "Crane (bird) is changed")
  press(terminal, edit screen, "u", "Undone: Crane (bird) is changed")
  press(terminal, edit screen, "\x1b[Bcword1x1\r", "Leaf 0 0 is changed")
  press(terminal, edit screen, "uuuu", "Undone: Branch 0 is removed")
  press(terminal, edit screen, "\x1b[D\x1b[BcCrane (machine)\r", "4,999 pictures changed.")
  press(terminal, edit screen, "u\x1b[Caword1x1\r", "Leaf 1 1 is added to 5,000 pictures")
}

fn check_export() {
  rows = csv.rows(io.read_text("work/keywords.csv"), ',')[1..]
  if rows.size != shoots * shoot_size { panic("it exported {rows.size} pictures") }
  for at, row in rows {
    if row[2] != file_name(at / shoot_size, at % shoot_size) { panic("wrong file name: {row}") }

    keywords = row[4].split(';').map(name => name.trim())
    if keywords.size != limit or Set.of(keywords).size != limit { panic("bad keywords: {row}") }

    // The last shoot was left open.
    crane = if at % shoot_size == shoot_size - 1 { "Crane (machine)" } else { "Crane (bird)" }
    is_decided = at < (shoots - 1) * shoot_size
    expected: List<Str> = if is_decided { [crane] } else { [] }
    if keywords.filter(name => name.starts_with("Crane")) != expected {
      panic("wrong crane: {row}")
    }

    // An addition comes after the photographer's 31 tags, so the limit cuts it.
    if keywords.has("Leaf 1 1")
        or keywords[if is_decided { 1 } else { 0 }] != "Leaf 0 {at % leaves}" {
      panic("a correction went out: {row}")
    }
  }
}

// Starts the program, and quits once `work` has typed into it.
fn run_program<E>(work: fn(net.Conn, edit tui.Pane) fails E) {
  program = settings.program("PROGRAM") else panic("PROGRAM isn't set")
  options = exec.Start {
    input: :terminal,
    output: :terminal,
    rows: 24,
    columns: 80,
    input_permit: exec.any_input(),
  }

  :started(child) =
    exec.start("{program} subjects.txt pictures.csv work", options) else panic("it didn't start")
  terminal = Exec.stream(child, :input) else panic("it has no terminal")
  var screen = tui.Pane.new(80, 24, 0)
  work(terminal, edit screen)
  terminal.add("q".bytes)

  // Read to the end, since it can't end while the terminal's buffer is full.
  while tasks.limit_waits(40s, () => terminal.next()) is not none {}
  if not exec.wait_for_end(child) is :exited(0) { panic("it didn't end cleanly") }
}

fn review_batch(terminal: net.Conn, edit screen: tui.Pane) {
  press(terminal, edit screen, "", "1 picture set apart")
  press(terminal, edit screen, "/word199x9", "Leaf 199 9")
  press(terminal, edit screen, "\x15crane\r", "on 4,999 pictures of Shoot 0")
  press(terminal, edit screen, "\r", "“crane” in Shoot 1")
  press(terminal, edit screen, "\r\r".repeat(shoots - 2), "“crane” in Shoot 9")
  repeat_in_last_shoot(terminal, edit screen)
  press(terminal, edit screen, "\t", "25 of 25 keywords")
  correct_last_shoot(terminal, edit screen)
  press(terminal, edit screen, "ey", "Exported 50,000 pictures")
}

fn main() {
  io.save("subjects.txt", subjects())
  io.save("pictures.csv", pictures("A crane"))
  run_program((terminal, edit screen) => review_batch(terminal, edit screen))
  check_export()

  // A later batch has the same names, and captions that disagree with every bird.
  io.save("pictures.csv", pictures("A tower crane"))
  run_program(
    (terminal, edit screen) => press(terminal, edit screen, "", "Reopened 44,991 pictures")
  )
}
