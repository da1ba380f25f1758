// What holds on every screen, whichever keys are pressed.
import random
import ./batch
import ./decisions { Decisions }
import ./fixtures { example_tree, keywords_of }
import ./harness { Desk, desk_of, down, example, left, right, up }
import ./review { Review }

test "a photographer's text can't send commands to the terminal" {
  var desk = desk_of("A\x1b[2J,1\x1b[2J,Mist\x1b[2J,crane\x1b[2J")
  expect not desk.screen.has('\x1b')
}

test "each screen's keys fit" {
  var desk = example()
  desk.press(each("", "\t", "s"))
  keys = desk.screen.lines().last_items(2).join("\n")
  expect keys.contains("  s ") and keys.trim().ends_with("q quit") and not keys.contains("…")
}

test "a long name doesn't hide whose shoot it is, on either screen" {
  name = "Wetland wildlife and migration survey autumn 2026 day one"
  text = "photographer,shoot,file,caption,tags\nAnn Lee,{name},1,,crane\nBo Chen,{name},1,,crane"
  var desk = Desk(Review.new(example_tree(), batch.parse(text), Decisions.new()))
  screen = desk.press(each(right, "{right}\t", "\t{down}"))
  expect screen.contains(name) and screen.contains("Bo Chen") and not screen.contains("Ann Lee")
}

// Words of any lengths that take just these columns, with one letter or its wide counterpart.
fn draw_name(edit rng: random.Rng, columns: Int, narrow: Str, wide: Str) -> Text {
  gaps = [0.0, 0.02, 0.2][rng.below(3)]
  var name = Text(narrow), room = columns - 1
  while room > 0 {
    is_gap = room > 1 and not name.ends_with(" ") and rng.chance(gaps)
    is_wide = not is_gap and room > 1 and rng.chance(0.2)
    name.add(if is_gap { " " } else if is_wide { wide } else { narrow })
    room -= if is_wide { 2 } else { 1 }
  }

  name
}

test "any shoot and photographer of up to 120 columns can be read, on every screen" (seed: u64) {
  var rng = random.new(seed)
  total = if rng.chance(0.5) { 120 } else { rng.between(2, 120) }
  columns = rng.between(1, total - 1)
  name = draw_name(edit rng, columns, "ж", "鶴")
  photographer = draw_name(edit rng, total - columns, "ю", "陳")
  text =
    "photographer,shoot,file,caption,tags\n,A,1,,crane\n{photographer},{name},1,Mist,crane;dawn"
  var desk = Desk(Review.new(example_tree(), batch.parse(text), Decisions.new()))
  desk.state.go_to(1)

  for keys in ["", "\t", "s"] {
    desk.press(keys)
    (desk.state.notice, desk.state.save_failure) =
      ("A long notice. ".repeat(20), "the disk is full")
    desk.draw()
    letters = desk.screen.words().list().join("")
    for shown in [name, photographer, "Mist", "q quit"] {
      expect letters.contains(shown.replace(" ", ""))
    }
  }
}

// A key acts on the tag's shoot, the selected picture's or the one whose screen this is.
fn shoot_on_screen(state: App) -> Size {
  match state.screen {
    :queue => state.work.entries[state.queue.entry].shoot
    :pictures => state.work.places[state.pictures.picture].shoot
    :shoot => state.shoot.position
  }
}

test "whatever is pressed, only the shoot on the screen changes, and undo takes it all back" (
  choices: List<u8>,
  columns: u8,
  rows: u8,
) {
  var desk = example((1 + Int(columns) % 120, 1 + Int(rows) % 40))
  at_start = keywords_of(desk.state.work)

  for choice in choices.first_items(40) {
    (before, shoot_before) = (keywords_of(desk.state.work), shoot_on_screen(desk.state))
    events = desk.session.active_events()
    event = events[choice % events.size]
    desk.session.send_event(event)
    desk.draw()

    // Undo moves to the change that it takes back.
    shoot = if event is :key(:char('u'), _) { shoot_on_screen(desk.state) } else { shoot_before }
    for at, after in keywords_of(desk.state.work) {
      expect after == before[at] or desk.state.work.places[at].shoot == shoot
    }

    for at in 0..desk.state.work.entries.size {
      expect desk.state.work.is_open[at]
        == desk.state.work.ask(at).groups.any(group => group.standing.is_open())
    }
  }

  for _ in 0..40 { desk.state.undo() }
  expect keywords_of(desk.state.work) == at_start
}

// These shoots have the same name, files and tags, so only the screen tells them apart.
const twin_shoots = """
  photographer,shoot,file,caption,tags
  Ann,Day 1,1.jpg,Frame one,crane; heron; kite
  Bo,Day 1,1.jpg,Frame two,crane; heron; kite
  Ann,Day 1,2.jpg,Frame three has a gantry,crane; heron
  Bo,Day 1,2.jpg,Frame four has a gantry,crane; heron
  """

fn twins() -> Desk {
  Desk(Review.new(example_tree(), batch.parse(twin_shoots), Decisions.new()))
}

const single_keys: List<Text> = [
  up,
  down,
  left,
  right,
  "\r",
  "\t",
  "1",
  "2",
  "d",
  "r",
  "x",
  "n",
  "p",
  " ",
  "u",
]

// Whether the queue's title names the picture's shoot, or the keywords' panel has its caption.
fn is_shown(screen: Str, row: [Text]) -> Bool {
  screen.contains("” in {row[1]} ({row[0]})")
    or (screen.contains("Tags: ") and screen.contains(row[3]))
}

test "a key changes the export only for the shoot or picture that the screen's text names" (
  seed: u64,
) {
  var rng = random.new(seed)
  var desk = twins()
  for _ in 0..30 {
    (screen_before, rows_before) = (desk.screen, desk.exported_rows())
    keys = if desk.state.screen is :queue and rng.chance(0.1) {
      "/\r"
    } else {
      single_keys[rng.below(single_keys.size)]
    }

    desk.press(keys)
    for at, row in desk.exported_rows() {
      expect row == rows_before[at]
        or is_shown(if keys == "u" { desk.screen } else { screen_before }, row)
    }
  }
}

test "a key goes to the shoot that's shown when it's pressed, even in a burst of keys" {
  keys = each("{right}{right}1", "nn\r", "{right}{right}/\r", "ddd1", "{right}{right}\t\t1")
  var desk = twins()
  desk.press(keys)
  expect desk.exported_rows().filter(row => row[4].contains("Crane (bird)")).map(row => row[3])
    == ["Frame two"]
}

test "keys that are typed in a dialog don't reach the queue behind it" {
  var desk = example()
  desk.press(each("/\td1\t", "e\r1dr{right}x\tu"))
  expect desk.state.work.revision == 0
    and desk.state.queue.entry == 0
    and desk.state.screen is :queue
}

const correcting_keys: List<Text> = [
  "s", "s", "x", "r", "atrout\r", "agantry\r", "cnest\r", "cgantry\r",
]

test "a correction changes just the shoot that the screen names, and one undo takes it back" (
  seed: u64,
) {
  var rng = random.new(seed)
  var desk = twins()
  for _ in 0..30 {
    (screen_before, rows_before, is_queue) =
      (desk.screen, desk.exported_rows(), desk.state.screen is :queue)
    edits_before = List.filled_by(rows_before.size, at => copy desk.state.work.edits(at))
    pool = if rng.chance(0.5) { correcting_keys } else { single_keys }
    keys = pool[rng.below(pool.size)]

    // The rest of the keys are typed only if the first one opens a search.
    (first, rest) = if keys.ends_with("\r") { (keys[..1], keys[1..]) } else { (keys[..], "") }
    desk.press(first)
    if desk.state.search is not none { desk.press(rest) }
    if is_queue or keys == "u" { continue }

    var is_changed = false
    for at, row in rows_before {
      if desk.state.work.edits(at) == edits_before[at] { continue }
      is_changed = true
      expect screen_before.lines()[1].trim() == "{row[1]} ({row[0]})"
      expect screen_before.contains("╭ Shoot ") or is_shown(screen_before, row)
    }

    var undone = copy desk.state
    undone.undo()
    expect not is_changed
      or List.filled_by(rows_before.size, at => copy undone.work.edits(at)) == edits_before
  }
}
