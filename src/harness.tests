// Presses keys on the whole view, with no terminal and no files.
import extra/term_ui as ui
import ./app { App }
import ./batch
import ./decisions { Decisions }
import ./export
import ./fixtures {
  example_tree, keywords_in, pictures_text, review_of, rows_in, rows_with, shoots_of,
}
import ./outline
import ./review { Review }
import ./view

pub const up = "\x1b[A"
pub const down = "\x1b[B"
pub const right = "\x1b[C"
pub const left = "\x1b[D"

// `screen` is what the last key left on the terminal.
pub data Desk { state: App, session: ui.Session, screen: Text = "" }

pub fn Desk.new(take work: Review, size: (Int, Int) = (80, 24)) -> Desk {
  var desk = Desk { state: App.new(work), session: ui.Session.new(size) }
  desk.draw()
  desk
}

pub fn Desk.draw(edit self) {
  @screen = @session
    .render((edit provider) => with ui.View = edit provider { view.show(edit @state) })
    .text()
}

// Returns the screen after the last of the keys.
pub fn Desk.press(edit self, keys: Str) -> ignorable Text {
  @session.send_keys(keys, uses_alt: false)
  @draw()
  @screen
}

// Whether the screen has these words together on one line, however they're spaced.
pub fn Desk.shows(self, words: Str) -> Bool {
  @screen
    .replace("│", " ")
    .replace("┃", " ")
    .lines()
    .any(line => " {line.words().list().join(" ")} ".contains(" {words} "))
}

// Moves to a subject on the shoot's screen.
pub fn Desk.select(edit self, name: Str) {
  at = @state.shoot.tallies.find_where(tally => @state.work.tree.name(tally.subject) == name)
    else panic("{name} isn't listed")
  @press(up.repeat(@state.shoot.row) + down.repeat(at))
}

fn Desk.export_text(self) -> Text {
  export.to_csv(@state.work.tree, @state.work.shoots, @state.work.decided)
}

pub fn Desk.exported_rows(self) -> List<List<Text>> { rows_in(@export_text()) }

pub fn Desk.exported(self) -> List<Text> { keywords_in(@export_text()) }

pub fn example(size: (Int, Int) = (80, 24)) -> Desk {
  Desk(Review.new(example_tree(), batch.parse(pictures_text()), Decisions.new()), size)
}

// Each row has a shoot, a file, a caption and tags. The vocabulary is the example's.
pub fn desk_of(rows: Str) -> Desk { Desk(review_of(rows)) }

// The same, over an outline of other subjects.
pub fn desk_over(subjects: Str, rows: Str) -> Desk {
  Desk(Review.new(outline.parse("limit: 9\n{subjects}"), shoots_of(rows), Decisions.new()))
}

// The shoot A, whose pictures are 1.jpg, 2.jpg and so on. Each has its tags and its caption.
pub fn desk_with(pictures: [(Str, Str)]) -> Desk {
  rows = List.filled_by(pictures.size, at => "A,{at + 1}.jpg,{pictures[at].1},\"{pictures[at].0}\"")
  desk_of(rows.join("\n"))
}

pub fn desk_tagged(tags: [Str]) -> Desk { desk_with(tags.map(each => (each, "Mist"))) }

// The shoot A, with a picture for each caption, all tagged alike.
pub fn desk_captioned(tags: Str, captions: List<Text>) -> Desk {
  desk_of(rows_with(tags, captions))
}

// Returns the example's screen after these keys.
pub fn screen_after(keys: Str) -> Text {
  var desk = example()
  desk.press(keys)
}

const turkey_subjects = "limit: 9\nAnimals\n Birds\n  Turkey (bird)\nPlaces\n Türkiye\n  Istanbul"

const two_trips = """
  photographer,shoot,file,caption,tags
  Ann,Trip,1.jpg,The old town,turkey; istanbul
  Ann,Trip,2.jpg,A ferry,turkey
  Bo,Trip,1.jpg,A farm,turkey
  """

// Two shoots in which "turkey" is taken for the bird without a question.
pub fn trips() -> Desk {
  Desk(Review.new(outline.parse(turkey_subjects), batch.parse(two_trips), Decisions.new()))
}
