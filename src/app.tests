import ./clues
import ./decisions { Decisions }
import ./fixtures { keywords_of, review_of, rows_with, shoots_of, subject, subjects_text }
import ./outline
import ./tagging
import ./vocabulary { Vocabulary }

const two_shoots = """
  Marsh,1,Wading in the reeds,crane; heron
  Marsh,2,Mist,crane
  Marsh,3,A tower crane,crane
  Docks,1,Mist,crane; digger
  """

const bird = "Crane (bird)"
const machine = "Crane (machine)"

// Returns which crane each picture has, or "-".
fn cranes(app: App) -> List<Text> {
  keywords_of(app.work).map(names => names.first_where(name => name.starts_with("Crane")) else "-")
}

test "accepting goes group by group, and then on to the next shoot" {
  var app = App.new(review_of(two_shoots))
  app.accept_suggestion()
  expect cranes(app) == [bird, bird, "-", "-"] and app.entry == 0
  expect app.notice == "“crane” is Crane (bird) on 2 pictures of Marsh."
  app.accept_suggestion()
  expect cranes(app) == [bird, bird, machine, "-"] and app.entry == 1
  app.discard()
  expect cranes(app) == [bird, bird, machine, "-"] and app.work.open_count() == 0
}

test "a picture's own row decides that picture alone" {
  var app = App.new(review_of(two_shoots))
  app.row = 2
  app.choose(subject(app.work.tree, machine))
  expect cranes(app) == ["-", machine, "-", "-"]
}

test "a caption that disagrees with a choice has to be overruled separately" {
  var app = App.new(review_of(two_shoots))
  app.choose(subject(app.work.tree, machine))
  expect cranes(app) == ["-", machine, "-", "-"] and app.notice.starts_with("1 caption disagreed")
  app.choose(subject(app.work.tree, machine))
  expect cranes(app) == [machine, machine, "-", "-"]
}

test "without a clue, accepting chooses nothing" {
  var app = App.new(review_of("Marsh,1,Mist,crane"))
  app.accept_suggestion()
  expect cranes(app) == ["-"] and app.notice.contains("no suggestion")
}

test "undo returns to the entry, and a settled group can be reopened" {
  var app = App.new(review_of(two_shoots))
  for _ in 0..3 { app.accept_suggestion() }
  app.reopen()
  expect cranes(app) == [bird, bird, machine, "-"] and app.work.open_count() == 1
  for _ in 0..3 { app.undo() }
  expect cranes(app) == [bird, bird, "-", "-"] and app.entry == 0 and app.work.open_count() == 2
}

test "a long group is cut short on the screen, but is decided whole" {
  var app = App.new(review_of(List.filled_by(5, at => "Marsh,{at},,crane; heron").join("\n")))
  expect app.rows.size == 4
  app.toggle_expanded()
  expect app.rows.size == 6
  app.toggle_expanded()
  app.accept_suggestion()
  expect cranes(app) == List.filled(5, Text(bird))
}

test "an empty queue ignores every action" {
  var app = App.new(review_of("Marsh,1,,heron"))
  app.accept_suggestion()
  app.discard()
  app.reopen()
  app.toggle_expanded()
  app.go_to_next_open()
  app.undo()
  expect app.notice == "There's nothing to undo."
}

// Phrases for drawn captions, and the crane that each names. In the test's vocabulary, "hoist" is
// both the machine and a winch.
table Phrase     | words: Str           | names: Str? {
  sandhill_crane | "a sandhill crane"   | bird
  tower_crane    | "a Tower-Crane"      | machine
  gantry         | "a gantry"           | machine
  paper_cranes   | "paper cranes"       | "Crane (origami)"
  crane          | "a crane"            | none
  hoist          | "a hoist"            | none
  heron          | "a heron"            | none
  marsh_life     | "nests and plumage"  | none
  building_site  | "a building site"    | none
  site_equipment | "diggers, scaffolds" | none
  crafts         | "toys, folded paper" | none
}

// The first three are the cranes. The others can only be found by a search.
table Choice | subject_name: Str {
  bird       | bird
  machine    | machine
  origami    | "Crane (origami)"
  heron      | "Heron"
  winch      | "Winch"
}

type Caption = List<Phrase> where it.size <= 5
type Captions = List<Caption> where 1 <= it.size <= 5
type Choices = List<(u8, Choice)> where it.size <= 4

fn text_of(caption: Caption) -> Text { caption.map(phrase => phrase.words).join(" and ") }

// The rule in the editor's words. Only the scores come from the program, and the model checks
// those.
fn agrees(tree: Vocabulary, caption: Caption, choice: SubjectId) -> Bool {
  named = caption.filter_map(phrase => phrase.names)
  if not named.is_empty() { return named.has(tree.name(choice)) }
  if tree.name(choice) == "Heron" and caption.has(:heron) { return true }

  rivals = tree.meanings("crane")
  found = clues.from_caption(tree, text_of(caption)).scoring
  score = if rivals.has(choice) { clues.weigh(tree, found, choice, rivals).score } else { 0 }
  rivals.all(rival => clues.weigh(tree, found, rival, rivals).score <= score)
}

fn crane_readings(app: App) -> List<tagging.Reading> {
  List.filled_by(
    app.work.places.size,
    at => tagging.reading(app.work.tree, app.work.edits(at), "crane"),
  )
}

test "whatever the captions say, a choice reaches those that agree, or overrules them all" (
  captions: Captions,
  neighbor: Choice,
  choices: Choices,
) {
  tree = outline.parse(subjects_text().replace("gantry", "gantry, hoist") + "Winch = hoist")
  rows = rows_with("crane, {neighbor.subject_name}", captions.map(caption => text_of(caption)))
  var app = App.new(Review.new(tree, shoots_of(rows), Decisions.new()))
  app.toggle_expanded()

  first = app.asked.meanings[0].subject
  for group in app.asked.groups {
    for member in group.members {
      caption = captions[member.picture]
      expect (group.standing is :together) == agrees(tree, caption, first)
      if group.standing is :apart(meaning) { expect agrees(tree, caption, meaning) }
    }
  }

  for (row, choice) in choices {
    app.row = row % app.rows.size
    chosen = subject(tree, choice.subject_name)
    selected = app.selected_members().map(member => member.picture)
    agreeing = selected.filter(at => agrees(tree, captions[at], chosen))
    var expected = crane_readings(app)
    for at in if agreeing.is_empty() { selected } else { agreeing } {
      expected[at] = :subject(chosen)
    }

    app.choose(chosen)
    expect crane_readings(app) == expected
  }
}
