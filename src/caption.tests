// When a caption agrees with a meaning. Those with parentheses are in parentheses.tests.
import ./app { App }
import ./decisions { Decisions }
import ./fixtures {
  bird_and_heron, example_tree, heron, rows_with, shoots_of, subject, subjects_text, tower_cranes,
}
import ./harness { desk_captioned, desk_of, desk_over, down, left }
import ./outline
import ./review { Review }
import ./tagging

// Returns the scores of the bird, the machine and the origami.
fn caption_scores(text: Str) -> List<Int> {
  tree = example_tree()
  verdict = Caption(tree, text).verdict(tree, "crane")
  tree.meanings("crane").map(meaning => verdict.score(meaning))
}

test "a caption is read by whole phrases, in the singular or plural" {
  expect caption_scores("Tower cranes, at dusk.") == [0, 8, 0]
  expect caption_scores("A crane among HERONS") == [6, 0, 0]
  expect caption_scores(each("", "A crane", "Two cranes", "Fenced in, on a Birdseye lot"))
    == [0, 0, 0]
}

test "of two phrases that overlap only the first scores, but either may name a meaning" {
  found = Caption(example_tree(), "A folded paper crane")
  expect found.scoring.keys().map(clue => clue.word) == ["folded paper", "crane"]
  expect found.outermost.map(span => span.clue.word) == ["folded paper", "paper crane"]
}

test "a stop ends a phrase however it's typed, and other punctuation doesn't" {
  for stop in [".", " ; ", "?!", ".” (", "… ", "。", "！", ".\u{200e} "] {
    expect caption_scores("A tower{stop}Cranes") == [0, 0, 0]
  }

  for mark in [", ", ": ", " — ", "/"] {
    expect caption_scores("...a tower{mark}crane.") == [0, 8, 0]
  }
}

test "a phrase names its meaning though an earlier one overlaps it" {
  var desk = desk_captioned("crane, heron", ["A folded paper crane among herons", "Mist"])
  expect desk.screen.contains("1 Crane (bird) ◂ Enter")
  expect desk.screen.contains("! 1 picture set apart: Crane (origami)?")
  origami = subject(desk.state.work.tree, "Crane (origami)")
  expect desk.state.queue.asked.groups[1].members[0].verdict.words_for(origami)
    == ["folded paper", "paper crane"]

  desk.press("\r")
  expect desk.exported() == [heron, bird_and_heron]
}

test "a phrase doesn't run on into the next sentence" {
  caption = "Herons nest on the water tower. Cranes feed in the reeds"
  var desk = desk_captioned("crane, excavator", [caption, "Morning"])
  expect desk.screen.contains("1 Crane (machine) ◂ Enter")
  expect desk.screen.contains("! 1 picture set apart: Crane (bird)?")

  desk.press("\r")
  excavator = "Excavator; Machinery; Construction; Industry"
  expect desk.exported() == [excavator, "Crane (machine); {excavator}"]
}

test "a phrase runs across a comma, and across a full stop that the vocabulary has" {
  (tag, caption, chosen) = each(
    ("home", "Dawn in St. Louis", "St. Louis; Places"),
    ("portland", "Portland, Maine", "Portland (Maine); Places"),
    ("portland", "Portland. Maine is next", ""),
  )

  places = "Places\n St. Louis = home\n Portland (Oregon) = home\n Portland (Maine)"
  var desk = desk_over(places, rows_with(tag, [caption]))
  desk.press("\r")
  expect desk.exported() == [chosen]
}

const tower_crane_in_marsh = "A tower crane rises behind the marsh, with herons in the reeds"

test "a caption that names the machine is set apart, though its other words are about birds" {
  var desk = desk_captioned("crane, heron", ["A crane wades", "Early mist", tower_crane_in_marsh])
  expect desk.screen.contains("1 Crane (bird) ◂ Enter")
    and desk.screen.contains("? 2 pictures to decide")
  expect desk.screen.contains("! 1 picture set apart: Crane (machine)?")
  expect desk.screen.contains("[tower crane]")

  desk.press("\r\r")
  machine = "Crane (machine); Heron; Machinery; Birds; Construction; Animals; Industry; Nature"
  expect desk.exported() == [bird_and_heron, bird_and_heron, machine]
}

test "a caption names the machine though it has a character that doesn't show" {
  // The first is a left-to-right mark, and the emoji ends in a variation selector.
  caption = each("\u{200e}Tower crane", "🏗\u{fe0f}Tower crane", "A gan\u{ad}try")
  var desk = desk_captioned("crane, heron", ["Early mist", caption])
  expect desk.press("\r").contains("! 1 picture set apart: Crane (machine)?")
}

test "a caption that names a meaning can be overruled" {
  var desk = desk_captioned("crane, heron", ["A crane wades", "Early mist", tower_crane_in_marsh])
  expect desk.press("\r").contains("! 1 picture set apart: Crane (machine)?")
  desk.press("1")
  expect desk.exported() == [bird_and_heron, bird_and_heron, bird_and_heron]
}

test "a caption that names the bird stays open when its shoot becomes the machine" {
  caption = "A sandhill crane flies over a digger on the building site"
  var desk = desk_captioned("crane, excavator", ["A crane", caption])
  expect desk.screen.contains("1 Crane (machine) ◂ Enter")
  expect desk.screen.contains("! 1 picture set apart: Crane (bird)?")

  expect desk.press("\r").contains("1 of 1 tag open")
  expect desk.exported()[1] == "Excavator; Machinery; Construction; Industry"
}

test "\"not\" doesn't keep a phrase from naming its meaning" {
  var desk = desk_captioned("crane, excavator", ["Mist", "Not a sandhill crane"])
  expect desk.shows("1 Crane (machine) ◂ Enter")
  expect desk.shows("! 1 picture set apart: Crane (bird)?")
  expect desk.shows("2.jpg Not a sandhill crane [sandhill crane]")
}

test "a caption that names the first meaning stays with its shoot, whatever else it says" {
  var desk = desk_captioned("crane, excavator", ["A crane", tower_crane_in_marsh])
  expect not desk.screen.contains("set apart")
  desk.press("\r")
  machine = "Crane (machine); Excavator; Machinery; Construction; Industry"
  expect desk.exported() == [machine, machine]
}

test "a caption that names two meanings agrees with the weaker one too" {
  caption = "A sandhill crane flies past a tower crane and a digger"
  var desk = desk_captioned("crane, heron", ["Early mist", caption])
  expect not desk.screen.contains("set apart")
  desk.press("\r")
  expect desk.exported() == [bird_and_heron, bird_and_heron]
}

test "a caption is set apart under the closest meaning that it names, or of all if it names none" {
  caption = each(
    "Paper cranes hang from a gantry on the building site, among herons, nests and feathers",
    "Diggers on the building site",
  )

  var desk = desk_captioned("crane, heron", ["Early mist", caption])
  expect desk.screen.contains("1 Crane (bird) ◂ Enter")
  expect desk.screen.contains("! 1 picture set apart: Crane (machine)?")
}

test "the phrase that names a meaning is shown, even if it's as close to the others" {
  var desk = desk_over("Crane = hoist\n Crane (tall)\n  Jib", "A,1,A hoist,crane; jib")
  expect desk.screen.contains("set apart: Crane?") and desk.screen.contains("A hoist [hoist]")
}

test "a narrower subject names its meaning if its phrase has the tag, and else only scores" {
  captions: List<Text> = ["Mist", "Herons nest on a tower crane", "Herons nest on a jib"]
  var desk = desk_over(tower_cranes, rows_with(each("crane, heron", "cranes, heron"), captions))
  expect desk.screen.contains("! 1 picture set apart: Crane (machine)?")
  expect desk.screen.contains("Herons nest on a tower crane [tower crane]")

  desk.press("\r")
  wader = "Crane (bird); Heron; Birds"
  expect desk.exported() == [wader, "Heron; Birds", wader]
  desk.press("\r")
  expect desk.exported() == [wader, "Crane (machine); Heron; Machinery; Birds", wader]
}

test "a narrower subject names nothing if the tag is only a part of one of its words" {
  subjects = "{tower_cranes}\n    Craneway"
  var desk = desk_over(subjects, rows_with("crane, heron", ["Herons nest on a craneway"]))
  expect not desk.screen.contains("set apart")
}

test "of two meanings that are one below the other, a phrase names just the nearer" {
  subjects = "New York (desk.state)\n Albany\n New York (city) = New York City\n  New York subway"
  caption = each("New York City", "The New York subway")
  var desk = desk_over(subjects, rows_with("new york", [caption, "Mist"]))
  expect desk.press("/state\r").contains("1 caption disagreed and stayed out")
  expect desk.exported() == ["", "New York (desk.state)"]
}

const grey_herons = """
  A,1.jpg,A grey heron,crane
  A,2.jpg,Mist,crane
  B,1.jpg,A grey heron,crane
  B,2.jpg,A heron on a tower crane,crane
  """

test "a caption agrees with a subject that it mentions, unless it names a meaning instead" {
  var desk = desk_of(grey_herons)
  screen = desk.press("/Heron\r")
  expect screen.contains("“crane” is Heron on 2 pictures of A.") and not screen.contains("stayed")
  expect desk.press("p").contains("1 caption disagreed and stayed out.")
  expect desk.exported() == [heron, heron, heron, ""]
}

test "a change reaches a caption that mentions the new subject" {
  var desk = desk_of(grey_herons)
  expect desk.press("1s{left}{down.repeat(3)}cHeron\r").contains("2 pictures changed.")
  expect desk.exported() == [heron, heron, "", ""]
}

test "a caption agrees with a subject that it mentions below the meaning that it names" {
  var desk = desk_over(tower_cranes, rows_with("crane", ["Two tower cranes", "Mist"]))
  expect not desk.press("/Tower crane\r").contains("stayed out")
  expect desk.exported() == List.filled(2, Text("Tower crane; Crane (machine); Machinery"))
}

test "a phrase that's shared, or inside a longer one, doesn't make a caption agree" {
  subjects = tower_cranes
    .replace("Nest", "Nest = heron colony\n  Egret = wader")
    .replace("Heron", "Heron = wader")
  caption = each("A heron colony", "A wader")
  var desk = desk_over(subjects, rows_with("crane", [caption, "Mist"]))
  expect desk.press("/Heron\r").contains("1 caption disagreed and stayed out.")
  expect desk.exported() == ["", "Heron; Birds"]
}

// Phrases for drawn captions, and the crane that each names. In the test's vocabulary, "hoist" is
// both the machine and a winch.
table Phrase     | words: Str           | names: Str? {
  sandhill_crane | "a sandhill crane"   | "Crane (bird)"
  tower_crane    | "a Tower-Crane"      | "Crane (machine)"
  gantry         | "a gantry"           | "Crane (machine)"
  paper_cranes   | "paper cranes"       | "Crane (origami)"
  crane          | "a crane"            | none
  hoist          | "a hoist"            | none
  heron          | "a heron"            | none
  marsh_life     | "nests and plumage"  | none
  building_site  | "a building site"    | none
  site_equipment | "diggers, scaffolds" | none
  crafts         | "toys, folded paper" | none
}

// The first three are the cranes. The others can only be found by a search.
table Choice | subject_name: Str {
  bird       | "Crane (bird)"
  machine    | "Crane (machine)"
  origami    | "Crane (origami)"
  heron      | "Heron"
  winch      | "Winch"
}

type Drawn = List<Phrase> where it.size <= 5
type Captions = List<Drawn> where 1 <= it.size <= 5
type Choices = List<(u8, Choice)> where it.size <= 4

fn text_of(caption: Drawn) -> Text { caption.map(piece => piece.words).join(" and ") }

// The rule in the editor's words. Only the scores come from the program, and the model checks
// those.
fn should_agree(tree: Vocabulary, caption: Drawn, choice: SubjectId) -> Bool {
  named = caption.filter_map(piece => piece.names)
  if not named.is_empty() { return named.has(tree.name(choice)) }
  if tree.name(choice) == "Heron" and caption.has(:heron) { return true }

  rivals = tree.meanings("crane")
  found = Caption(tree, text_of(caption)).scoring
  score = if rivals.has(choice) { clues.weigh(tree, found, choice, rivals).score } else { 0 }
  rivals.all(rival => clues.weigh(tree, found, rival, rivals).score <= score)
}

fn crane_readings(app: App) -> List<tagging.Reading> {
  List.filled_by(
    app.work.places.size,
    at => tagging.reading(app.work.tree, app.work.edits(at), "crane"),
  )
}

test "whatever the captions say, a choice reaches those that agree, or overrules them all" (
  captions: Captions,
  neighbor: Choice,
  choices: Choices,
) {
  tree = outline.parse(subjects_text().replace("gantry", "gantry, hoist") + "Winch = hoist")
  rows = rows_with("crane, {neighbor.subject_name}", captions.map(caption => text_of(caption)))
  var app = App.new(Review.new(tree, shoots_of(rows), Decisions.new()))
  app.toggle_expanded()

  first = app.queue.asked.meanings[0].subject
  for group in app.queue.asked.groups {
    for member in group.members {
      caption = captions[member.picture]
      expect (group.standing is :together) == should_agree(tree, caption, first)
      if group.standing is :apart(meaning) { expect should_agree(tree, caption, meaning) }
    }
  }

  for (row, choice) in choices {
    app.select_row(row % app.queue.rows.size)
    chosen = subject(tree, choice.subject_name)
    members = app.queue.asked.groups[app.queue.rows[app.queue.row].group].members.map(
      member => member.picture
    )
    selected: List<Size> = if app.queue.rows[app.queue.row].member is some(at) {
      [members[at]]
    } else {
      members
    }

    agreeing = selected.filter(at => should_agree(tree, captions[at], chosen))
    var expected = crane_readings(app)
    for at in if agreeing.is_empty() { selected } else { agreeing } {
      expected[at] = :subject(chosen)
    }

    app.choose(chosen)
    expect crane_readings(app) == expected
  }
}
