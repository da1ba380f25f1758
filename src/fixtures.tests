// What several modules' tests share.
import csv
import random { Rng }
import ./batch { Shoot }
import ./decisions { Change, Decisions, Undo }
import ./outline
import ./phrase
import ./review { Review }
import ./tagging
import ./vocabulary { SubjectId, Vocabulary }

const subjects_file: [u8] = embed "../example/subjects.txt"
const pictures_file: [u8] = embed "../example/pictures.csv"

// What a picture exports if it has just these subjects of the example.
pub const heron = "Heron; Birds; Animals; Nature"
pub const trout = "Trout; Fish; Animals; Nature"
pub const bird_alone = "Crane (bird); Birds; Animals; Nature"
pub const machine_alone = "Crane (machine); Machinery; Construction; Industry"
pub const bird_and_heron = "Crane (bird); Heron; Birds; Animals; Nature"

// An outline in which a meaning has narrower subjects.
pub const tower_cranes = """
  Birds
    Crane (bird)
    Heron
    Nest
  Machinery
    Crane (machine)
      Tower crane
      Jib
  """

pub fn pictures_text() -> Text { pictures_file.utf8_lossy() }

pub fn subjects_text() -> Text { subjects_file.utf8_lossy() }

// The example's vocabulary, with another limit.
pub fn example_tree(limit: Int = 8) -> Vocabulary {
  outline.parse(subjects_text().replace("limit: 8", "limit: {limit}"))
}

pub fn subject(tree: Vocabulary, name: Str) -> SubjectId {
  tree.find(name) else panic("there's no subject called {name}")
}

pub fn names(tree: Vocabulary, ids: [SubjectId]) -> Text { ids.map(id => tree.name(id)).join("; ") }

pub fn meaning_names(tree: Vocabulary, tag: Str) -> List<Str> {
  tree.meanings(phrase.key(tag)).map(id => tree.name(id))
}

// Each row has a shoot, a file, a caption and tags.
pub fn shoots_of(rows: Str) -> List<Shoot> { batch.parse("shoot,file,caption,tags\n{rows}") }

// One shoot, with a picture for each caption, all tagged alike. Their files are 1.jpg, 2.jpg, etc.
pub fn rows_with(tags: Str, captions: [Text]) -> Text {
  List.filled_by(captions.size, at => "A,{at + 1}.jpg,\"{captions[at]}\",\"{tags}\"").join("\n")
}

// Makes a change to the pictures at these positions.
pub fn decide(edit decided: Decisions, shoot: Shoot, at: [Size], change: Change) -> ignorable Undo {
  decided.revise(shoot.id, decided.records_after(shoot, at, change))
}

pub fn review_of(rows: Str) -> Review {
  Review.new(example_tree(), shoots_of(rows), Decisions.new())
}

// Returns every picture's keywords, shoot by shoot.
pub fn keywords_of(work: Review) -> List<List<Text>> {
  work.shoots.flat_map(shoot => shoot.pictures.map(picture => {
    tagging.keyword_names(work.tree, picture, work.decided.edits(shoot.id, picture.file))
  }))
}

// Returns an export's rows, without its heading.
pub fn rows_in(export: Str) -> List<List<Text>> { csv.rows(export, ',')[1..] }

pub fn keywords_in(export: Str) -> List<Text> { rows_in(export).map(row => row[4]) }

// Every character that Unicode counts as a space within a line.
const spaces = " \t\u{a0}\u{1680}\u{2000}\u{2001}\u{2002}\u{2003}\u{2004}\u{2005}\u{2006}\u{2007}"
  + "\u{2008}\u{2009}\u{200a}\u{202f}\u{205f}\u{3000}"

// One or two spaces of any kinds.
pub fn draw_gap(edit rng: Rng) -> Text {
  rng.sample(spaces.char_list(), rng.between(1, 2)).map(space => "{space}").join("")
}

// A soft hyphen, a zero-width space, joiners, marks of direction, selectors and a byte-order mark.
const invisibles = "\u{ad}\u{200b}\u{200c}\u{200d}\u{200e}\u{200f}\u{202a}\u{202c}\u{2060}\u{2066}"
  + "\u{fe0e}\u{fe0f}\u{feff}"

// Returns text that looks the same, but may have characters that don't show anywhere in it.
pub fn with_invisibles(text: Str, edit rng: Rng) -> Text {
  var marked = ""
  for char in text.chars {
    if rng.chance(0.1) and rng.choice(invisibles.char_list()) is some(mark) {
      marked.push_char(mark)
    }

    marked.push_char(char)
  }

  marked
}
