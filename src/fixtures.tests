// What several modules' tests share.
import ./batch { Shoot }
import ./decisions { Decisions }
import ./outline
import ./review { Review }
import ./tagging
import ./vocabulary { SubjectId, Vocabulary }

const subjects_file: [u8] = embed "../example/subjects.txt"
const pictures_file: [u8] = embed "../example/pictures.csv"

pub fn pictures_text() -> Text { pictures_file.utf8_lossy() }

pub fn subjects_text() -> Text { subjects_file.utf8_lossy() }

// The example's vocabulary, with another limit.
pub fn example_tree(limit: Int = 8) -> Vocabulary {
  outline.parse(subjects_text().replace("limit: 8", "limit: {limit}"))
}

pub fn subject(tree: Vocabulary, name: Str) -> SubjectId {
  tree.find(name) else panic("there's no subject called {name}")
}

pub fn names(tree: Vocabulary, ids: [SubjectId]) -> Text { ids.map(id => tree.name(id)).join("; ") }

// Each row has a shoot, a file, a caption and tags.
pub fn shoots_of(rows: Str) -> List<Shoot> { batch.parse("shoot,file,caption,tags\n{rows}") }

// One shoot, with a picture for each caption, all tagged alike. Their files are 1, 2 and so on.
pub fn rows_with(tags: Str, captions: [Text]) -> Text {
  List.filled_by(captions.size, at => "A,{at + 1},\"{captions[at]}\",\"{tags}\"").join("\n")
}

pub fn review_of(rows: Str) -> Review {
  Review.new(example_tree(), shoots_of(rows), Decisions.new())
}

// Returns every picture's keywords, shoot by shoot.
pub fn keywords_of(work: Review) -> List<List<Text>> {
  work.shoots.flat_map(shoot => shoot.pictures.map(picture => {
    tagging.keyword_names(work.tree, picture, work.decided.edits(shoot.id, picture.file))
  }))
}
