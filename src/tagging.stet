// What a picture's tags stand for, given the editor's decisions about that picture alone.
import unicode
import ./batch { Picture }
import ./decisions { Edits }
import ./keywords { Selection }
import ./vocabulary { SubjectId, Vocabulary }

pub type Reading = open | discarded | subject(SubjectId)

// A choice whose subject has left the vocabulary leaves its tag open, even if there's only one
// meaning now. That may be the very one that the editor turned down.
pub fn reading(tree: Vocabulary, edits: Edits, key: Str) -> Reading {
  // A tag that the editor hasn't decided is settled just if it has exactly one meaning.
  claim if not edits.choices.has(key) { (result is :open) == (tree.meanings(key).size != 1) }
  claim if not edits.choices.has(key) and result is :subject(id) { tree.meanings(key) == [id] }
  claim (result is :discarded) == (edits.choices.get(key) is some(:discarded))
  claim if edits.choices.get(key) is some(:meaning(name)) {
    if tree.find(name) is some(id) { result == :subject(id) } else { result is :open }
  }

  match edits.choices.get(key) {
    some(:discarded) => :discarded
    some(:meaning(name)) => if tree.find(name) is some(id) { :subject(id) } else { :open }
    none => if tree.meanings(key) is [only] { :subject(only) } else { :open }
  }
}

// Returns the subjects of a picture's settled tags, in the photographer's order.
pub fn tagged_subjects(tree: Vocabulary, picture: Picture, edits: Edits) -> List<SubjectId> {
  claim every id in result {
    any tag in picture.tags { reading(tree, edits, tag.key) == :subject(id) }
  }

  claim every tag in picture.tags {
    if reading(tree, edits, tag.key) is :subject(id) { result.has(id) }
  }

  var subjects = List<SubjectId>()
  for tag in picture.tags {
    if reading(tree, edits, tag.key) is :subject(id) { subjects.push(id) }
  }

  subjects
}

pub fn removed_subjects(tree: Vocabulary, edits: Edits) -> List<SubjectId> {
  edits.removed.filter_map(name => tree.find(name))
}

pub fn selection(tree: Vocabulary, picture: Picture, edits: Edits) -> Selection {
  keywords.select(tree, tagged_subjects(tree, picture, edits), removed_subjects(tree, edits))
}

// Returns a picture's keywords as they're exported.
pub fn keyword_names(tree: Vocabulary, picture: Picture, edits: Edits) -> List<Text> {
  claim result.size <= tree.limit
  claim result.all_distinct(name => unicode.name_key(name))

  // A keyword that's due is missing only if the picture is full.
  claim result.size == tree.limit or every id: SubjectId {
    if keywords.is_due(
      tree,
      tagged_subjects(tree, picture, edits),
      removed_subjects(tree, edits),
      id,
    ) {
      Int(id) < tree.subjects.size and result.has(tree.subjects[id].name)
    }
  }

  selection(tree, picture, edits).kept.map(id => tree.subjects[id].name)
}
