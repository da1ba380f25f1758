// What a picture's tags stand for, given the editor's decisions about that picture alone.
import unicode
import ./batch { Picture }
import ./decisions { Edits }
import ./keywords { Selection }
import ./vocabulary { SubjectId, Vocabulary, depth, is_above, is_called }

pub type Reading = open | discarded | subject(SubjectId)

pub spec fn is_removed(tree: Vocabulary, edits: Edits, id: SubjectId) -> Bool {
  any name in edits.removed { tree.find(name) == id }
}

pub spec fn is_added(tree: Vocabulary, edits: Edits, id: SubjectId) -> Bool {
  any name in edits.added { tree.find(name) == id }
}

// Whether a settled tag or an addition stands for this very subject.
pub spec fn is_tagged(tree: Vocabulary, picture: Picture, edits: Edits, id: SubjectId) -> Bool {
  is_added(tree, edits, id)
    or any tag in picture.tags { reading(tree, edits, tag.key) == :subject(id) }
}

// A picture should have the subjects of its settled tags and additions, and those above them, apart
// from what was removed and what only that supported.
pub spec fn deserves(tree: Vocabulary, picture: Picture, edits: Edits, id: SubjectId) -> Bool {
  not is_removed(tree, edits, id) and any tagged: SubjectId {
    is_tagged(tree, picture, edits, tagged)
      and not is_removed(tree, edits, tagged)
      and (tagged == id or is_above(tree, id, tagged))
  }
}

spec fn has_narrower(tree: Vocabulary, picture: Picture, edits: Edits, id: SubjectId) -> Bool {
  any other: SubjectId {
    deserves(tree, picture, edits, other) and is_above(tree, id, other)
  }
}

// One with nothing narrower on the picture is more specific than one that has. Otherwise the
// deeper one is.
spec fn is_more_specific(
  tree: Vocabulary,
  picture: Picture,
  edits: Edits,
  id: SubjectId,
  other: SubjectId,
) -> Bool {
  if has_narrower(tree, picture, edits, id) == has_narrower(tree, picture, edits, other) {
    depth(tree, id) > depth(tree, other)
  } else {
    has_narrower(tree, picture, edits, other)
  }
}

// A choice whose subject has left the vocabulary leaves its tag open, even if there's only one
// meaning now. That may be the very one that the editor turned down.
pub fn reading(tree: Vocabulary, edits: Edits, key: Str) -> Reading {
  // A tag that the editor hasn't decided is settled just if the vocabulary has it for one subject,
  // and it stands for no other, even in the singular or the plural.
  claim if not edits.choices.has(key) {
    (result is :open)
      != (tree.meanings(key) is [only] and tree.possible_meanings(key).all(id => id == only))
  }

  claim if not edits.choices.has(key) and result is :subject(id) { tree.meanings(key) == [id] }
  claim (result is :discarded) == (edits.choices.get(key) is some(:discarded))
  claim if edits.choices.get(key) is some(:meaning(name)) {
    if tree.find(name) is some(id) { result == :subject(id) } else { result is :open }
  }

  match edits.choices.get(key) {
    some(:discarded) => :discarded
    some(:meaning(name)) => if tree.find(name) is some(id) { :subject(id) } else { :open }
    none => if tree.sure_meaning(key) is some(only) { :subject(only) } else { :open }
  }
}

// Returns the subjects of a picture's settled tags, in the photographer's order, and then those of
// its additions.
pub fn tagged_subjects(tree: Vocabulary, picture: Picture, edits: Edits) -> List<SubjectId> {
  claim every id: SubjectId { result.has(id) == is_tagged(tree, picture, edits, id) }

  settled_subjects(tree, picture, edits) + added_subjects(tree, edits)
}

pub fn settled_subjects(tree: Vocabulary, picture: Picture, edits: Edits) -> List<SubjectId> {
  claim every id in result {
    any tag in picture.tags { reading(tree, edits, tag.key) == :subject(id) }
  }

  claim every tag in picture.tags {
    if reading(tree, edits, tag.key) is :subject(id) { result.has(id) }
  }

  var subjects = List<SubjectId>()
  for tag in picture.tags {
    if reading(tree, edits, tag.key) is :subject(id) { subjects.push(id) }
  }

  subjects
}

pub fn added_subjects(tree: Vocabulary, edits: Edits) -> List<SubjectId> {
  claim every id: SubjectId { result.has(id) == is_added(tree, edits, id) }

  edits.added.filter_map(name => tree.find(name))
}

pub fn removed_subjects(tree: Vocabulary, edits: Edits) -> List<SubjectId> {
  claim every id: SubjectId { result.has(id) == is_removed(tree, edits, id) }

  edits.removed.filter_map(name => tree.find(name))
}

pub fn selection(tree: Vocabulary, picture: Picture, edits: Edits) -> Selection {
  claim every id: SubjectId {
    (result.kept + result.cut).has(id) == deserves(tree, picture, edits, id)
  }

  claim every later, id in result.kept + result.cut {
    every ahead in 0..later {
      not is_more_specific(tree, picture, edits, id, (result.kept + result.cut)[ahead])
    }
  }

  chosen =
    keywords.select(tree, tagged_subjects(tree, picture, edits), removed_subjects(tree, edits))

  // What's narrower on the picture is what's narrower in the list.
  spec listed = chosen.kept + chosen.cut
  prove every id: SubjectId { listed.has(id) == deserves(tree, picture, edits, id) }
  prove every id: SubjectId {
    has_narrower(tree, picture, edits, id) == any other in listed { is_above(tree, id, other) }
  }

  chosen
}

// Returns a picture's keywords as they're exported.
pub fn keyword_names(tree: Vocabulary, picture: Picture, edits: Edits) -> List<Text> {
  claim result.size <= tree.limit
  claim result.all_distinct(name => unicode.name_key(name))

  // A keyword that's due is missing only if the picture is full.
  claim result.size == tree.limit or every id: SubjectId {
    if deserves(tree, picture, edits, id) {
      Int(id) < tree.subjects.size and result.has(tree.subjects[id].name)
    }
  }

  // Each name that goes out is that of a subject that the picture should have.
  claim every name in result {
    any id: SubjectId {
      is_called(tree, id, name) and deserves(tree, picture, edits, id)
    }
  }

  // Whatever is narrower or more specific than a keyword is there too, and ahead of it.
  claim every at, name in result {
    every keyword: SubjectId {
      every id: SubjectId {
        if is_called(tree, keyword, name)
            and deserves(tree, picture, edits, id)
            and (is_above(tree, keyword, id)
              or is_more_specific(tree, picture, edits, id, keyword)) {
          any ahead in 0..at { is_called(tree, id, result[ahead]) }
        }
      }
    }
  }

  chosen = selection(tree, picture, edits)
  names = chosen.kept.map(id => tree.subjects[id].name)
  spec ordered = chosen.kept + chosen.cut
  prove every at, name in names {
    every keyword: SubjectId {
      if is_called(tree, keyword, name) { keyword == ordered[at] }
    }
  }

  prove every at in 0..names.size {
    every position, id in ordered {
      if is_more_specific(tree, picture, edits, id, ordered[at]) {
        position < at and is_called(tree, id, names[position])
      }
    }
  }

  names
}
