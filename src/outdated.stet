// The saved choices that a new caption speaks against. A later batch may use a shoot's name and a
// file's again, for quite another picture.
import ./batch { Picture, Shoot }
import ./clues
import ./decisions { Decisions, Edits, PictureId }
import ./phrase
import ./question
import ./vocabulary { Vocabulary }

// A tag of this picture was given a subject under another caption, and this one disagrees with it.
spec fn is_outdated(tree: Vocabulary, picture: Picture, edits: Edits, key: Text) -> Bool {
  picture.tags.any(tag => tag.key == key)
    and edits.captions.get(key) is some(earlier)
    and not phrase.differ_only_in_spacing(earlier, picture.caption)
    and edits.choices.get(key) is some(:meaning(name))
    and tree.find(name) is some(subject)
    and not question.caption_agrees(tree, picture.caption, key, subject)
}

// A picture has lost its outdated choices, and has every other decision that it had.
spec fn is_renewed(tree: Vocabulary, picture: Picture, before: Edits, after: Edits) -> Bool {
  after.removed == before.removed and after.added == before.added and every key: Text {
    if is_outdated(tree, picture, before, key) {
      not after.choices.has(key)
    } else {
      after.choices.get(key) == before.choices.get(key)
        and after.captions.get(key) == before.captions.get(key)
    }
  }
}

// `after` has forgotten the outdated choices of these shoots' pictures, and nothing else.
pub spec fn renews(tree: Vocabulary, shoots: [Shoot], before: Decisions, after: Decisions) -> Bool {
  (every shoot in shoots {
    every picture in shoot.pictures {
      id = PictureId { shoot: shoot.id, file: picture.file }
      is_renewed(tree, picture, before.about(id), after.about(id))
    }
  })
    and every id: PictureId {
      identical(after.about(id), before.about(id)) or any shoot in shoots {
        shoot.id == id.shoot and any picture in shoot.pictures { picture.file == id.file }
      }
    }
}

// Forgets the outdated choices. Returns how many pictures had any.
pub fn reopen(tree: Vocabulary, shoots: [Shoot], edit decided: Decisions) -> Int {
  proved require batch.has_unique_ids(shoots)
  claim renews(tree, shoots, old decided, decided)
  claim result > 0 or decided.is_same_as(old decided)

  var count = 0
  for shoot in shoots {
    records = renewed_records(tree, shoot, decided)
    _ = decided.revise(shoot.id, records)
    count += records.size
  }

  count
}

// Returns the new record of each picture that has an outdated choice, by its file.
fn renewed_records(tree: Vocabulary, shoot: Shoot, decided: Decisions) -> Map<Text, Edits> {
  var records = Map<Text, Edits>()
  for at, picture in shoot.pictures {
    edits = decided.edits(shoot.id, picture.file)
    keys = outdated_keys(tree, shoot, at, edits)
    if not keys.is_empty() { records[picture.file] = edits.reopened(keys) }
  }

  records
}

fn outdated_keys(tree: Vocabulary, shoot: Shoot, at: Size, edits: Edits) -> List<Text> {
  claim every key: Text {
    result.has(key) == is_outdated(tree, shoot.pictures[at], edits, key)
  }

  picture = shoot.pictures[at]
  keys = edits.captions.keys()
    .filter(key => not phrase.differ_only_in_spacing(edits.captions[key], picture.caption))

  // Reading a caption is slow, so that's done once, and only if it has changed.
  if keys.is_empty() { return [] }
  found = clues.from_caption(tree, picture.caption)
  keys.filter(key => {
    picture.tags.any(tag => tag.key == key)
      and edits.choices.get(key) is some(:meaning(name))
      and tree.find(name) is some(subject)
      and question.weigh_caption(tree, shoot, at, found, key, tree.possible_meanings(key))
        .disagrees(subject)
  })
}
