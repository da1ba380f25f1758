// The saved choices that a new caption speaks against. A later batch may use a shoot's name and a
// file's again, for quite another picture.
import ./batch { Picture, Shoot }
import ./caption { Caption }
import ./decisions { Decisions, Edits, PictureId, Records }
import ./phrase
import ./vocabulary { Vocabulary }

// A tag of this picture was given a subject under another caption, and this one disagrees with it.
spec fn is_outdated(tree: Vocabulary, picture: Picture, edits: Edits, key: Text) -> Bool {
  opaque
  picture.tags.any(tag => tag.key == key)
    and edits.captions.get(key) is some(made_under)
    and not phrase.differ_only_in_spacing(made_under, picture.caption)
    and edits.choices.get(key) is some(:meaning(name))
    and tree.find(name) is some(subject)
    and not Caption(tree, picture.caption).agrees(tree, key, subject)
}

// A picture has lost its outdated choices, and has every other decision that it had.
spec fn is_renewed(tree: Vocabulary, picture: Picture, before: Edits, after: Edits) -> Bool {
  after.removed == before.removed and after.added == before.added and every key: Text {
    if is_outdated(tree, picture, before, key) {
      not after.choices.has(key)
    } else {
      after.choice(key) == before.choice(key)
    }
  }
}

// `after` has forgotten the outdated choices of these shoots' pictures, and nothing else.
pub spec fn renews(tree: Vocabulary, shoots: [Shoot], before: Decisions, after: Decisions) -> Bool {
  (every shoot in shoots {
    every picture in shoot.pictures {
      id = PictureId { shoot: shoot.id, file: picture.file }
      is_renewed(tree, picture, before.about(id), after.about(id))
    }
  })
    and every id: PictureId {
      identical(after.about(id), before.about(id)) or any shoot in shoots {
        shoot.id == id.shoot and any picture in shoot.pictures { picture.file == id.file }
      }
    }
}

// Forgets the outdated choices. Returns how many pictures had any.
pub fn reopen(tree: Vocabulary, shoots: [Shoot], edit decided: Decisions) -> Int {
  proved require batch.has_unique_ids(shoots)
  claim renews(tree, shoots, old decided, decided)
  claim result > 0 or decided.is_same_as(old decided)

  var count = 0
  for at, shoot in shoots {
    invariant renews(tree, shoots[..at], old decided, decided)

    records = renewed_records(tree, shoot, decided)
    count += records.size
    _ = decided.revise(shoot.id, records)
  }

  count
}

// Returns the new record of each picture that has an outdated choice, by its file.
fn renewed_records(tree: Vocabulary, shoot: Shoot, decided: Decisions) -> Records {
  proved require shoot.pictures.all_distinct(picture => picture.file)
  claim every picture in shoot.pictures {
    before = decided.about(PictureId { shoot: shoot.id, file: picture.file })
    is_renewed(tree, picture, before, result.get(picture.file) else before)
  }

  claim every file, _ in result {
    any picture in shoot.pictures { picture.file == file }
  }

  var records = Records()
  for at, picture in shoot.pictures {
    invariant every file, _ in records {
      any done in shoot.pictures[..at] { done.file == file }
    }

    invariant every done in shoot.pictures[..at] {
      before = decided.about(PictureId { shoot: shoot.id, file: done.file })
      is_renewed(tree, done, before, records.get(done.file) else before)
    }

    edits = decided.edits(shoot.id, picture.file)
    keys = outdated_keys(tree, picture, edits)
    if not keys.is_empty() { records[picture.file] = edits.reopened(keys) }
  }

  records
}

fn outdated_keys(tree: Vocabulary, picture: Picture, edits: Edits) -> List<Text> {
  claim every key: Text { result.has(key) == is_outdated(tree, picture, edits, key) }

  keys = edits.captions.keys()
    .filter(key => not phrase.differ_only_in_spacing(edits.captions[key], picture.caption))

  // Reading a caption is slow, so that's done once, and only if it has changed.
  if keys.is_empty() { return [] }
  said = Caption(tree, picture.caption)
  var outdated = List<Text>()
  for done, key in keys {
    invariant every each: Text {
      outdated.has(each) == (keys[..done].has(each) and is_outdated(tree, picture, edits, each))
    }

    if not picture.tags.any(tag => tag.key == key) { continue }
    some(:meaning(name)) = edits.choices.get(key) else continue
    subject = tree.find(name) else continue
    if not said.verdict(tree, key).agrees(subject) { outdated.push(key) }
  }

  outdated
}

// The harms that starting a review must never do: leave a tag with a subject that its new caption
// disagrees with, or forget a discard, or a choice whose caption is unchanged or wasn't saved.
pub proof fn keeps_just_what_stands(
  tree: Vocabulary,
  picture: Picture,
  before: Edits,
  after: Edits,
) {
  require is_renewed(tree, picture, before, after)

  claim every tag in picture.tags {
    if after.choices.get(tag.key) is some(:meaning(name))
        and tree.find(name) is some(subject)
        and before.captions.get(tag.key) is some(made_under) {
      phrase.differ_only_in_spacing(made_under, picture.caption)
        or Caption(tree, picture.caption).agrees(tree, tag.key, subject)
    }
  }

  claim every key, choice in before.choices {
    if choice is :discarded or (before.captions.get(key) else picture.caption) == picture.caption {
      after.choices.get(key) == choice
    }
  }
}
