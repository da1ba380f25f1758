// What the editor has decided, picture by picture. Subjects are held by name, so a decision keeps
// its meaning when the vocabulary is rearranged.
part upgrade

import json { Json }
import unicode
import ./batch { Picture, Shoot, ShootId, Tag }
import ./phrase

pub type Choice = meaning(Text) | discarded

// `choices` goes by the tag's key. `removed` names the keywords that were struck from the picture,
// and `added` those that the editor gave it, in order. `captions` has the picture's caption from
// when each tag was given its subject, unless an earlier version saved that choice. It's a map of
// its own because the saved file has it so, and only this module can write either map.
pub type Edits {
  pub readonly choices: Map<Text, Choice> = Map(),
  pub readonly removed: List<Text> = [],
  pub added: List<Text> = [],
  pub readonly captions: Map<Text, Text> = Map(),
}

pub Edits is Json

pub type Change =
  | choose(tag: Text, choice: Choice)
  | reopen(tag: Text)
  | remove(keyword: Text)
  | restore(keyword: Text)

pub data PictureId { shoot: ShootId, file: Text }

pub type Decisions {
  pub readonly by_picture: Map<PictureId, Edits> = Map(),
  // For upgrade.stet: the keys of choices that were saved before signs counted, and whose tags
  // haven't been seen since. Such a "c" may be for "C#", as a later one never is. A file from that
  // time has none here.
  unsigned_keys: Map<PictureId, List<Text>>? = none,
}

pub Decisions is Json { is_saved = true }

// The records of some pictures of one shoot, by their files.
pub type Records = Map<Text, Edits>

// What some pictures of one shoot had before a change.
pub type Undo { pub readonly shoot: ShootId, previous: Records }

const no_edits = Edits {}

// What has been decided about one picture. One that has no record has had nothing decided.
pub spec fn Decisions.about(self, id: PictureId) -> Edits { @by_picture.get(id) else Edits {} }

pub spec fn Decisions.is_same_as(self, other: Decisions) -> Bool {
  every id: PictureId { identical(@about(id), other.about(id)) }
}

// A tag's choice, and the caption that it was made under.
pub spec fn Edits.choice(self, key: Text) -> (Choice?, Text?) {
  (@choices.get(key), @captions.get(key))
}

pub spec fn Edits.has_choices_of(self, other: Edits) -> Bool {
  identical(@choices, other.choices) and identical(@captions, other.captions)
}

// A change settles or reopens its one tag, or removes or restores its one keyword, and that's all.
// A subject is recorded with the caption that the picture has now.
pub spec fn Change.turns(self, caption: Text, before: Edits, after: Edits) -> Bool {
  opaque
  (every key: Text { after.choice(key) == @choice_after(caption, before, key) })
    and (every name: Text { after.removed.has(name) == @is_removed_after(before, name) })
    and after.added == before.added
}

spec fn Change.choice_after(self, caption: Text, before: Edits, key: Text) -> (Choice?, Text?) {
  match self {
    :choose(tag, :meaning(name)) if key == tag => (Choice.meaning(name), caption)
    :choose(tag, :discarded) if key == tag => (Choice.discarded, none)
    :reopen(tag) if key == tag => (none, none)
    else => before.choice(key)
  }
}

spec fn Change.is_removed_after(self, before: Edits, name: Text) -> Bool {
  match self {
    :remove(keyword) if name == keyword => true
    :restore(keyword) if unicode.name_key(name) == unicode.name_key(keyword) => false
    else => before.removed.has(name)
  }
}

// What a picture would have if some files of one shoot were given these records.
pub spec fn Decisions.revised(self, shoot: ShootId, records: Records, id: PictureId) -> Edits {
  if id.shoot == shoot and records.get(id.file) is some(edits) { edits } else { @about(id) }
}

// What a picture would have if this were undone now.
pub spec fn Undo.restores(self, now: Decisions, id: PictureId) -> Edits {
  now.revised(@shoot, @previous, id)
}

// Undoing this now would give every picture just what it had before.
pub spec fn Undo.leads_back(self, now: Decisions, before: Decisions) -> Bool {
  every id: PictureId { identical(@restores(now, id), before.about(id)) }
}

pub fn Decisions.new() -> Decisions {
  claim result.by_picture.is_empty()

  Decisions { unsigned_keys: Map() }
}

pub fn Decisions.edits(self, shoot: ShootId, file: Str) -> read Edits {
  // A picture reads its own record, and never that of the same file name in another shoot.
  claim identical(result, @about(PictureId { shoot, file }))

  @by_picture.get(PictureId { shoot, file }) else no_edits
}

// Returns the records that the pictures at these positions would have after a change.
pub fn Decisions.records_after(self, shoot: Shoot, positions: [Size], change: Change) -> Records {
  proved require shoot.pictures.all_distinct(picture => picture.file)
  claim every at, picture in shoot.pictures {
    if positions.has(at) {
      before = @about(PictureId { shoot: shoot.id, file: picture.file })
      result.get(picture.file) is some(after) and change.turns(picture.caption, before, after)
    } else {
      not result.has(picture.file)
    }
  }

  claim every file, _ in result {
    any at in positions { shoot.pictures.get(at)?.file == file }
  }

  var records = Records()
  for at in positions {
    picture = shoot.pictures[at]
    records[picture.file] = @edits(shoot.id, picture.file).changed(change, picture)
  }

  records
}

// Gives some files of one shoot these records, in place of those that they have. Every decision is
// made this way.
pub fn Decisions.revise(edit self, shoot: ShootId, take records: Records) -> Undo {
  claim every id: PictureId {
    identical(@about(id), (old self).revised(shoot, old records, id))
  }

  // No other picture even gets an empty record, in this shoot or another.
  claim every id: PictureId {
    (id.shoot == shoot and (old records).has(id.file))
      or identical(@by_picture.get(id), (old @by_picture).get(id))
  }

  claim result.shoot == shoot and result.leads_back(self, old self)

  // Each new record changes places with the picture's old one, so none is copied.
  spec given = records
  var previous = records
  for at in 0..previous.size {
    invariant previous.keys() == given.keys()
    invariant every id: PictureId {
      if id.shoot == shoot and given.position(id.file) is some(its) and its < at {
        identical(@by_picture.get(id), given.get(id.file))
          and identical(previous[id.file], (old self).about(id))
      } else {
        identical(@by_picture.get(id), (old @by_picture).get(id))
          and (id.shoot != shoot or identical(previous.get(id.file), given.get(id.file)))
      }
    }

    id = PictureId { shoot, file: previous.key_at(at) }
    swap(edit previous.value_at(at), edit @by_picture.get_or_insert(id, Edits {}))
  }

  Undo { shoot, previous }
}

pub fn Decisions.undo(edit self, take step: Undo) {
  // The next claim doesn't cover this one, since it can't tell an empty record from none.
  claim every id: PictureId {
    id.shoot == (old step).shoot or identical(@by_picture.get(id), (old @by_picture).get(id))
  }

  claim every id: PictureId { identical(@about(id), (old step).restores(old self, id)) }

  _ = @revise(step.shoot, step.previous)
}

// Returns this picture's record after a change.
pub fn Edits.changed(take self, change: Change, picture: Picture) -> Edits {
  claim change.turns(picture.caption, old self, result)
  claim if change is :choose(_, _) { result.removed == (old self).removed }

  var edits = self
  match change {
    :choose(tag, choice) => edits.set_choice(tag, choice, picture.caption)
    :reopen(tag) => edits.set_choice(tag, none, picture.caption)
    :remove(keyword) => edits.removed.push_unique(keyword)
    :restore(keyword) =>
      edits.removed.retain(name => unicode.name_key(name) != unicode.name_key(keyword))
  }

  edits
}

// A tag has a caption just while it has a subject.
fn Edits.set_choice(edit self, tag: Text, choice: Choice?, caption: Str) {
  if choice is some(made) { @choices[tag] = made } else { @choices.swap_remove(tag) }
  if choice is some(:meaning(_)) { @captions[tag] = caption } else { @captions.swap_remove(tag) }
}

// Returns this record without the choices for these tags. Unlike `:reopen`, it keeps the rest in
// their order, which shows when subjects that have left the vocabulary are listed.
pub fn Edits.reopened(self, keys: [Text]) -> Edits {
  var rest = copy self
  rest.choices.retain((key, _) => not keys.has(key))
  rest.captions.retain((key, _) => not keys.has(key))
  rest
}

// What's saved is read back as the same decisions, about the same pictures.
pub proof fn reads_back(decided: Decisions) {
  claim json.decode_saved<Decisions>(json.encode(decided)) == decided
}
