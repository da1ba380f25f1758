// What the editor has decided, picture by picture. Subjects are held by name, so a decision keeps
// its meaning when the vocabulary is rearranged.
part upgrade

import json { Json }
import unicode
import ./batch { Shoot, ShootId, Tag }
import ./phrase

pub type Choice = meaning(Text) | discarded

// `choices` goes by the tag's key. `removed` names the keywords that were struck from the picture,
// and `added` those that the editor gave it, in order. `captions` has the picture's caption from
// when each tag was given its subject, unless an earlier version saved that choice.
pub data Edits {
  choices: Map<Text, Choice> = Map(),
  removed: List<Text> = [],
  added: List<Text> = [],
  captions: Map<Text, Text> = Map(),
}

pub type Change =
  | choose(tag: Text, choice: Choice)
  | reopen(tag: Text)
  | remove(keyword: Text)
  | restore(keyword: Text)

pub data PictureId { shoot: ShootId, file: Text }

pub type Decisions {
  pub readonly by_picture: Map<PictureId, Edits> = Map(),
  // For upgrade.stet: the keys of choices that were saved before signs counted, and whose tags
  // haven't been seen since. Such a "c" may be for "C#", as a later one never is. A file from that
  // time has none here.
  unsigned_keys: Map<PictureId, List<Text>>? = none,
}

pub Decisions is Json { is_saved = true }

// What some pictures of one shoot had before a change.
pub type Undo { pub readonly shoot: ShootId, earlier: Map<Text, Edits> }

const no_edits = Edits {}

// What has been decided about one picture. One that has no record has had nothing decided.
pub spec fn Decisions.about(self, id: PictureId) -> Edits { @by_picture.get(id) else Edits {} }

pub spec fn Decisions.is_same_as(self, other: Decisions) -> Bool {
  every id: PictureId { identical(@about(id), other.about(id)) }
}

// A change settles or reopens its one tag, or removes or restores its one keyword, and that's all.
// A subject is recorded with the caption that the picture has now.
pub spec fn Change.turns(self, caption: Text, before: Edits, after: Edits) -> Bool {
  opaque
  (every key: Text { after.choices.get(key) == @choice_after(before, key) })
    and (every key: Text {
      after.captions.get(key) == @caption_after(caption, before, key)
    })
    and (every name: Text { after.removed.has(name) == @is_removed_after(before, name) })
    and after.added == before.added
}

pub spec fn Change.choice_after(self, before: Edits, key: Text) -> Choice? {
  match self {
    :choose(tag, choice) if key == tag => choice
    :reopen(tag) if key == tag => none
    else => before.choices.get(key)
  }
}

pub spec fn Change.caption_after(self, caption: Text, before: Edits, key: Text) -> Text? {
  match self {
    :choose(tag, :meaning(_)) if key == tag => caption
    :choose(tag, _) | :reopen(tag) if key == tag => none
    else => before.captions.get(key)
  }
}

pub spec fn Change.is_removed_after(self, before: Edits, name: Text) -> Bool {
  match self {
    :remove(keyword) if name == keyword => true
    :restore(keyword) if unicode.name_key(name) == unicode.name_key(keyword) => false
    else => before.removed.has(name)
  }
}

// What a picture would have if some files of one shoot were given these records.
pub spec fn Decisions.revised(
  self,
  shoot: ShootId,
  records: Map<Text, Edits>,
  id: PictureId,
) -> Edits {
  if id.shoot == shoot and records.get(id.file) is some(edits) { edits } else { @about(id) }
}

// What a picture would have if this were undone now.
pub spec fn Undo.restores(self, now: Decisions, id: PictureId) -> Edits {
  if id.shoot == @shoot and @earlier.get(id.file) is some(edits) { edits } else { now.about(id) }
}

// Undoing this now would give every picture just what it had before.
pub spec fn Undo.leads_back(self, now: Decisions, before: Decisions) -> Bool {
  every id: PictureId { identical(@restores(now, id), before.about(id)) }
}

pub fn Decisions.new() -> Decisions {
  claim result.by_picture.is_empty()

  Decisions { unsigned_keys: Map() }
}

pub fn Decisions.edits(self, shoot: ShootId, file: Str) -> read Edits {
  // A picture reads its own record, and never that of the same file name in another shoot.
  claim identical(result, @about(PictureId { shoot, file }))

  @by_picture.get(PictureId { shoot, file }) else no_edits
}

// Makes a change to these files of one shoot. Each comes with its caption.
pub fn Decisions.apply(edit self, shoot: ShootId, files: Map<Text, Text>, change: Change) -> Undo {
  // No picture of another shoot is touched, and nor is any other picture of this one.
  claim every id: PictureId {
    (id.shoot == shoot and files.has(id.file))
      or identical(@by_picture.get(id), (old @by_picture).get(id))
  }

  // Each of these pictures gets the choice.
  claim if change is :choose(tag, choice) {
    every file, _ in files {
      @by_picture.get(PictureId { shoot, file }) is some(edits) and edits.choices.get(tag) == choice
    }
  }

  claim every file, caption in files {
    id = PictureId { shoot, file }
    change.turns(caption, (old self).about(id), @about(id))
  }

  claim result.shoot == shoot and result.leads_back(self, old self)

  earlier = Map.of(files.keys(), file => (file, copy @edits(shoot, file)))
  for file, caption in files {
    invariant every id: PictureId {
      if id.shoot == shoot and files.get(id.file) is some(its_caption) and not _rest.has(id.file) {
        @by_picture.get(id) is some(edits)
          and change.turns(its_caption, (old self).about(id), edits)
      } else {
        identical(@by_picture.get(id), (old @by_picture).get(id))
      }
    }

    @by_picture.get_or_insert(PictureId { shoot, file }, Edits {}).apply(change, caption)
  }

  Undo { shoot, earlier }
}

pub fn Decisions.undo(edit self, step: Undo) {
  claim every id: PictureId {
    id.shoot == step.shoot or identical(@by_picture.get(id), (old @by_picture).get(id))
  }

  claim every id: PictureId { identical(@about(id), step.restores(old self, id)) }

  @put_all(step.shoot, step.earlier)
}

// Gives some files of one shoot these records, in place of those that they have.
pub fn Decisions.revise(edit self, shoot: ShootId, records: Map<Text, Edits>) -> Undo {
  claim every id: PictureId {
    identical(@about(id), (old self).revised(shoot, records, id))
  }

  claim result.shoot == shoot and result.leads_back(self, old self)

  earlier = Map.of(records.keys(), file => (file, copy @edits(shoot, file)))
  @put_all(shoot, records)
  Undo { shoot, earlier }
}

fn Decisions.put_all(edit self, shoot: ShootId, records: Map<Text, Edits>) {
  claim every id: PictureId {
    if id.shoot == shoot and records.has(id.file) {
      identical(@by_picture.get(id), records.get(id.file))
    } else {
      identical(@by_picture.get(id), (old @by_picture).get(id))
    }
  }

  for file, edits in records {
    invariant every id: PictureId {
      if id.shoot == shoot and records.has(id.file) and not _rest.has(id.file) {
        identical(@by_picture.get(id), records.get(id.file))
      } else {
        identical(@by_picture.get(id), (old @by_picture).get(id))
      }
    }

    @by_picture[PictureId { shoot, file }] = edits
  }
}

pub fn Edits.apply(edit self, change: Change, caption: Str) {
  claim change.turns(caption, old self, self)

  match change {
    :choose(tag, choice) => {
      @choices[tag] = choice
      if choice is :meaning(_) { @captions[tag] = caption } else { _ = @captions.swap_remove(tag) }
    }
    :reopen(tag) => {
      _ = @choices.swap_remove(tag)
      _ = @captions.swap_remove(tag)
    }
    :remove(keyword) => @removed.push_unique(keyword)
    :restore(keyword) =>
      @removed.retain(name => unicode.name_key(name) != unicode.name_key(keyword))
  }
}

// Returns this record without the choices for these tags.
pub fn Edits.reopened(self, keys: [Text]) -> Edits {
  var rest = copy self
  rest.choices.retain((key, _) => not keys.has(key))
  rest.captions.retain((key, _) => not keys.has(key))
  rest
}

// What's saved is read back as the same decisions, about the same pictures.
pub proof fn reads_back(decided: Decisions) {
  claim json.decode_saved<Decisions>(json.encode(decided)) == decided
}
