// What the editor has decided, picture by picture. Subjects are held by name, so a decision keeps
// its meaning when the vocabulary is rearranged.
import json { Json }
import unicode
import ./batch { ShootId }

pub type Choice = meaning(Text) | discarded

// `choices` goes by the tag's key. `removed` names the keywords that were struck from the picture.
pub data Edits { choices: Map<Text, Choice> = Map(), removed: List<Text> = [] }

pub type Change =
  | choose(tag: Text, choice: Choice)
  | reopen(tag: Text)
  | remove(keyword: Text)
  | restore(keyword: Text)

pub data PictureId { shoot: ShootId, file: Text }

pub type Decisions { pub readonly by_picture: Map<PictureId, Edits> = Map() }

pub Decisions is Json { is_saved = true }

// What some pictures of one shoot had before a change.
pub type Undo { pub readonly shoot: ShootId, earlier: Map<Text, Edits> }

const no_edits = Edits {}

pub fn Decisions.new() -> Decisions { Decisions {} }

pub fn Decisions.edits(self, shoot: ShootId, file: Str) -> read Edits {
  @by_picture.get(PictureId { shoot, file }) else no_edits
}

// Makes a change to these files of one shoot.
pub fn Decisions.apply(edit self, shoot: ShootId, files: [Text], change: Change) -> Undo {
  // No picture of another shoot is touched, and nor is any other picture of this one.
  claim every id: PictureId {
    (id.shoot == shoot and files.has(id.file))
      or identical(@by_picture.get(id), (old @by_picture).get(id))
  }

  // Each of these pictures gets the choice.
  claim if change is :choose(tag, choice) {
    every file in files {
      @by_picture.get(PictureId { shoot, file }) is some(edits) and edits.choices.get(tag) == choice
    }
  }

  claim result.shoot == shoot

  var earlier = Map<Text, Edits>()
  for file in files { earlier[file] = @edits(shoot, file) }
  for file in files {
    @by_picture.get_or_insert(PictureId { shoot, file }, Edits {}).apply(change)
  }

  Undo { shoot, earlier }
}

pub fn Decisions.undo(edit self, step: Undo) {
  claim every id: PictureId {
    id.shoot == step.shoot or identical(@by_picture.get(id), (old @by_picture).get(id))
  }

  for file, edits in step.earlier { @by_picture[PictureId { shoot: step.shoot, file }] = edits }
}

fn Edits.apply(edit self, change: Change) {
  match change {
    :choose(tag, choice) => @choices[tag] = choice
    :reopen(tag) => _ = @choices.swap_remove(tag)
    :remove(keyword) => @removed.push_unique(keyword)
    :restore(keyword) =>
      @removed.retain(name => unicode.name_key(name) != unicode.name_key(keyword))
  }
}
