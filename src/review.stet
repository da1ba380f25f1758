// A batch under review: what was loaded, what has been decided, and which tags are still open.
import ./batch { Picture, Shoot }
import ./decisions { Change, Decisions, Edits, PictureId, Undo }
import ./question { Question }
import ./queue { Entry }
import ./sheet
import ./vocabulary { Vocabulary }

// Where a picture is: its shoot's position in the batch, and its own in that shoot.
pub data Place { shoot: Size, picture: Size }

pub type Review {
  pub readonly tree: Vocabulary,
  pub readonly shoots: List<Shoot>,
  // Every picture, shoot by shoot.
  pub readonly places: List<Place>,
  pub readonly decided: Decisions,
  pub readonly entries: List<Entry>,
  // Whether each entry has a picture that's still undecided.
  pub readonly is_open: List<Bool>,
  // Goes up with every change and every undo.
  pub readonly revision: Int = 0,
}

// What it takes to undo a change. `shoot` is a position in the batch.
pub type Step { shoot: Size, undo: Undo }

pub fn Review.new(
  take tree: Vocabulary,
  take shoots: List<Shoot>,
  take decided: Decisions,
) -> Review {
  var places = List<Place>()
  for at, shoot in shoots {
    for picture in 0..shoot.pictures.size { places.push(Place { shoot: at, picture }) }
  }

  entries = queue.build(tree, shoots, decided)
  is_open = entries.map(entry => entry.is_open(tree, shoots[entry.shoot], decided))
  Review { tree, shoots, places, decided, entries, is_open }
}

pub fn Review.ask(self, at: Size) -> Question {
  entry = @entries[at]
  question.ask(@tree, @shoots[entry.shoot], @decided, entry)
}

// This and the next two take a position in `places`.
pub fn Review.picture(self, at: Size) -> read Picture {
  @shoots[@places[at].shoot].pictures[@places[at].picture]
}

pub fn Review.edits(self, at: Size) -> read Edits {
  @decided.edits(@shoots[@places[at].shoot].id, @picture(at).file)
}

pub fn Review.keyword_lines(self, at: Size) -> List<sheet.Line> {
  sheet.lines(@tree, @picture(at), @edits(at))
}

pub fn Review.open_count(self) -> Size { @is_open.count(is_open => is_open) }

// Returns the subjects that these pictures' decisions name, but the vocabulary no longer has.
pub fn Review.lost_subjects(self) -> List<Text> {
  var named = Set<Text>()
  for shoot in @shoots {
    for picture in shoot.pictures {
      edits = @decided.edits(shoot.id, picture.file)
      named.extend(edits.removed)
      for _, choice in edits.choices {
        if choice is :meaning(name) { _ = named.add(name) }
      }
    }
  }

  named.keys().filter(name => @tree.find(name) is none)
}

// Returns the first open entry from `start` on, going around to the top if need be.
pub fn Review.next_open(self, start: Size) -> Size? {
  if @is_open[start..].find(true) is some(offset) { start + offset } else { @is_open.find(true) }
}

// Changes the pictures at these positions in one shoot.
pub fn Review.apply(edit self, shoot: Size, pictures: [Size], change: Change) -> Step {
  claim every id: PictureId {
    id.shoot == @shoots[shoot].id
      or identical(@decided.by_picture.get(id), (old @decided).by_picture.get(id))
  }

  files = pictures.map(at => @shoots[shoot].pictures[at].file)
  undo = @decided.apply(@shoots[shoot].id, files, change)
  @note_change(shoot)
  Step { shoot, undo }
}

pub fn Review.undo(edit self, step: Step) {
  @decided.undo(step.undo)
  @note_change(step.shoot)
}

fn Review.note_change(edit self, shoot: Size) {
  @revision += 1
  for at, entry in @entries {
    if entry.shoot == shoot {
      @is_open[at] = entry.is_open(@tree, @shoots[shoot], @decided)
    }
  }
}
