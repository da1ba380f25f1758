// A batch under review: what was loaded, what has been decided, and which tags are still open.
import ./batch { Picture, Shoot, ShootId }
import ./decisions { Decisions, Edits, PictureId, Records, Undo }
import ./earlier { Earlier }
import ./outdated
import ./overview { Tally }
import ./question { Question }
import ./queue { Entry }
import ./sheet
import ./vocabulary { Vocabulary }

// Where a picture is: its shoot's position in the batch, and its own in that shoot.
pub data Place { shoot: Size, picture: Size }

// The pictures that a subject was removed from or added to, before it left the vocabulary.
pub data Lost { removed_from: List<PictureId> = [], added_to: List<PictureId> = [] }

pub type Review {
  pub readonly tree: Vocabulary,
  pub readonly shoots: List<Shoot>,
  // Every picture, shoot by shoot.
  pub readonly places: List<Place>,
  pub readonly decided: Decisions,
  pub readonly entries: List<Entry>,
  // Whether each entry has a picture that's still undecided.
  pub readonly is_open: List<Bool>,
  // How many pictures had a choice reopened at the start, for their new captions.
  pub readonly reopened_count: Int,
  // Goes up with every change and every undo. It's 0 while the decisions are as they were loaded.
  pub readonly revision: Int,
}
  claim batch.has_unique_ids(@shoots)
  claim every entry in @entries { entry.fits(@shoots) }
  // An entry is marked as settled just when its own pictures are, whatever other shoots have.
  claim @is_open.size == @entries.size and every at, entry in @entries {
    @is_open[at] == entry.has_open_picture(@tree, @shoots[entry.shoot], @decided)
  }
  // The inputs stay as they were read, and no change goes unnoticed by the code that saves.
  claim every method {
    identical(@tree, old @tree) and @shoots == old @shoots and @places == old @places
  }
  claim every method except [requeue] { @entries == old @entries and @revision > old @revision }

pub fn Review.new(
  take tree: Vocabulary,
  take shoots: List<Shoot>,
  take saved: Decisions,
) -> Review {
  proved require batch.has_unique_ids(shoots)
  claim outdated.renews(result.tree, result.shoots, old saved, result.decided)
  claim result.revision > 0 or result.decided.is_same_as(old saved)

  var decided = saved
  reopened_count = outdated.reopen(tree, shoots, edit decided)
  revision = if reopened_count == 0 { 0 } else { 1 }

  var places = List<Place>()
  for at, shoot in shoots {
    for picture in 0..shoot.pictures.size { places.push(Place { shoot: at, picture }) }
  }

  entries = queue.build(tree, shoots, decided)
  is_open = entries.map(entry => entry.is_open(tree, shoots[entry.shoot], decided))
  Review { tree, shoots, places, decided, entries, is_open, reopened_count, revision }
}

pub fn Review.ask(self, at: Size) -> Question {
  entry = @entries[at]
  question.ask(@tree, @shoots[entry.shoot], @decided, entry)
}

// An entry that's settled has none to offer.
pub fn Review.earlier_answer(self, at: Size) -> Earlier? {
  if not @is_open[at] { return none }
  earlier.find(@tree, @decided, @shoots[@entries[at].shoot].id, @entries[at].tag.key)
}

pub fn Review.tallies(self, shoot: Size) -> List<Tally> {
  overview.tallies(@tree, @shoots[shoot], @decided)
}

// This and the next two take a position in `places`.
pub fn Review.picture(self, at: Size) -> read Picture {
  @shoots[@places[at].shoot].pictures[@places[at].picture]
}

pub fn Review.edits(self, at: Size) -> read Edits {
  @decided.edits(@shoots[@places[at].shoot].id, @picture(at).file)
}

pub fn Review.keyword_lines(self, at: Size) -> List<sheet.Line> {
  sheet.lines(@tree, @picture(at), @edits(at))
}

pub fn Review.open_count(self) -> Size { @is_open.count(is_open => is_open) }

// Returns the subjects that these pictures' decisions name, but the vocabulary no longer has.
pub fn Review.lost_subjects(self) -> Map<Text, Lost> {
  var named = Map<Text, Lost>()
  for shoot in @shoots {
    for picture in shoot.pictures {
      edits = @decided.edits(shoot.id, picture.file)
      id = PictureId { shoot: shoot.id, file: picture.file }
      for name in edits.removed { named.get_or_insert(name, Lost {}).removed_from.push(id) }
      for name in edits.added { named.get_or_insert(name, Lost {}).added_to.push(id) }

      for _, choice in edits.choices {
        if choice is :meaning(name) and not named.has(name) { named[name] = Lost {} }
      }
    }
  }

  named.retain((name, _) => @tree.find(name) is none)
  named
}

// Returns the first open entry from `start` on, going around to the top if need be.
pub fn Review.next_open(self, start: Size) -> Size? {
  if @is_open[start..].find(true) is some(offset) { start + offset } else { @is_open.find(true) }
}

// Gives some files of one shoot these records.
pub fn Review.revise(edit self, shoot: Size, take records: Records) -> Undo {
  claim every id: PictureId {
    identical(@decided.about(id), (old @decided).revised(@shoots[shoot].id, old records, id))
  }

  // No picture of another shoot even gets an empty record.
  claim every id: PictureId {
    id.shoot == @shoots[shoot].id
      or identical(@decided.by_picture.get(id), (old @decided).by_picture.get(id))
  }

  claim result.shoot == @shoots[shoot].id and result.leads_back(@decided, old @decided)

  step = @decided.revise(@shoots[shoot].id, records)
  @revision += 1
  mark_open(edit @is_open, @entries, @tree, @shoots, @decided, step.shoot)
  step
}

pub fn Review.undo(edit self, take step: Undo) {
  claim every id: PictureId {
    identical(@decided.about(id), (old step).restores(old @decided, id))
  }

  shoot = copy step.shoot
  @decided.undo(step)
  @revision += 1
  mark_open(edit @is_open, @entries, @tree, @shoots, @decided, shoot)
}

pub fn Review.queued_keys(self, shoot: Size) -> Set<Text> {
  Set.of(@entries.filter(entry => entry.shoot == shoot).map(entry => entry.tag.key))
}

// Makes one shoot's part of the queue again, with the tags that need review and those in `kept`.
pub fn Review.requeue(edit self, shoot: Size, kept: Set<Text>) {
  claim identical(@decided, old @decided) and @revision == old @revision

  start = @entries.count(entry => entry.shoot < shoot)
  end = @entries.count(entry => entry.shoot <= shoot)
  listed = queue.for_shoot(@tree, @shoots, shoot, @decided, kept)
  marks = listed.map(entry => entry.is_open(@tree, @shoots[entry.shoot], @decided))
  @entries = @entries[..start] + listed + @entries[end..]
  @is_open = @is_open[..start] + marks + @is_open[end..]
}

// Brings the marks of one shoot's entries up to date.
fn mark_open(
  edit is_open: List<Bool>,
  entries: [Entry],
  tree: Vocabulary,
  shoots: [Shoot],
  decided: Decisions,
  changed: ShootId,
) {
  proved require is_open.size == entries.size
    and every entry in entries { entry.shoot < shoots.size }
  claim is_open.size == entries.size and every at, entry in entries {
    is_open[at]
      == if shoots[entry.shoot].id == changed {
        entry.has_open_picture(tree, shoots[entry.shoot], decided)
      } else {
        (old is_open)[at]
      }
  }

  for at, entry in entries {
    shoot = shoots[entry.shoot]
    if shoot.id == changed { is_open[at] = entry.is_open(tree, shoot, decided) }
  }
}
