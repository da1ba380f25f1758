// The terms that the claims about App use: which pictures a key acts on, and what it does to
// them.
part of app

// Whether the selected row stands for the picture at this position in the current entry's shoot.
spec fn App.is_selected(self, picture: Size) -> Bool {
  row = @queue.rows.get(@queue.row) else return false
  group = @queue.asked.groups.get(row.group) else return false
  any at, member in group.members {
    member.picture == picture and (row.member is none or row.member == at)
  }
}

spec fn App.agrees(self, picture: Size, subject: SubjectId) -> Bool {
  opaque
  entry = @work.entries.get(@queue.entry) else return false
  found = @work.shoots[entry.shoot].pictures.get(picture) else return false
  Caption(@work.tree, found.caption).agrees(@work.tree, entry.tag.key, subject)
}

// The editor overrules captions by selecting only those that disagree with her choice.
spec fn App.is_overruling(self, subject: SubjectId) -> Bool {
  entry = @work.entries.get(@queue.entry) else return true
  every picture in 0..@work.shoots[entry.shoot].pictures.size {
    not (@is_selected(picture) and @agrees(picture, subject))
  }
}

// The pictures of a shoot that are reached get the change, and its others stay as they were.
spec fn changes_just(
  before: Decisions,
  after: Decisions,
  shoot: Shoot,
  change: Change,
  is_reached: fn(Size) -> Bool,
) -> Bool {
  every at, picture in shoot.pictures {
    id = PictureId { shoot: shoot.id, file: picture.file }
    if is_reached(at) {
      change.turns(picture.caption, before.about(id), after.about(id))
    } else {
      identical(after.about(id), before.about(id))
    }
  }
}

// A choice reaches the selected pictures whose captions agree with it, or all of them if none do.
spec fn is_choice(was: App, subject: SubjectId, after: Decisions) -> Bool {
  entry = was.work.entries.get(was.queue.entry) else return true
  Int(subject) < was.work.tree.subjects.size
    and changes_just(
      was.work.decided,
      after,
      was.work.shoots[entry.shoot],
      :choose(entry.tag.key, :meaning(was.work.tree.subjects[subject].name)),
      at => was.is_selected(at) and (was.agrees(at, subject) or was.is_overruling(subject)),
    )
}

// An answer that's repeated goes to just the pictures that are due it.
spec fn is_repeat(was: App, answer: earlier.Answer, after: Decisions) -> Bool {
  entry = was.work.entries.get(was.queue.entry) else return false
  (tree, shoot, before) = (was.work.tree, was.work.shoots[entry.shoot], was.work.decided)
  if answer is :subject(subject) and Int(subject) >= tree.subjects.size { return false }
  choice: decisions.Choice = match answer {
    :subject(subject) => :meaning(tree.subjects[subject].name)
    :discarded => :discarded
  }

  changes_just(
    before,
    after,
    shoot,
    :choose(entry.tag.key, choice),
    at => earlier.is_due(tree, shoot, before, entry, answer, at),
  )
}

// Each picture of the shoot has what the correction should leave it with.
spec fn is_correction(
  was: App,
  at: Size,
  scope: Scope,
  wanted: Correction,
  after: Decisions,
) -> Bool {
  shoot = was.work.shoots.get(at) else return false
  every position, picture in shoot.pictures {
    id = PictureId { shoot: shoot.id, file: picture.file }
    wanted.leaves(
      was.work.tree,
      picture,
      position,
      scope,
      was.work.decided.about(id),
      after.about(id),
    )
  }
}

// The harms that a choice must never do: hold back a picture whose caption names it or has it as an
// alternative, or take one whose caption names only other meanings along with one that agrees.
pub proof fn choice_heeds_names(was: App, subject: SubjectId, after: Decisions, at: Size) {
  require is_choice(was, subject, after) and was.queue.entry < was.work.entries.size

  spec tree = was.work.tree
  spec key = was.work.entries[was.queue.entry].tag.key
  spec shoot = was.work.shoots[was.work.entries[was.queue.entry].shoot]
  claim if shoot.pictures.get(at) is some(picture) {
    id = PictureId { shoot: shoot.id, file: picture.file }
    said = Caption(tree, picture.caption)
    if said.names(tree, key, subject) or said.is_alternative(tree, key, subject) {
      not was.is_selected(at)
        or (after.about(id).choices.get(key) is some(:meaning(name))
          and is_called(tree, subject, name))
    } else {
      not said.names_a_meaning(tree, key)
        or was.is_overruling(subject)
        or identical(after.about(id), was.work.decided.about(id))
    }
  }

  prove if shoot.pictures.get(at) is some(picture) {
    was.agrees(at, subject) == Caption(tree, picture.caption).agrees(tree, key, subject)
  }
}

// A repeated subject never overrules a caption that names only other meanings, whatever is selected
// and however few pictures are open. A subject that it mentions below one of those isn't another.
pub proof fn repeat_heeds_names(was: App, subject: SubjectId, after: Decisions, at: Size) {
  require is_repeat(was, :subject(subject), after) and was.queue.entry < was.work.entries.size

  spec tree = was.work.tree
  spec key = was.work.entries[was.queue.entry].tag.key
  spec shoot = was.work.shoots[was.work.entries[was.queue.entry].shoot]
  claim if shoot.pictures.get(at) is some(picture)
      and Caption(tree, picture.caption).names_only_others(tree, key, subject) {
    id = PictureId { shoot: shoot.id, file: picture.file }
    identical(after.about(id), was.work.decided.about(id))
  }
}
