// What a correction does to each picture of a shoot. Nothing here changes the review.
part correction_rules

import ./batch { Picture, Shoot }
import ./caption { Caption }
import ./decisions { Choice, Decisions, Edits, PictureId, Records }
import ./tagging { deserves, is_removed, is_tagged }
import ./vocabulary { SubjectId, Vocabulary, is_called }

pub type Correction =
  | remove(SubjectId)
  | restore(SubjectId)
  | add(SubjectId)
  | change(from: SubjectId, to: SubjectId)

// A correction of one picture, by its position in the shoot, overrules every reason to leave it
// out.
pub type Scope = whole_shoot | picture(Size)

// `changed` has the new record of each picture that changes, by its file. `cut_count` is on how
// many of those the limit now cuts a keyword that was going out.
pub data Plan { changed: Records = Records(), cut_count: Int = 0, left_out: List<Text> = [] }

pub table Obstacle | reason: Str {
  only_broader     | "is only there as a broader subject"
  removed          | "is removed"
}

type Outcome = unaffected | left_out | changed(Edits)

// The subject that takes another's place, if this is a change.
pub fn Correction.replacement(self) -> SubjectId? {
  if self is :change(_, to) { to } else { none }
}

fn Scope.has(self, at: Size) -> Bool { self is :whole_shoot or self == :picture(at) }

pub fn plan(
  tree: Vocabulary,
  shoot: Shoot,
  decided: Decisions,
  correction: Correction,
  scope: Scope,
) -> Plan {
  proved require shoot.pictures.all_distinct(picture => picture.file)
  claim every at in 0..shoot.pictures.size {
    result.suits(tree, shoot, decided, correction, scope, at)
  }

  claim every file, _ in result.changed {
    any picture in shoot.pictures { picture.file == file }
  }

  var planned = Plan {}
  for at, picture in shoot.pictures {
    invariant every done in 0..at { planned.suits(tree, shoot, decided, correction, scope, done) }
    invariant every later in shoot.pictures[at..] {
      not planned.changed.has(later.file) and not planned.left_out.has(later.file)
    }

    invariant every file, _ in planned.changed {
      any each in shoot.pictures { each.file == file }
    }

    if not scope.has(at) { continue }
    before = decided.edits(shoot.id, picture.file)
    match outcome(tree, picture, before, correction, scope is :picture(_)) {
      :unaffected => {}
      :left_out => planned.left_out.push(picture.file)
      :changed(after) => {
        if cuts_a_keyword(tree, picture, before, after) { planned.cut_count += 1 }
        planned.changed[picture.file] = after
      }
    }
  }

  planned
}

fn cuts_a_keyword(tree: Vocabulary, picture: Picture, before: Edits, after: Edits) -> Bool {
  cut = tagging.selection(tree, picture, after).cut
  not cut.is_empty() and tagging.selection(tree, picture, before).kept.any(id => cut.has(id))
}

fn outcome(
  tree: Vocabulary,
  picture: Picture,
  edits: Edits,
  correction: Correction,
  is_overruling: Bool,
) -> Outcome {
  claim result.is_right(tree, picture, edits, correction, is_overruling)

  match correction {
    :remove(subject) => if has(tree, picture, edits, subject) {
      :changed(edits.changed(:remove(tree.subjects[subject].name), picture))
    } else {
      :unaffected
    }
    :restore(subject) => if tagging.removed_subjects(tree, edits).has(subject) {
      :changed(restored(tree, picture, edits, subject))
    } else {
      :unaffected
    }
    :add(subject) => add(tree, picture, edits, subject, is_overruling)
    :change(from, to) => change(tree, picture, edits, from, to, is_overruling)
  }
}

// A picture has a subject even if that's over the limit.
fn has(tree: Vocabulary, picture: Picture, edits: Edits, subject: SubjectId) -> Bool {
  claim result == deserves(tree, picture, edits, subject)

  selection = tagging.selection(tree, picture, edits)
  (selection.kept + selection.cut).has(subject)
}

fn restored(tree: Vocabulary, picture: Picture, edits: Edits, subject: SubjectId) -> Edits {
  claim restores(tree, edits, result, subject)
  claim result.has_choices_of(edits) and result.added == edits.added

  edits.changed(:restore(tree.subjects[subject].name), picture)
}

fn add(
  tree: Vocabulary,
  picture: Picture,
  edits: Edits,
  subject: SubjectId,
  is_overruling: Bool,
) -> Outcome {
  claim result.is_right(tree, picture, edits, :add(subject), is_overruling)

  was_tagged = tagging.tagged_subjects(tree, picture, edits).has(subject)
  was_removed = tagging.removed_subjects(tree, edits).has(subject)
  if was_tagged and not was_removed { return :unaffected }
  if not is_overruling
      and (was_removed
        or picture.tags.any(tag => tag_objects(tree, picture, edits, tag.key, subject))) {
    return :left_out
  }

  var after = restored(tree, picture, edits, subject)
  if not was_tagged { after.added.push(tree.subjects[subject].name) }
  :changed(after)
}

// Whether an ambiguous tag could mean the subject, but the editor or the caption says that it
// doesn't.
fn tag_objects(
  tree: Vocabulary,
  picture: Picture,
  edits: Edits,
  key: Str,
  subject: SubjectId,
) -> Bool {
  claim result == speaks_against(tree, picture, edits, key, subject)

  meanings = tree.possible_meanings(key)
  if meanings.size < 2 or not meanings.has(subject) { return false }
  match tagging.reading(tree, edits, key) {
    :discarded => true
    :subject(chosen) => chosen != subject
    :open => not Caption(tree, picture.caption).verdict(tree, key).agrees(subject)
  }
}

fn is_changeable(tree: Vocabulary, picture: Picture, edits: Edits, subject: SubjectId) -> Bool {
  tagging.tagged_subjects(tree, picture, edits).has(subject)
    and not tagging.removed_subjects(tree, edits).has(subject)
}

// Returns why a subject that's listed for these pictures can't be changed on any of them.
pub fn obstacle(
  tree: Vocabulary,
  shoot: Shoot,
  decided: Decisions,
  subject: SubjectId,
  scope: Scope,
) -> Obstacle? {
  var found = Obstacle.removed
  for at, picture in shoot.pictures {
    if not scope.has(at) { continue }
    edits = decided.edits(shoot.id, picture.file)
    if is_changeable(tree, picture, edits, subject) { return none }
    if has(tree, picture, edits, subject) { found = :only_broader }
  }

  found
}

fn change(
  tree: Vocabulary,
  picture: Picture,
  edits: Edits,
  from: SubjectId,
  to: SubjectId,
  is_overruling: Bool,
) -> Outcome {
  claim result.is_right(tree, picture, edits, :change(from, to), is_overruling)

  if from == to or not is_changeable(tree, picture, edits, from) { return :unaffected }

  tags = picture.tags.filter(tag => tagging.reading(tree, edits, tag.key) == :subject(from))
  if not is_overruling
      and (tagging.removed_subjects(tree, edits).has(to)
        or not tags.all(tag => Caption(tree, picture.caption).verdict(tree, tag.key).agrees(to))) {
    return :left_out
  }

  var after = restored(tree, picture, edits, to)
  spec unremoved = after
  name = tree.subjects[to].name
  for done, tag in tags {
    invariant after.removed == unremoved.removed
    invariant every key: Text {
      if tags[..done].any(each => each.key == key) {
        after.choice(key) == (some(Choice.meaning(name)), some(picture.caption))
      } else {
        after.choice(key) == edits.choice(key)
      }
    }

    after = after.changed(:choose(tag.key, :meaning(name)), picture)
  }

  after.added = changed_additions(tree, edits.added, from, to)
  prove restores(tree, edits, after, to)
  prove changes_tags(tree, picture, edits, after, from, to)
  :changed(after)
}

// Two additions that become the same count once, in the earlier place.
fn changed_additions(
  tree: Vocabulary,
  added: [Text],
  from: SubjectId,
  to: SubjectId,
) -> List<Text> {
  claim changes_additions(tree, added, result, from, to)

  name = tree.subjects[to].name
  var changed = List<Text>()
  for addition in added {
    subject = tree.find(addition)
    changed.push_unique(if subject == from or subject == to { name } else { addition })
  }

  changed
}
