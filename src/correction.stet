// What a correction does to each picture of a shoot. Nothing here changes the review.
import ./batch { Picture, Shoot }
import ./decisions { Decisions, Edits }
import ./question
import ./tagging
import ./vocabulary { SubjectId, Vocabulary }

pub type Correction =
  | remove(SubjectId)
  | restore(SubjectId)
  | add(SubjectId)
  | change(from: SubjectId, to: SubjectId)

// A correction of one picture, by its position in the shoot, overrules every reason to leave it
// out.
pub type Scope = whole_shoot | picture(Size)

// `changed` has the new record of each picture that changes, by its file. `cut_count` is on how
// many of those the limit now cuts a keyword that was going out.
pub data Plan { changed: Map<Text, Edits> = Map(), cut_count: Int = 0, left_out: List<Text> = [] }

pub table Obstacle | reason: Str {
  only_broader     | "is only there as a broader subject"
  removed          | "is removed"
}

type Outcome = unaffected | left_out | changed(Edits)

fn Scope.has(self, at: Size) -> Bool { self is :whole_shoot or self == :picture(at) }

pub fn plan(
  tree: Vocabulary,
  shoot: Shoot,
  decided: Decisions,
  correction: Correction,
  scope: Scope,
) -> Plan {
  var planned = Plan {}
  for at, picture in shoot.pictures {
    if not scope.has(at) { continue }
    before = decided.edits(shoot.id, picture.file)
    match outcome(tree, shoot, at, before, correction, scope is :picture(_)) {
      :unaffected => {}
      :left_out => planned.left_out.push(picture.file)
      :changed(after) => {
        if cuts_a_keyword(tree, picture, before, after) { planned.cut_count += 1 }
        planned.changed[picture.file] = after
      }
    }
  }

  planned
}

fn cuts_a_keyword(tree: Vocabulary, picture: Picture, before: Edits, after: Edits) -> Bool {
  cut = tagging.selection(tree, picture, after).cut
  not cut.is_empty() and tagging.selection(tree, picture, before).kept.any(id => cut.has(id))
}

fn outcome(
  tree: Vocabulary,
  shoot: Shoot,
  at: Size,
  edits: Edits,
  correction: Correction,
  is_overruling: Bool,
) -> Outcome {
  match correction {
    :remove(subject) => remove(tree, shoot.pictures[at], edits, subject)
    :restore(subject) => restore(tree, edits, subject)
    :add(subject) => add(tree, shoot, at, edits, subject, is_overruling)
    :change(from, to) => change(tree, shoot, at, edits, from, to, is_overruling)
  }
}

// A picture has a subject even if that's over the limit.
fn has(tree: Vocabulary, picture: Picture, edits: Edits, subject: SubjectId) -> Bool {
  selection = tagging.selection(tree, picture, edits)
  (selection.kept + selection.cut).has(subject)
}

fn remove(tree: Vocabulary, picture: Picture, edits: Edits, subject: SubjectId) -> Outcome {
  if not has(tree, picture, edits, subject) { return :unaffected }
  var after = copy edits
  after.apply(:remove(tree.subjects[subject].name))
  :changed(after)
}

fn restore(tree: Vocabulary, edits: Edits, subject: SubjectId) -> Outcome {
  if not tagging.removed_subjects(tree, edits).has(subject) { return :unaffected }
  var after = copy edits
  after.apply(:restore(tree.subjects[subject].name))
  :changed(after)
}

fn add(
  tree: Vocabulary,
  shoot: Shoot,
  at: Size,
  edits: Edits,
  subject: SubjectId,
  is_overruling: Bool,
) -> Outcome {
  picture = shoot.pictures[at]
  is_tagged = tagging.tagged_subjects(tree, picture, edits).has(subject)
  is_removed = tagging.removed_subjects(tree, edits).has(subject)
  if is_tagged and not is_removed { return :unaffected }
  if not is_overruling
      and (is_removed
        or picture.tags.any(tag => tag_objects(tree, shoot, at, edits, tag.key, subject))) {
    return :left_out
  }

  name = tree.subjects[subject].name
  var after = copy edits
  after.apply(:restore(name))
  if not is_tagged { after.added.push(name) }
  :changed(after)
}

// Whether an ambiguous tag could mean the subject, but the editor or the caption says that it
// doesn't.
fn tag_objects(
  tree: Vocabulary,
  shoot: Shoot,
  at: Size,
  edits: Edits,
  key: Str,
  subject: SubjectId,
) -> Bool {
  meanings = tree.possible_meanings(key)
  if meanings.size < 2 or not meanings.has(subject) { return false }
  match tagging.reading(tree, edits, key) {
    :discarded => true
    :subject(chosen) => chosen != subject
    :open => question.caption_disagrees(tree, shoot, at, key, subject)
  }
}

fn is_changeable(tree: Vocabulary, picture: Picture, edits: Edits, subject: SubjectId) -> Bool {
  tagging.tagged_subjects(tree, picture, edits).has(subject)
    and not tagging.removed_subjects(tree, edits).has(subject)
}

// Returns why a subject that's listed for these pictures can't be changed on any of them.
pub fn obstacle(
  tree: Vocabulary,
  shoot: Shoot,
  decided: Decisions,
  subject: SubjectId,
  scope: Scope,
) -> Obstacle? {
  var found = Obstacle.removed
  for at, picture in shoot.pictures {
    if not scope.has(at) { continue }
    edits = decided.edits(shoot.id, picture.file)
    if is_changeable(tree, picture, edits, subject) { return none }
    if has(tree, picture, edits, subject) { found = :only_broader }
  }

  found
}

fn change(
  tree: Vocabulary,
  shoot: Shoot,
  at: Size,
  edits: Edits,
  from: SubjectId,
  to: SubjectId,
  is_overruling: Bool,
) -> Outcome {
  picture = shoot.pictures[at]
  if from == to or not is_changeable(tree, picture, edits, from) { return :unaffected }

  tags = picture.tags.filter(tag => tagging.reading(tree, edits, tag.key) == :subject(from))
  if not is_overruling
      and (tagging.removed_subjects(tree, edits).has(to)
        or tags.any(tag => question.caption_disagrees(tree, shoot, at, tag.key, to))) {
    return :left_out
  }

  name = tree.subjects[to].name
  var after = copy edits
  after.apply(:restore(name))
  for tag in tags { after.choices[tag.key] = :meaning(name) }

  // Two additions that become the same count once, in the earlier place.
  renamed = edits.added.map(each => if tree.find(each) == from or tree.find(each) == to {
    name
  } else {
    each
  })

  after.added = Set.of(renamed).keys()
  :changed(after)
}
