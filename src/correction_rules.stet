// The terms that the claims about corrections use: which pictures one reaches, and what it does to
// them.
part of correction

// Whether there's anything to do on this picture.
spec fn Correction.concerns(self, tree: Vocabulary, picture: Picture, edits: Edits) -> Bool {
  opaque
  match self {
    :remove(subject) => deserves(tree, picture, edits, subject)
    :restore(subject) => is_removed(tree, edits, subject)
    :add(subject) =>
      is_removed(tree, edits, subject) or not is_tagged(tree, picture, edits, subject)
    :change(from, to) =>
      from != to and is_tagged(tree, picture, edits, from) and not is_removed(tree, edits, from)
  }
}

spec fn agrees(tree: Vocabulary, picture: Picture, key: Str, subject: SubjectId) -> Bool {
  Caption(tree, picture.caption).agrees(tree, key, subject)
}

spec fn speaks_against(
  tree: Vocabulary,
  picture: Picture,
  edits: Edits,
  key: Str,
  subject: SubjectId,
) -> Bool {
  opaque
  tree.possible_meanings(key).size >= 2
    and tree.possible_meanings(key).has(subject)
    and if tagging.reading(tree, edits, key) is :open {
      not agrees(tree, picture, key, subject)
    } else {
      tagging.reading(tree, edits, key) != :subject(subject)
    }
}

// Whether a correction of the whole shoot has to leave this picture out.
spec fn Correction.spares(self, tree: Vocabulary, picture: Picture, edits: Edits) -> Bool {
  opaque
  match self {
    :remove(_) | :restore(_) => false
    :add(subject) => is_removed(tree, edits, subject)
      or any tag in picture.tags { speaks_against(tree, picture, edits, tag.key, subject) }
    :change(from, to) => is_removed(tree, edits, to) or any tag in picture.tags {
      tagging.reading(tree, edits, tag.key) == :subject(from)
        and not agrees(tree, picture, tag.key, to)
    }
  }
}

// The subject is no longer removed, and every other is as it was.
spec fn restores(tree: Vocabulary, before: Edits, after: Edits, subject: SubjectId) -> Bool {
  every id: SubjectId {
    is_removed(tree, after, id) == (id != subject and is_removed(tree, before, id))
  }
}

spec fn appends(tree: Vocabulary, before: [Text], after: [Text], subject: SubjectId) -> Bool {
  Int(subject) < tree.subjects.size and after == before + [tree.subjects[subject].name]
}

// What a correction does to a picture that it reaches. Only a change decides a tag.
spec fn Correction.turns(
  self,
  tree: Vocabulary,
  picture: Picture,
  before: Edits,
  after: Edits,
) -> Bool {
  opaque
  (self is :change(_, _) or after.has_choices_of(before)) and match self {
    :remove(subject) =>
      appends(tree, before.removed, after.removed, subject) and after.added == before.added
    :restore(subject) => restores(tree, before, after, subject) and after.added == before.added
    :add(subject) => restores(tree, before, after, subject)
      and if is_tagged(tree, picture, before, subject) {
        after.added == before.added
      } else {
        appends(tree, before.added, after.added, subject)
      }
    :change(from, to) => restores(tree, before, after, to)
      and changes_tags(tree, picture, before, after, from, to)
      and changes_additions(tree, before.added, after.added, from, to)
  }
}

spec fn changes_tags(
  tree: Vocabulary,
  picture: Picture,
  before: Edits,
  after: Edits,
  from: SubjectId,
  to: SubjectId,
) -> Bool {
  every tag in picture.tags {
    if tagging.reading(tree, before, tag.key) == :subject(from) {
      after.choice(tag.key) is (some(:meaning(name)), some(caption))
        and is_called(tree, to, name)
        and caption == picture.caption
    } else {
      after.choice(tag.key) == before.choice(tag.key)
    }
  }
}

spec fn changes_additions(
  tree: Vocabulary,
  before: [Text],
  after: [Text],
  from: SubjectId,
  to: SubjectId,
) -> Bool {
  every name: Text {
    after.has(name) == any each in before {
      if tree.find(each) == from or tree.find(each) == to {
        is_called(tree, to, name)
      } else {
        each == name
      }
    }
  }
}

spec fn Outcome.is_right(
  self,
  tree: Vocabulary,
  picture: Picture,
  edits: Edits,
  correction: Correction,
  is_overruling: Bool,
) -> Bool {
  is_due = correction.concerns(tree, picture, edits)
  is_spared = not is_overruling and correction.spares(tree, picture, edits)
  match self {
    :unaffected => not is_due
    :left_out => is_due and is_spared
    :changed(after) => is_due and not is_spared and correction.turns(tree, picture, edits, after)
  }
}

// A correction is made on each picture that it reaches. Any other keeps exactly what it had.
pub spec fn Correction.leaves(
  self,
  tree: Vocabulary,
  picture: Picture,
  at: Int,
  scope: Scope,
  before: Edits,
  after: Edits,
) -> Bool {
  is_reached = @concerns(tree, picture, before) and match scope {
    :whole_shoot => not @spares(tree, picture, before)
    :picture(only) => at == only
  }

  if is_reached { @turns(tree, picture, before, after) } else { identical(after, before) }
}

// The plan has the right record for this picture, and names it just if it's left out.
pub spec fn Plan.suits(
  self,
  tree: Vocabulary,
  shoot: Shoot,
  decided: Decisions,
  correction: Correction,
  scope: Scope,
  at: Int,
) -> Bool {
  picture = shoot.pictures.get(at) else return false
  before = decided.about(PictureId { shoot: shoot.id, file: picture.file })
  correction.leaves(tree, picture, at, scope, before, @changed.get(picture.file) else before)
    and @left_out.has(picture.file)
      == (scope is :whole_shoot
        and correction.concerns(tree, picture, before)
        and correction.spares(tree, picture, before))
}

// The harms that adding or changing must never do to a whole shoot: bring back a keyword that the
// editor removed, or settle a tag that's open or discarded.
pub proof fn sweeps_respect_decisions(
  tree: Vocabulary,
  picture: Picture,
  at: Size,
  correction: Correction,
  before: Edits,
  after: Edits,
) {
  require correction is :add(_) | :change(_, _)
  require correction.leaves(tree, picture, at, :whole_shoot, before, after)

  claim every id: SubjectId { is_removed(tree, after, id) == is_removed(tree, before, id) }
  claim every tag in picture.tags {
    tagging.reading(tree, before, tag.key) is :subject(_)
      or after.choices.get(tag.key) == before.choices.get(tag.key)
  }
}
