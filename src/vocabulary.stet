// The agency's tree of subjects, their synonyms and its limit on keywords.
import unicode
import ./phrase

pub type Limit = Int where it >= 1
pub type SubjectId = index of Vocabulary.subjects

// `broader` runs from the top of the tree down to the subject's parent.
pub data Subject { name: Text, broader: List<SubjectId> }

pub type Vocabulary {
  pub readonly limit: Limit,
  pub readonly subjects: List<Subject> = [],
  // The most words in any name or synonym.
  pub readonly longest_phrase: Size = 0,
  by_name: Map<Text, SubjectId> = Map(),
  by_phrase: Map<Text, List<SubjectId>> = Map(),
  // Where phrases are spelled with a stop, as "st louis" is before its word 1.
  stops: Set<(Text, Int)> = Set(),
  // The phrases that are spelled without parentheses, as "crane bird" isn't.
  ordinary: Set<Text> = Set(),
}
  // A broader subject is nearer the top, so no subject is above itself.
  claim every subject in @subjects {
    every level, above in subject.broader {
      Int(above) < @subjects.size and @subjects[above].broader.size == level
    }
  }
  // What's above a broader subject is above the narrower one too.
  claim every subject in @subjects {
    every level, above in subject.broader {
      Int(above) < @subjects.size and @subjects[above].broader == subject.broader[..level]
    }
  }
  // No two subjects have the same name, even in another case.
  claim every at, subject in @subjects {
    @by_name.get(unicode.name_key(subject.name)) is some(id) and Int(id) == at
  }
  claim every key, id in @by_name {
    Int(id) < @subjects.size and unicode.name_key(@subjects[id].name) == key
  }

pub spec fn is_above(tree: Vocabulary, upper: SubjectId, lower: SubjectId) -> Bool {
  Int(lower) < tree.subjects.size and tree.subjects[lower].broader.has(upper)
}

pub spec fn is_called(tree: Vocabulary, id: SubjectId, name: Str) -> Bool {
  Int(id) < tree.subjects.size and tree.subjects[id].name == name
}

pub spec fn depth(tree: Vocabulary, id: SubjectId) -> Int {
  if Int(id) < tree.subjects.size { tree.subjects[id].broader.size } else { 0 }
}

// The subjects from the top of the tree down to this one.
spec fn lineage(tree: Vocabulary, id: SubjectId) -> [SubjectId] {
  if Int(id) < tree.subjects.size { tree.subjects[id].broader + [id] } else { [] }
}

pub spec fn shared_levels(tree: Vocabulary, first: SubjectId, second: SubjectId) -> Int {
  opaque
  range_list(0, lineage(tree, first).size)
    .count(level => lineage(tree, first).get(level) == lineage(tree, second).get(level))
}

pub data NameTaken {}

pub fn Vocabulary.new(limit: Limit) -> Vocabulary { Vocabulary { limit } }

// Adds a subject below `parent`, or at the top of the tree.
pub fn Vocabulary.add(edit self, name: Str, parent: SubjectId?, synonyms: [Text]) -> SubjectId {
  // The subjects above the new one are its parent and those above that, and no other one changes.
  claim if succeeds {
    Int(result) == old @subjects.size
      and @subjects.size == old @subjects.size + 1
      and @subjects[..Int(result)] == old @subjects
      and @subjects[result].name == name
  }

  claim if succeeds {
    if parent is some(above) {
      @subjects[result].broader == @subjects[above].broader + [above]
    } else {
      @subjects[result].broader.is_empty()
    }
  }

  if @find(name) is not none { fail NameTaken {} }

  var broader = List<SubjectId>()
  if parent is some(above) { broader = @subjects[above].broader + [above] }
  @subjects.push(Subject { name, broader })
  id = SubjectId.at(@subjects, @subjects.size - 1)
  @by_name[unicode.name_key(name)] = id

  for spelling in spellings(name) { @add_phrase(spelling, id) }
  for synonym in synonyms { @add_phrase(synonym, id) }
  id
}

fn Vocabulary.add_phrase(edit self, spelling: Str, id: SubjectId) {
  key = phrase.key(spelling)
  wording = phrase.wording(spelling)
  @by_phrase.get_or_insert(key, []).push_unique(id)
  for position in wording.stops { _ = @stops.add((key, position)) }
  if not phrase.has_parentheses(spelling) { _ = @ordinary.add(key) }
  @longest_phrase = max(@longest_phrase, wording.words.size)
}

// "Crane (bird) (Gruidae)" also answers to "Crane (bird)" and to "Crane". A part in parentheses may
// be inside a word, as in "Colo(u)r", or all that's between two, so it's dropped both ways.
fn spellings(name: Str) -> List<Text> {
  shown = phrase.visible(name)
  var found: List<Text> = [name]
  found.push_unique(unicode.trim(phrase.before_last_opening(unicode.trim(shown))))
  for gap in ["", " "] {
    bare = phrase.without_parentheses(shown, gap)
    if not phrase.is_blank(bare) { found.push_unique(unicode.trim(bare)) }
  }

  found
}

pub fn Vocabulary.find(self, name: Str) -> SubjectId? {
  // It finds the subject that has this name, in any case, and no other.
  claim every id: SubjectId {
    (result == id)
      == (Int(id) < @subjects.size
        and unicode.name_key(@subjects[id].name) == unicode.name_key(name))
  }

  @by_name.get(unicode.name_key(name))
}

// Returns the subjects that have a phrase as a name or a synonym, in the vocabulary's order.
pub fn Vocabulary.meanings(self, key: Str) -> List<SubjectId> { @by_phrase.get(key) else [] }

// Returns every subject that a phrase may stand for, in the vocabulary's order: those that have it,
// its singular or its plural.
pub fn Vocabulary.possible_meanings(self, key: Str) -> List<SubjectId> {
  claim every id: SubjectId {
    result.has(id)
      == (@meanings(key).has(id) or phrase.other_forms(key).any(form => @meanings(form).has(id)))
  }

  var found = @meanings(key)
  forms = phrase.other_forms(key)
  for at, form in forms {
    invariant every id: SubjectId {
      found.has(id) == (@meanings(key).has(id) or forms[..at].any(done => @meanings(done).has(id)))
    }

    found += @meanings(form)
  }

  found.sort_by(id => Int(id))
  found.dedup()
  found
}

// Returns the subject that a tag is taken for without asking. Another form alone is only a guess,
// since glasses aren't glass.
pub fn Vocabulary.sure_meaning(self, key: Str) -> SubjectId? {
  claim (result is not none)
    == (@meanings(key) is [id] and @possible_meanings(key).all(other => other == id))
  claim if result is some(id) { @meanings(key) == [id] }

  some([only]) = @by_phrase.get(key) else return none
  for form in phrase.other_forms(key) {
    if @meanings(form).first_where(id => id != only) is some(rival) {
      prove @possible_meanings(key).has(rival)
      return none
    }
  }

  only
}

// Whether a phrase, its singular or its plural is spelled with a stop before the word at
// `position`.
pub fn Vocabulary.spells_stop(self, key: Str, position: Int) -> Bool {
  @stops.has((key, position)) or phrase.other_forms(key).any(form => @stops.has((form, position)))
}

// Whether a phrase, its singular or its plural matches without reading parentheses as plain words.
pub fn Vocabulary.is_ordinary(self, key: Str) -> Bool {
  @ordinary.has(key) or phrase.other_forms(key).any(form => @ordinary.has(form))
}

// Returns the subjects with a name or synonym in which a word starts with `query`, even after a
// currency sign. Exact matches come first.
pub fn Vocabulary.search(self, query: Str) -> List<SubjectId> {
  key = phrase.key(query)
  later_word = " {key}"
  var found = Set.of(@by_phrase.get(key) else @possible_meanings(key))
  for spelling, ids in @by_phrase {
    if not spelling.contains(key) { continue }
    if spelling.starts_with(key)
        or spelling.contains(later_word)
        or unicode.split_where(spelling, phrase.is_currency).any(part => part.starts_with(key)) {
      found.extend(ids)
    }
  }

  found.keys()
}

pub fn Vocabulary.name(self, id: SubjectId) -> Str { @subjects[id].name }

pub fn Vocabulary.broader(self, id: SubjectId) -> [SubjectId] { @subjects[id].broader }

// Counts the subjects that two paths from the top of the tree have in common, including their ends.
pub fn Vocabulary.closeness(self, first: SubjectId, second: SubjectId) -> Size {
  claim result == shared_levels(self, first, second)

  first_path = @broader(first) + [first]
  second_path = @broader(second) + [second]

  // A subject has one level, so it's at the same place in any path that has it.
  prove every level, id in first_path { second_path.has(id) == (second_path.get(level) == id) }
  first_path.count(id => second_path.has(id))
}

// Says where a subject is, as in "Nature › Animals".
pub fn Vocabulary.path(self, id: SubjectId) -> Text {
  @broader(id).map(above => @name(above)).join(" › ")
}
