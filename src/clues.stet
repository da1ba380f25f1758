// Weighs a tag's meanings by how close in the tree they are to the words around it.
import ./batch { Shoot }
import ./decisions { Decisions }
import ./phrase
import ./tagging
import ./vocabulary { SubjectId, Vocabulary, shared_levels }

// A neighboring tag or a phrase of a caption, and the subjects that it may stand for.
pub data Clue { word: Text, subjects: List<SubjectId> }

// Each clue, and how many pictures have it.
pub type Clues = Map<Clue, Int>

// How strongly some clues point to a meaning. `words` has the strongest first.
pub data Evidence { score: Int = 0, words: List<Text> = [] }

// Collects the tags other than `key` from one shoot, and its additions.
pub fn from_tags(tree: Vocabulary, shoot: Shoot, decided: Decisions, key: Str) -> Clues {
  var clues = Clues()
  for picture in shoot.pictures {
    edits = decided.edits(shoot.id, picture.file)
    removed = tagging.removed_subjects(tree, edits)
    for tag in picture.tags {
      if tag.key == key { continue }
      var subjects: List<SubjectId> = match tagging.reading(tree, edits, tag.key) {
        :subject(id) => [id]
        :open => tree.possible_meanings(tag.key)
        :discarded => []
      }

      subjects.retain(id => not removed.has(id))
      if not subjects.is_empty() { clues.increment(Clue { word: tag.key, subjects }) }
    }

    for id in tagging.added_subjects(tree, edits) {
      if not removed.has(id) {
        clues.increment(Clue { word: phrase.key(tree.name(id)), subjects: [id] })
      }
    }
  }

  clues
}

// A clue is as close to a meaning as the closest subject that it may stand for.
spec fn levels(tree: Vocabulary, clue: Clue, meaning: SubjectId) -> Int {
  opaque
  clue.subjects.map(id => shared_levels(tree, id, meaning)).max() else 0
}

// A clue counts for half if it's ambiguous, and for nothing if it may be two of the rivals.
spec fn weighted(clue: Clue, rivals: [SubjectId], amount: Int) -> Int {
  if rivals.count(rival => clue.subjects.has(rival)) > 1 { return 0 }
  if clue.subjects.size == 1 { 2 * amount } else { amount }
}

// How much closer a clue is to a meaning than to the farthest rival.
spec fn advantage(tree: Vocabulary, clue: Clue, meaning: SubjectId, rivals: [SubjectId]) -> Int {
  opaque
  farthest = rivals.map(rival => levels(tree, clue, rival)).min() else 0
  weighted(clue, rivals, levels(tree, clue, meaning) - farthest)
}

pub spec fn score(tree: Vocabulary, clues: Clues, meaning: SubjectId, rivals: [SubjectId]) -> Int {
  opaque
  clues.entry_list().sum(entry => advantage(tree, entry.key, meaning, rivals) * entry.value)
}

// How close all of the clues are to a meaning.
pub spec fn nearness(
  tree: Vocabulary,
  clues: Clues,
  meaning: SubjectId,
  rivals: [SubjectId],
) -> Int {
  opaque
  clues.entry_list()
    .sum(entry => weighted(entry.key, rivals, levels(tree, entry.key, meaning)) * entry.value)
}

// The harm that scoring must never do: put a meaning ahead of one that the clues are closer to.
pub proof fn scores_follow_nearness(
  tree: Vocabulary,
  clues: Clues,
  first: SubjectId,
  second: SubjectId,
  rivals: [SubjectId],
) {
  claim score(tree, clues, first, rivals) - score(tree, clues, second, rivals)
    == nearness(tree, clues, first, rivals) - nearness(tree, clues, second, rivals)

  sums_differ_alike(
    clues.entry_list(),
    entry => advantage(tree, entry.key, first, rivals) * entry.value,
    entry => advantage(tree, entry.key, second, rivals) * entry.value,
    entry => weighted(entry.key, rivals, levels(tree, entry.key, first)) * entry.value,
    entry => weighted(entry.key, rivals, levels(tree, entry.key, second)) * entry.value,
  )
}

proof fn sums_differ_alike<T: Exact>(
  items: [T],
  a: fn(T) -> Int,
  b: fn(T) -> Int,
  c: fn(T) -> Int,
  d: fn(T) -> Int,
) {
  require every item in items { a(item) - b(item) == c(item) - d(item) }
  claim items.sum(a) - items.sum(b) == items.sum(c) - items.sum(d)
}

pub fn weigh(tree: Vocabulary, clues: Clues, meaning: SubjectId, rivals: [SubjectId]) -> Evidence {
  claim if rivals.has(meaning) { result.score == score(tree, clues, meaning, rivals) }

  var pulls = Map<Text, Int>()
  spec var done = 0
  for clue, count in clues {
    invariant 0 <= done <= clues.size and _rest.entry_list() == clues.entry_list()[done..]
    invariant if rivals.has(meaning) {
      pulls.values().sum() == clues.entry_list()[..done]
        .sum(entry => advantage(tree, entry.key, meaning, rivals) * entry.value)
    }

    prove clues.entry_list()[done].key == clue and clues.entry_list()[done].value == count
    strength = pull(tree, clue, meaning, rivals)
    spec before = pulls.values().sum()
    if strength > 0 { pulls.get_or_insert(clue.word, 0) += strength * count }
    prove if rivals.has(meaning) {
      pulls.values().sum() == before + advantage(tree, clue, meaning, rivals) * count
    }

    spec done += 1
  }

  strongest_first = pulls.entry_list().sorted_by(entry => -entry.value)
  Evidence { score: pulls.values().sum(), words: strongest_first.map(entry => entry.key) }
}

// A clue pulls toward a meaning by how much closer it is to that than to the farthest rival. So a
// subject that they all share counts for nothing.
fn pull(tree: Vocabulary, clue: Clue, meaning: SubjectId, rivals: [SubjectId]) -> Int {
  claim if rivals.has(meaning) {
    result >= 0 and result == advantage(tree, clue, meaning, rivals)
  }

  // Such a clue is the ambiguous word again, and would only favor its deepest meaning.
  if rivals.count(rival => clue.subjects.has(rival)) > 1 { return 0 }

  farthest = rivals.map(rival => closeness(tree, clue, rival)).min() else return 0
  lead = closeness(tree, clue, meaning) - farthest

  // A clue that's ambiguous itself counts for half as much.
  if clue.subjects.size == 1 { 2 * lead } else { lead }
}

fn closeness(tree: Vocabulary, clue: Clue, meaning: SubjectId) -> Size {
  claim result == levels(tree, clue, meaning)

  clue.subjects.map(id => tree.closeness(id, meaning)).max() else panic("a clue has a subject")
}
