// Weighs a tag's meanings by how close in the tree they are to the words around it.
import ./batch { Shoot }
import ./decisions { Decisions }
import ./phrase
import ./tagging
import ./vocabulary { SubjectId, Vocabulary }

// A neighboring tag or a phrase of a caption, and the subjects that it may stand for.
pub data Clue { word: Text, subjects: List<SubjectId> }

// Each clue, and how many pictures have it.
pub type Clues = Map<Clue, Int>

// How strongly some clues point to a meaning. `words` has the strongest first.
pub data Evidence { score: Int = 0, words: List<Text> = [] }

// Collects the tags other than `key` from one shoot.
pub fn from_tags(tree: Vocabulary, shoot: Shoot, decided: Decisions, key: Str) -> Clues {
  var clues = Clues()
  for picture in shoot.pictures {
    edits = decided.edits(shoot.id, picture.file)
    removed = tagging.removed_subjects(tree, edits)
    for tag in picture.tags {
      if tag.key == key { continue }
      var subjects: List<SubjectId> = match tagging.reading(tree, edits, tag.key) {
        :subject(id) => [id]
        :open => tree.possible_meanings(tag.key)
        :discarded => []
      }

      subjects.retain(id => not removed.has(id))
      if not subjects.is_empty() { clues.increment(Clue { word: tag.key, subjects }) }
    }
  }

  clues
}

// Finds the vocabulary's phrases in a caption. The longest wins, so "tower crane" isn't "crane".
pub fn from_caption(tree: Vocabulary, caption: Str) -> Clues {
  words = phrase.words(caption)
  var clues = Clues(), at = 0
  while at < words.size {
    if longest_match(tree, words[at..]) is some((clue, length)) {
      clues[clue] = 1
      at += length
    } else {
      at += 1
    }
  }

  clues
}

fn longest_match(tree: Vocabulary, words: [Text]) -> (Clue, Size)? {
  for length in reverse 1..min(words.size, tree.longest_phrase) + 1 {
    word = words[..length].join(" ")
    subjects = tree.possible_meanings(word)
    if not subjects.is_empty() { return (Clue { word, subjects }, length) }
  }

  none
}

// A caption names a subject if one of its phrases stands for that subject and for no other.
pub spec fn names(tree: Vocabulary, caption: Str, subject: SubjectId) -> Bool {
  any clue, _ in from_caption(tree, caption) { clue.subjects == [subject] }
}

// Returns the clues that name one of the rivals. A lone meaning has no other to be told from.
pub fn naming(clues: Clues, rivals: [SubjectId]) -> List<Clue> {
  if rivals.size < 2 { return [] }
  clues.keys().filter(clue => clue.subjects is [only] and rivals.has(only))
}

pub fn weigh(tree: Vocabulary, clues: Clues, meaning: SubjectId, rivals: [SubjectId]) -> Evidence {
  var pulls = Map<Text, Int>()
  for clue, count in clues {
    strength = pull(tree, clue, meaning, rivals)
    if strength > 0 { pulls.get_or_insert(clue.word, 0) += strength * count }
  }

  strongest_first = pulls.entry_list().sorted_by(entry => -entry.value)
  Evidence { score: pulls.values().sum(), words: strongest_first.map(entry => entry.key) }
}

// A clue pulls toward a meaning by how much closer it is to that than to the farthest rival. So a
// subject that they all share counts for nothing.
fn pull(tree: Vocabulary, clue: Clue, meaning: SubjectId, rivals: [SubjectId]) -> Int {
  // Such a clue is the ambiguous word again, and would only favor its deepest meaning.
  if rivals.count(rival => clue.subjects.has(rival)) > 1 { return 0 }

  farthest = rivals.map(rival => closeness(tree, clue, rival)).min() else return 0
  lead = closeness(tree, clue, meaning) - farthest

  // A clue that's ambiguous itself counts for half as much.
  if clue.subjects.size == 1 { 2 * lead } else { lead }
}

fn closeness(tree: Vocabulary, clue: Clue, meaning: SubjectId) -> Size {
  clue.subjects.map(id => tree.closeness(id, meaning)).max() else panic("a clue has a subject")
}
