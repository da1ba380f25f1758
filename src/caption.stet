// What a caption says about a tag: which meanings it names, and which subjects it agrees with.
part caption_rules

import ./clues { Clue, Clues, Evidence }
import ./phrase
import ./vocabulary { SubjectId, Vocabulary, is_above }

// A phrase of a caption, and the positions of the words that it covers.
type Span { clue: Clue, start: Int, end: Int }

// The vocabulary's phrases in a caption. `scoring` has those that are read from the left, taking
// the longest each time. `outermost` has all that aren't wholly inside a longer one, even if they
// overlap.
pub type Caption { pub readonly scoring: Clues = Clues(), outermost: List<Span> = [] }

// A phrase of a caption, and the meaning of a tag that it names.
type Naming { word: Text, meaning: SubjectId }

// What a caption says about one tag. `scores` has each of the tag's meanings, and `alternatives`
// has the other subjects that the caption agrees with because it mentions them.
pub type Verdict {
  scores: Map<SubjectId, Evidence>,
  naming: List<Naming>,
  alternatives: List<SubjectId>,
}

// Finding the phrases is the slow part, so one Caption can give its verdict on several tags.
pub fn Caption.new(tree: Vocabulary, text: Str) -> Caption {
  wording = phrase.wording(text)
  var found = Caption {}, scored_to = 0, covered_to = 0
  for start in 0..wording.words.size {
    (clue, length) = longest_match(tree, wording, start) else continue
    end = start + length
    if start >= scored_to {
      found.scoring[clue] = 1
      scored_to = end
    }

    if end > covered_to {
      found.outermost.push(Span { clue, start, end })
      covered_to = end
    }
  }

  found
}

// A phrase runs across a stop only where the vocabulary spells it with one, as in "St. Louis".
fn longest_match(tree: Vocabulary, wording: phrase.Wording, start: Size) -> (Clue, Size)? {
  words = wording.words[start..]
  for length in reverse 1..min(words.size, tree.longest_phrase) + 1 {
    word = words[..length].join(" ")
    subjects = tree.possible_meanings(word)
    if subjects.is_empty() { continue }

    var is_broken = false
    for at in 1..length {
      if wording.stops.has(start + at) and not tree.spells_stop(word, at) { is_broken = true }
    }

    if not is_broken { return (Clue { word, subjects }, length) }
  }

  none
}

pub fn Caption.verdict(self, tree: Vocabulary, key: Str) -> Verdict {
  claim every id: SubjectId { result.agrees(id) == @agrees(tree, key, id) }

  rivals = tree.possible_meanings(key)
  naming = @naming(tree, key, rivals)
  alternatives = @alternatives(tree, naming, rivals)
  verdict = Verdict { scores: weigh_each(tree, @scoring, rivals), naming, alternatives }

  prove every id: SubjectId { verdict.score(id) == @score(tree, key, id) }
  prove verdict.naming.is_empty() != @names_a_meaning(tree, key)
  prove every id: SubjectId { verdict.names(id) == @names(tree, key, id) }
  prove every id: SubjectId {
    verdict.alternatives.has(id) == @is_alternative(tree, key, id)
  }

  prove if not @names_a_meaning(tree, key) {
    every id: SubjectId {
      verdict.agrees(id)
        == (verdict.alternatives.has(id)
          or every rival in rivals { verdict.score(rival) <= verdict.score(id) })
    }
  }

  verdict
}

// Returns the phrases that name one of the rivals, which are the meanings of the tag `key`. A lone
// meaning has no other to be told from.
fn Caption.naming(self, tree: Vocabulary, key: Str, rivals: [SubjectId]) -> List<Naming> {
  // A phrase that would name a meaning does, unless it isn't ordinary and overlaps one that is.
  claim every named in result {
    rivals.size >= 2 and rivals.has(named.meaning) and any span in @outermost {
      would_name(tree, span.clue, key, rivals) == named.meaning
        and (tree.is_ordinary(span.clue.word) or every other in @outermost {
          not other.overlaps(span)
            or not tree.is_ordinary(other.clue.word)
            or would_name(tree, other.clue, key, rivals) is none
        })
    }
  }

  claim rivals.size < 2 or every span in @outermost {
    if would_name(tree, span.clue, key, rivals) is some(meaning) {
      result.any(named => named.meaning == meaning)
        or (not tree.is_ordinary(span.clue.word) and any other in @outermost {
          other.overlaps(span)
            and tree.is_ordinary(other.clue.word)
            and would_name(tree, other.clue, key, rivals) is not none
        })
    }
  }

  if rivals.size < 2 { return [] }
  ordinary = @outermost.filter(span => {
    would_name(tree, span.clue, key, rivals) is not none and tree.is_ordinary(span.clue.word)
  })

  @outermost.filter_map(span => {
    meaning = try would_name(tree, span.clue, key, rivals)
    gives_way = not tree.is_ordinary(span.clue.word) and ordinary.any(other => other.overlaps(span))
    if gives_way { none } else { Naming { word: span.clue.word, meaning } }
  })
}

fn Span.overlaps(self, other: Span) -> Bool { @start < other.end and other.start < @end }

// A phrase that stands for one subject alone would name it, if that's a meaning. If it's below one,
// as a tower crane is, the phrase would name the nearest, so long as it has the tag in it.
fn would_name(tree: Vocabulary, clue: Clue, key: Str, rivals: [SubjectId]) -> SubjectId? {
  claim (result is not none)
    == (clue.subjects is [only]
      and (rivals.has(only)
        or (phrase.contains(clue.word, key) and rivals.any(rival => is_above(tree, rival, only)))))
  claim if result is some(meaning) and clue.subjects is [only] {
    rivals.has(meaning)
      and if rivals.has(only) { meaning == only } else { is_above(tree, meaning, only) }
  }

  [only] = clue.subjects else return none
  if rivals.has(only) { return only }
  nearest = try tree.broader(only).last_where(above => rivals.has(above))
  if phrase.contains(clue.word, key) { nearest } else { none }
}

fn Caption.alternatives(
  self,
  tree: Vocabulary,
  naming: [Naming],
  rivals: [SubjectId],
) -> List<SubjectId> {
  claim every id: SubjectId {
    result.has(id)
      == (not rivals.has(id)
        and @mentions(id)
        and (naming.is_empty() or any named in naming { is_above(tree, named.meaning, id) }))
  }

  @mentioned().filter(subject => {
    not rivals.has(subject)
      and (naming.is_empty() or naming.any(named => tree.broader(subject).has(named.meaning)))
  })
}

fn Caption.mentioned(self) -> List<SubjectId> {
  claim every id: SubjectId { result.has(id) == @mentions(id) }

  @outermost.filter_map(span => if span.clue.subjects is [only] { only } else { none })
}

fn weigh_each(tree: Vocabulary, found: Clues, rivals: [SubjectId]) -> Map<SubjectId, Evidence> {
  claim every id: SubjectId { result.has(id) == rivals.has(id) }
  claim every id, evidence in result { evidence.score == clues.score(tree, found, id, rivals) }

  Map.of(rivals, id => (id, clues.weigh(tree, found, id, rivals)))
}

// These are the three steps that NOTES.md gives, under "When a caption agrees".
pub fn Verdict.agrees(self, subject: SubjectId) -> Bool {
  claim if @naming.is_empty() and not @alternatives.has(subject) {
    result != any other, evidence in @scores {
      other != subject and evidence.score > (@scores.get(subject)?.score else 0)
    }
  }

  if @alternatives.has(subject) { return true }
  if not @naming.is_empty() { return @names(subject) }
  @scores.all((_, evidence) => evidence.score <= @score(subject))
}

pub fn Verdict.names(self, subject: SubjectId) -> Bool {
  @naming.any(named => named.meaning == subject)
}

// A subject that isn't one of the tag's meanings gets no score from a caption.
pub fn Verdict.score(self, subject: SubjectId) -> Int { @scores.get(subject)?.score else 0 }

// Returns the caption's words that point to a meaning. A phrase that names it is among them even if
// it scores nothing, as it does when all the other meanings are narrower.
pub fn Verdict.words_for(self, meaning: SubjectId) -> List<Text> {
  var words = @scores[meaning].words
  for named in @naming {
    if named.meaning == meaning { words.push_unique(named.word) }
  }

  words
}
