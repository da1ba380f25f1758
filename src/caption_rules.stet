// The terms that the claims about captions use.
part of caption

// A caption mentions a subject if one of its phrases stands for that subject and for no other.
spec fn Caption.mentions(self, subject: SubjectId) -> Bool {
  any span in @outermost { span.clue.subjects == [subject] }
}

// The claims on `naming` say which phrases name a meaning.
pub spec fn Caption.names(self, tree: Vocabulary, key: Str, meaning: SubjectId) -> Bool {
  rivals = tree.possible_meanings(key)
  rivals.has(meaning) and any named in @naming(tree, key, rivals) { named.meaning == meaning }
}

pub spec fn Caption.names_a_meaning(self, tree: Vocabulary, key: Str) -> Bool {
  any rival in tree.possible_meanings(key) { @names(tree, key, rival) }
}

// An alternative is a subject outside the tag's meanings that the caption mentions. If the caption
// names any meanings, the subject also has to be below one of those.
pub spec fn Caption.is_alternative(self, tree: Vocabulary, key: Str, subject: SubjectId) -> Bool {
  rivals = tree.possible_meanings(key)
  not rivals.has(subject)
    and @mentions(subject)
    and (not @names_a_meaning(tree, key)
      or any rival in rivals { @names(tree, key, rival) and is_above(tree, rival, subject) })
}

pub spec fn Caption.names_only_others(
  self,
  tree: Vocabulary,
  key: Str,
  subject: SubjectId,
) -> Bool {
  opaque
  @names_a_meaning(tree, key)
    and not @names(tree, key, subject)
    and not @is_alternative(tree, key, subject)
}

spec fn Caption.score(self, tree: Vocabulary, key: Str, subject: SubjectId) -> Int {
  rivals = tree.possible_meanings(key)
  if rivals.has(subject) { clues.score(tree, @scoring, subject, rivals) } else { 0 }
}

// A caption agrees with its alternatives. Apart from those, one that names any of an ambiguous
// tag's meanings agrees with just those that it names, and any other agrees with a subject unless
// it scores more for another meaning.
pub spec fn Caption.agrees(self, tree: Vocabulary, key: Str, subject: SubjectId) -> Bool {
  opaque

  claim if @names(tree, key, subject) or @is_alternative(tree, key, subject) { result }
  claim if @names_only_others(tree, key, subject) { not result }

  @is_alternative(tree, key, subject)
    or if @names_a_meaning(tree, key) {
      @names(tree, key, subject)
    } else {
      every rival in tree.possible_meanings(key) {
        @score(tree, key, rival) <= @score(tree, key, subject)
      }
    }
}
