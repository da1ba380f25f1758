// One tag of one shoot, as it's put to the editor: its meanings in order, and its pictures in
// groups.
import ./batch { Shoot }
import ./clues { CaptionClues, Clues, Evidence, Naming }
import ./decisions { Decisions, PictureId }
import ./queue { Entry }
import ./tagging
import ./vocabulary { SubjectId, Vocabulary, is_above }

// `captions` is the total score that a meaning gets from the captions.
pub data Meaning { subject: SubjectId, tags: Evidence, captions: Int }

// A picture, by its position in the shoot, and what its caption says for each meaning. `naming` has
// the caption's phrases that name one of them, and `alternatives` the other subjects that it speaks
// for.
pub data Member {
  picture: Size,
  caption: Map<SubjectId, Evidence>,
  naming: List<Naming>,
  alternatives: List<SubjectId>,
}

pub type Standing =
  | together          // open, and the captions don't disagree with the first meaning
  | apart(SubjectId)  // open, and the captions point to this meaning instead
  | chosen(SubjectId)
  | discarded

pub data Group { standing: Standing, members: List<Member> }

// The likeliest meaning is first, and the open groups come before the settled ones.
pub data Question { meanings: List<Meaning>, groups: List<Group> }

spec fn caption_score(
  tree: Vocabulary,
  caption: Str,
  rivals: [SubjectId],
  subject: SubjectId,
) -> Int {
  if rivals.has(subject) {
    clues.score(tree, clues.from_caption(tree, caption).scoring, subject, rivals)
  } else {
    0
  }
}

pub spec fn names_a_meaning(tree: Vocabulary, caption: Str, key: Str) -> Bool {
  any rival in tree.possible_meanings(key) { clues.names(tree, caption, key, rival) }
}

// A caption speaks for a subject outside the tag's meanings if it mentions it. If it names any
// meanings, the subject also has to be below one of those.
pub spec fn is_alternative(tree: Vocabulary, caption: Str, key: Str, subject: SubjectId) -> Bool {
  rivals = tree.possible_meanings(key)
  not rivals.has(subject)
    and clues.mentions(tree, caption, subject)
    and (not names_a_meaning(tree, caption, key) or any rival in rivals {
      clues.names(tree, caption, key, rival) and is_above(tree, rival, subject)
    })
}

// A caption agrees with its alternatives. Apart from those, one that names any of an ambiguous
// tag's meanings agrees with just those that it names, and any other agrees with a subject unless
// it scores more for another meaning.
pub spec fn caption_agrees(tree: Vocabulary, caption: Str, key: Str, subject: SubjectId) -> Bool {
  opaque
  rivals = tree.possible_meanings(key)
  is_alternative(tree, caption, key, subject)
    or if names_a_meaning(tree, caption, key) {
      clues.names(tree, caption, key, subject)
    } else {
      every rival in rivals {
        caption_score(tree, caption, rivals, rival) <= caption_score(tree, caption, rivals, subject)
      }
    }
}

// A member is a picture of the shoot, and says what that picture's caption does.
pub spec fn Member.follows_caption(self, tree: Vocabulary, shoot: Shoot, key: Str) -> Bool {
  opaque
  picture = shoot.pictures.get(@picture) else return false
  every subject: SubjectId {
    @disagrees(subject) != caption_agrees(tree, picture.caption, key, subject)
  }
}

// Each member is one of the entry's pictures.
pub spec fn Question.is_about(self, tree: Vocabulary, shoot: Shoot, entry: Entry) -> Bool {
  every group in @groups {
    every member in group.members {
      entry.pictures.has(member.picture) and member.follows_caption(tree, shoot, entry.tag.key)
    }
  }
}

// An open picture is with the rest just if its caption agrees with the first meaning, and a settled
// one is under what was decided for it.
spec fn Standing.suits(
  self,
  reading: tagging.Reading,
  member: Member,
  meanings: [Meaning],
) -> Bool {
  opaque
  match self {
    :together =>
      reading is :open and (meanings.is_empty() or not member.disagrees(meanings[0].subject))
    :apart(_) =>
      reading is :open and not meanings.is_empty() and member.disagrees(meanings[0].subject)
    :chosen(id) => reading is :subject(chosen) and chosen == id
    :discarded => reading is :discarded
  }
}

spec fn Group.is_right(
  self,
  tree: Vocabulary,
  shoot: Shoot,
  decided: Decisions,
  key: Str,
  meanings: [Meaning],
) -> Bool {
  every member in @members {
    shoot.pictures.get(member.picture) is some(picture)
      and @standing.suits(
        tagging.reading(
          tree,
          decided.about(PictureId { shoot: shoot.id, file: picture.file }),
          key,
        ),
        member,
        meanings,
      )
  }
}

pub fn ask(tree: Vocabulary, shoot: Shoot, decided: Decisions, entry: Entry) -> Question {
  claim result.is_about(tree, shoot, entry)
  claim every group in result.groups {
    group.is_right(tree, shoot, decided, entry.tag.key, result.meanings)
  }

  // Every meaning is offered, and none comes ahead of one that the shoot's other tags are closer
  // to.
  spec offered = tree.possible_meanings(entry.tag.key)
  spec tags = clues.from_tags(tree, shoot, decided, entry.tag.key)
  claim is_permutation(result.meanings.map(meaning => meaning.subject), offered)
  claim every later, second in result.meanings {
    every first in result.meanings[..later] {
      lead = clues.nearness(tree, tags, first.subject, offered)
        - clues.nearness(tree, tags, second.subject, offered)
      lead > 0 or (lead == 0 and first.captions >= second.captions)
    }
  }

  rivals = tree.possible_meanings(entry.tag.key)
  members = entry.pictures.map(picture => read_caption(tree, shoot, entry.tag.key, rivals, picture))
  neighbors = clues.from_tags(tree, shoot, decided, entry.tag.key)
  meanings = rank_meanings(tree, neighbors, rivals, members)

  var by_standing = Map<Standing, Group>()
  for member in members {
    invariant every key, group in by_standing {
      group.standing == key and group.is_right(tree, shoot, decided, entry.tag.key, meanings)
    }

    invariant every _, group in by_standing {
      every each in group.members {
        entry.pictures.has(each.picture) and each.follows_caption(tree, shoot, entry.tag.key)
      }
    }

    edits = decided.edits(shoot.id, shoot.pictures[member.picture].file)
    standing: Standing = match tagging.reading(tree, edits, entry.tag.key) {
      :open => open_standing(member, meanings)
      :subject(id) => :chosen(id)
      :discarded => :discarded
    }

    by_standing.get_or_insert(standing, Group { standing, members: [] }).members.push(member)
  }

  Question { meanings, groups: by_standing.values().sorted_by(group => place(group.standing)) }
}

// Whether a picture's caption disagrees with taking one of its tags for this subject.
pub fn caption_disagrees(
  tree: Vocabulary,
  shoot: Shoot,
  picture: Size,
  key: Str,
  subject: SubjectId,
) -> Bool {
  claim result != caption_agrees(tree, shoot.pictures[picture].caption, key, subject)

  read_caption(tree, shoot, key, tree.possible_meanings(key), picture).disagrees(subject)
}

fn read_caption(
  tree: Vocabulary,
  shoot: Shoot,
  key: Str,
  rivals: [SubjectId],
  picture: Size,
) -> Member {
  proved require rivals == tree.possible_meanings(key)
  claim result.picture == picture and result.follows_caption(tree, shoot, key)

  found = clues.from_caption(tree, shoot.pictures[picture].caption)
  weigh_caption(tree, shoot, picture, found, key, rivals)
}

// Works out what a caption says about one tag, given the phrases that were found in it.
pub fn weigh_caption(
  tree: Vocabulary,
  shoot: Shoot,
  picture: Size,
  found: CaptionClues,
  key: Str,
  rivals: [SubjectId],
) -> Member {
  proved require picture < shoot.pictures.size and rivals == tree.possible_meanings(key)
  proved require identical(found, clues.from_caption(tree, shoot.pictures[picture].caption))
  claim result.picture == picture and result.follows_caption(tree, shoot, key)

  naming = clues.naming(tree, found, key, rivals)
  alternatives = alternatives_in(tree, found, naming, rivals)
  member = Member {
    picture,
    caption: weigh_each(tree, found.scoring, rivals),
    naming,
    alternatives,
  }

  spec caption = shoot.pictures[picture].caption
  prove every id: SubjectId {
    member.support(id) == caption_score(tree, caption, rivals, id)
  }

  prove member.naming.is_empty() != names_a_meaning(tree, caption, key)
  prove every id: SubjectId { member.names(id) == clues.names(tree, caption, key, id) }

  prove every id: SubjectId {
    member.alternatives.has(id) == is_alternative(tree, caption, key, id)
  }

  prove if not names_a_meaning(tree, caption, key) {
    every id: SubjectId {
      member.disagrees(id)
        == (not member.alternatives.has(id)
          and any rival in rivals { member.support(rival) > member.support(id) })
    }
  }

  member
}

fn alternatives_in(
  tree: Vocabulary,
  found: CaptionClues,
  naming: [Naming],
  rivals: [SubjectId],
) -> List<SubjectId> {
  claim every id: SubjectId {
    result.has(id)
      == (not rivals.has(id)
        and (any span in found.outermost { span.clue.subjects == [id] })
        and (naming.is_empty() or any named in naming { is_above(tree, named.meaning, id) }))
  }

  clues.mentioned(found).filter(subject => {
    not rivals.has(subject)
      and (naming.is_empty() or naming.any(named => tree.broader(subject).has(named.meaning)))
  })
}

fn weigh_each(tree: Vocabulary, found: Clues, rivals: [SubjectId]) -> Map<SubjectId, Evidence> {
  claim every id: SubjectId { result.has(id) == rivals.has(id) }
  claim every id, evidence in result { evidence.score == clues.score(tree, found, id, rivals) }

  Map.of(rivals, id => (id, clues.weigh(tree, found, id, rivals)))
}

fn rank_meanings(
  tree: Vocabulary,
  neighbors: Clues,
  rivals: [SubjectId],
  members: [Member],
) -> List<Meaning> {
  claim is_permutation(result.map(meaning => meaning.subject), rivals)
  claim every later, second in result {
    every first in result[..later] {
      lead = clues.nearness(tree, neighbors, first.subject, rivals)
        - clues.nearness(tree, neighbors, second.subject, rivals)
      lead > 0 or (lead == 0 and first.captions >= second.captions)
    }
  }

  var meanings = rivals.map(subject => Meaning {
    subject,
    tags: clues.weigh(tree, neighbors, subject, rivals),
    captions: members.sum(member => member.support(subject)),
  })

  meanings.sort_by(meaning => meaning.rank())
  prove every meaning in meanings {
    meaning.tags.score == clues.score(tree, neighbors, meaning.subject, rivals)
  }

  prove every first in meanings {
    every second in meanings {
      first.tags.score - second.tags.score
        == clues.nearness(tree, neighbors, first.subject, rivals)
          - clues.nearness(tree, neighbors, second.subject, rivals)
    }
  } by {
    clues.scores_follow_nearness(tree, neighbors, first.subject, second.subject, rivals)
  }

  meanings
}

// The other tags decide, and the captions only break a tie.
fn Meaning.rank(self) -> (Int, Int) { (-@tags.score, -@captions) }

fn open_standing(member: Member, meanings: [Meaning]) -> Standing {
  claim if meanings.first() is some(first) {
    (result is :apart(_)) == member.disagrees(first.subject)
  }

  claim if result is :apart(subject) and meanings.any(meaning => member.names(meaning.subject)) {
    member.names(subject)
  }

  // A meaning that's named beats one that isn't, whatever their scores.
  favorite = meanings.min_by(
    meaning => (not member.names(meaning.subject), -member.support(meaning.subject))
  ) else return :together
  if member.disagrees(meanings[0].subject) { :apart(favorite.subject) } else { :together }
}

table place(standing: Standing) -> Int {
  :together  => 0
  :apart(_)  => 1
  :chosen(_) => 2
  :discarded => 3
}

pub fn Standing.is_open(self) -> Bool { self is :together | :apart(_) }

// A subject that isn't one of the tag's meanings gets no score from a caption.
fn Member.support(self, subject: SubjectId) -> Int { @caption.get(subject)?.score else 0 }

fn Member.names(self, subject: SubjectId) -> Bool { @naming.any(named => named.meaning == subject) }

// Returns the caption's words that point to a meaning. A phrase that names it is among them even if
// it scores nothing, as it does when all the other meanings are narrower.
pub fn Member.words_for(self, meaning: SubjectId) -> List<Text> {
  var words = @caption[meaning].words
  for named in @naming {
    if named.meaning == meaning { words.push_unique(named.word) }
  }

  words
}

// Apart from its alternatives, a caption that names any meanings disagrees with every other
// subject. One that names none disagrees with a subject if it points more strongly to another
// meaning.
pub fn Member.disagrees(self, subject: SubjectId) -> Bool {
  claim if @naming.is_empty() and not @alternatives.has(subject) {
    result == any other, evidence in @caption {
      other != subject and evidence.score > (@caption.get(subject)?.score else 0)
    }
  }

  if @alternatives.has(subject) { return false }
  if not @naming.is_empty() { return not @names(subject) }
  @caption.any((_, evidence) => evidence.score > @support(subject))
}

// Returns the meaning to offer for an open group. There's none if the clues leave a tie.
pub fn Question.suggestion(self, standing: Standing) -> SubjectId? {
  // The rest of the shoot is offered the first meaning, and just if the second doesn't tie with it.
  claim if standing is :together and @meanings is [first, second, ..] {
    is_tie = first.tags.score == second.tags.score and first.captions == second.captions
    if is_tie { result is none } else { result == first.subject }
  }

  match standing {
    :together => match @meanings {
      [only] => only.subject
      [first, second, ..] if first.rank() != second.rank() => first.subject
      else => none
    }
    :apart(subject) => subject
    :chosen(_) | :discarded => none
  }
}

// Returns the pictures that a choice of `subject` reaches. Those whose captions disagree with it
// are held back, unless that's all of them, in which case the editor is overruling the captions.
pub fn reach(members: [Member], subject: SubjectId) -> List<Member> {
  claim every member in members { member.disagrees(subject) or result.has(member) }
  claim every member in result { members.has(member) }
  claim result.all(member => not member.disagrees(subject))
    or (members.all(member => member.disagrees(subject)) and result == members)

  claim every picture: Size {
    result.any(member => member.picture == picture) == any member in members {
      member.picture == picture
        and (not member.disagrees(subject) or members.all(each => each.disagrees(subject)))
    }
  }

  agreeing = members.filter(member => not member.disagrees(subject))
  if agreeing.is_empty() { members } else { agreeing }
}
