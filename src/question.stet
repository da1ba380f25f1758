// One tag of one shoot, as it's put to the editor: its meanings in order, and its pictures in
// groups.
import ./batch { Shoot }
import ./caption { Caption, Verdict }
import ./clues { Clues, Evidence }
import ./decisions { Decisions, PictureId }
import ./queue { Entry }
import ./tagging
import ./vocabulary { SubjectId, Vocabulary }

// `captions` is the total score that a meaning gets from the captions.
pub data Meaning { subject: SubjectId, tags: Evidence, captions: Int }

// A picture, by its position in the shoot, and what its caption says about the tag.
pub data Member { picture: Size, verdict: Verdict }

pub type Standing =
  | together          // open, and the captions don't disagree with the first meaning
  | apart(SubjectId)  // open, and the captions point to this meaning instead
  | chosen(SubjectId)
  | discarded

pub data Group { standing: Standing, members: List<Member> }

// The likeliest meaning is first, and the open groups come before the settled ones.
pub data Question { meanings: List<Meaning>, groups: List<Group> }

// A member is a picture of the shoot, and says what that picture's caption does.
pub spec fn Member.follows_caption(self, tree: Vocabulary, shoot: Shoot, key: Str) -> Bool {
  opaque
  picture = shoot.pictures.get(@picture) else return false
  every subject: SubjectId {
    @verdict.agrees(subject) == Caption(tree, picture.caption).agrees(tree, key, subject)
  }
}

// Each member is one of the entry's pictures.
pub spec fn Question.is_about(self, tree: Vocabulary, shoot: Shoot, entry: Entry) -> Bool {
  every group in @groups {
    every member in group.members {
      entry.pictures.has(member.picture) and member.follows_caption(tree, shoot, entry.tag.key)
    }
  }
}

// An open picture is with the rest just if its caption agrees with the first meaning, and a settled
// one is under what was decided for it.
spec fn Standing.suits(
  self,
  reading: tagging.Reading,
  member: Member,
  meanings: [Meaning],
) -> Bool {
  opaque
  match self {
    :together =>
      reading is :open and (meanings.is_empty() or member.verdict.agrees(meanings[0].subject))
    :apart(_) => reading is :open
      and not meanings.is_empty()
      and not member.verdict.agrees(meanings[0].subject)
    :chosen(id) => reading is :subject(chosen) and chosen == id
    :discarded => reading is :discarded
  }
}

spec fn Group.is_right(
  self,
  tree: Vocabulary,
  shoot: Shoot,
  decided: Decisions,
  key: Str,
  meanings: [Meaning],
) -> Bool {
  every member in @members {
    shoot.pictures.get(member.picture) is some(picture)
      and @standing.suits(
        tagging.reading(
          tree,
          decided.about(PictureId { shoot: shoot.id, file: picture.file }),
          key,
        ),
        member,
        meanings,
      )
  }
}

pub fn ask(tree: Vocabulary, shoot: Shoot, decided: Decisions, entry: Entry) -> Question {
  claim result.is_about(tree, shoot, entry)
  claim every group in result.groups {
    group.is_right(tree, shoot, decided, entry.tag.key, result.meanings)
  }

  // Every meaning is offered, and none comes ahead of one that the shoot's other tags are closer
  // to.
  spec offered = tree.possible_meanings(entry.tag.key)
  spec tags = clues.from_tags(tree, shoot, decided, entry.tag.key)
  claim is_permutation(result.meanings.map(meaning => meaning.subject), offered)
  claim every later, second in result.meanings {
    every first in result.meanings[..later] {
      lead = clues.nearness(tree, tags, first.subject, offered)
        - clues.nearness(tree, tags, second.subject, offered)
      lead > 0 or (lead == 0 and first.captions >= second.captions)
    }
  }

  rivals = tree.possible_meanings(entry.tag.key)
  members = entry.pictures.map(picture => Member(tree, shoot, picture, entry.tag.key))
  neighbors = clues.from_tags(tree, shoot, decided, entry.tag.key)
  meanings = rank_meanings(tree, neighbors, rivals, members)

  var by_standing = Map<Standing, Group>()
  for member in members {
    invariant every key, group in by_standing {
      group.standing == key and group.is_right(tree, shoot, decided, entry.tag.key, meanings)
    }

    invariant every _, group in by_standing {
      every each in group.members {
        entry.pictures.has(each.picture) and each.follows_caption(tree, shoot, entry.tag.key)
      }
    }

    edits = decided.edits(shoot.id, shoot.pictures[member.picture].file)
    standing: Standing = match tagging.reading(tree, edits, entry.tag.key) {
      :open => open_standing(member, meanings)
      :subject(id) => :chosen(id)
      :discarded => :discarded
    }

    by_standing.get_or_insert(standing, Group { standing, members: [] }).members.push(member)
  }

  Question { meanings, groups: by_standing.values().sorted_by(group => place(group.standing)) }
}

fn Member.new(tree: Vocabulary, shoot: Shoot, picture: Size, key: Str) -> Member {
  claim result.picture == picture and result.follows_caption(tree, shoot, key)

  Member { picture, verdict: Caption(tree, shoot.pictures[picture].caption).verdict(tree, key) }
}

fn rank_meanings(
  tree: Vocabulary,
  neighbors: Clues,
  rivals: [SubjectId],
  members: [Member],
) -> List<Meaning> {
  claim is_permutation(result.map(meaning => meaning.subject), rivals)
  claim every later, second in result {
    every first in result[..later] {
      lead = clues.nearness(tree, neighbors, first.subject, rivals)
        - clues.nearness(tree, neighbors, second.subject, rivals)
      lead > 0 or (lead == 0 and first.captions >= second.captions)
    }
  }

  var meanings = rivals.map(subject => Meaning {
    subject,
    tags: clues.weigh(tree, neighbors, subject, rivals),
    captions: members.sum(member => member.verdict.score(subject)),
  })

  meanings.sort_by(meaning => meaning.rank())
  prove every meaning in meanings {
    meaning.tags.score == clues.score(tree, neighbors, meaning.subject, rivals)
  }

  prove every first in meanings {
    every second in meanings {
      first.tags.score - second.tags.score
        == clues.nearness(tree, neighbors, first.subject, rivals)
          - clues.nearness(tree, neighbors, second.subject, rivals)
    }
  } by {
    clues.scores_follow_nearness(tree, neighbors, first.subject, second.subject, rivals)
  }

  meanings
}

// The other tags decide, and the captions only break a tie.
fn Meaning.rank(self) -> (Int, Int) { (-@tags.score, -@captions) }

fn open_standing(member: Member, meanings: [Meaning]) -> Standing {
  claim if meanings.first() is some(first) {
    (result is :apart(_)) != member.verdict.agrees(first.subject)
  }

  claim if result is :apart(subject)
      and meanings.any(meaning => member.verdict.names(meaning.subject)) {
    member.verdict.names(subject)
  }

  // A meaning that's named beats one that isn't, whatever their scores.
  favorite = meanings.min_by(
    meaning => (not member.verdict.names(meaning.subject), -member.verdict.score(meaning.subject))
  ) else return :together
  if member.verdict.agrees(meanings[0].subject) { :together } else { :apart(favorite.subject) }
}

table place(standing: Standing) -> Int {
  :together  => 0
  :apart(_)  => 1
  :chosen(_) => 2
  :discarded => 3
}

pub fn Standing.is_open(self) -> Bool { self is :together | :apart(_) }

// Returns the meaning to offer for an open group. There's none if the clues leave a tie.
pub fn Question.suggestion(self, standing: Standing) -> SubjectId? {
  // The rest of the shoot is offered the first meaning, and just if the second doesn't tie with it.
  claim if standing is :together and @meanings is [first, second, ..] {
    is_tie = first.tags.score == second.tags.score and first.captions == second.captions
    if is_tie { result is none } else { result == first.subject }
  }

  match standing {
    :together => match @meanings {
      [only] => only.subject
      [first, second, ..] if first.rank() != second.rank() => first.subject
      else => none
    }
    :apart(subject) => subject
    :chosen(_) | :discarded => none
  }
}

// Returns the pictures that a choice of `subject` reaches. Those whose captions disagree with it
// are held back, unless that's all of them, in which case the editor is overruling the captions.
pub fn reach(members: [Member], subject: SubjectId) -> List<Member> {
  claim every member in members { not member.verdict.agrees(subject) or result.has(member) }
  claim every member in result { members.has(member) }
  claim result.all(member => member.verdict.agrees(subject))
    or (members.all(member => not member.verdict.agrees(subject)) and result == members)

  claim every picture: Size {
    result.any(member => member.picture == picture) == any member in members {
      member.picture == picture
        and (member.verdict.agrees(subject)
          or members.all(each => not each.verdict.agrees(subject)))
    }
  }

  agreeing = members.filter(member => member.verdict.agrees(subject))
  if agreeing.is_empty() { members } else { agreeing }
}
