// A slow, plain version of the rules in NOTES.md, to compare the program with. It mustn't call the
// program, or a mistake would be in both. A subject is its position in `subjects`.
import random { Rng }

// So few phrases often collide. Some overlap, and some are regular plurals of others.
const phrases: List<Text> = [
  "crane", "cranes", "kite", "heron", "herons", "tower", "tower crane", "old tower",
  "old tower crane", "mist",
]

// Two share a name, and two a photographer.
pub const shoot_ids: List<(Text, Text)> = [("Ann", "Day 1"), ("Bo", "Day 1"), ("Bo", "Day 2")]

pub data Subject { parent: Size?, synonyms: List<Text> }

pub type Reading = open | discarded | subject(Size)

// `captions_then` has the caption that the picture had when each tag was last decided.
pub data Picture {
  shoot: Size,
  file: Text,
  caption: Text,
  tags: List<Text>,
  decided: Map<Text, Reading> = Map(),
  captions_then: Map<Text, Text> = Map(),
  removed: List<Size> = [],
  added: List<Size> = [],
}

// `joined` has each shoot's tags that have had a decision in this run.
pub data Model {
  limit: Int,
  subjects: List<Subject>,
  pictures: List<Picture>,
  joined: Set<(Size, Text)> = Set(),
}

pub data Ranked { subject: Size, tags: Int, captions: Int }

pub type Standing = together | apart(Size) | chosen(Size) | discarded

pub fn Model.draw(edit rng: Rng) -> Model {
  var model = Model { limit: rng.between(1, 8), subjects: [], pictures: [] }
  for _ in 0..rng.between(3, 12) {
    parent = model.draw_parent(edit rng)
    model.subjects.push(Subject { parent, synonyms: rng.sample(phrases, rng.below(3)) })
  }

  for shoot in 0..shoot_ids.size {
    for at in 0..rng.between(1, 4) {
      caption = draw_caption(edit rng)
      tags = rng.sample(phrases.first_items(6), rng.below(5))
      model.pictures.push(Picture { shoot, file: "{at}.jpg", caption, tags })
    }
  }

  model
}

fn draw_caption(edit rng: Rng) -> Text { rng.sample(phrases, rng.below(4)).join(" ") }

fn single_spaced(caption: Str) -> Text { caption.words().list().join(" ") }

// As in a later batch, some pictures get another caption, and some only other spacing.
pub fn Model.recaption(edit self, edit rng: Rng) {
  for edit picture in @pictures {
    match rng.below(4) {
      0 => picture.caption = draw_caption(edit rng)
      1 => picture.caption = " {picture.caption.replace(" ", "  ")}"
      else => {}
    }
  }
}

fn Picture.decide(edit self, tag: Str, decision: Reading) {
  @decided[tag] = decision
  @captions_then[tag] = @caption
}

// An outline can go on below any subject of its latest branch, or start a new one.
pub fn Model.draw_parent(self, edit rng: Rng) -> Size? {
  branch = if @subjects.is_empty() { List<Size>() } else { @path(@subjects.size - 1) }
  if rng.chance(0.2) { none } else { rng.choice(branch) }
}

pub fn name(subject: Size) -> Text { "Subject {subject}" }

pub fn Model.vocabulary_text(self) -> Text {
  var text = "limit: {@limit}\n"
  for at, subject in @subjects {
    text.add("{"  ".repeat(@path(at).size - 1)}{name(at)} = {subject.synonyms.join(", ")}\n")
  }

  text
}

pub fn Model.pictures_text(self) -> Text {
  var text = "photographer,shoot,file,caption,tags\n"
  for picture in @pictures {
    (photographer, shoot) = shoot_ids[picture.shoot]
    text.add("{photographer},{shoot},{picture.file},{picture.caption},{picture.tags.join(";")}\n")
  }

  text
}

// The subjects from the top of the tree down to this one.
fn Model.path(self, subject: Size) -> List<Size> {
  if @subjects[subject].parent is some(parent) { @path(parent) + [subject] } else { [subject] }
}

fn Model.shared_levels(self, first: Size, second: Size) -> Size {
  var levels: Size = 0
  while @path(first).get(levels) is some(above) and @path(second).get(levels) == above {
    levels += 1
  }

  levels
}

// In a caption or a synonym, a word may end in one of these.
const stops = ascii_set(".?!;")

// A word may also be in parentheses.
const marks = ascii_set(".?!;()")

fn bare(phrase: Str) -> Text { phrase.words().map(word => word.trim_chars(marks)).join(" ") }

fn is_either_form(synonym: Str, phrase: Str) -> Bool {
  bare(synonym).trim_suffix("s") == phrase.trim_suffix("s")
}

fn Model.meanings(self, phrase: Str) -> List<Size> {
  List
    .filled_by(@subjects.size, at => Size(at))
    .filter(at => @subjects[at].synonyms.any(synonym => bare(synonym) == phrase))
}

// Every subject that has the phrase in the singular or the plural, in the vocabulary's order.
fn Model.guesses(self, phrase: Str) -> List<Size> {
  List
    .filled_by(@subjects.size, at => Size(at))
    .filter(at => @subjects[at].synonyms.any(synonym => is_either_form(synonym, phrase)))
}

fn Model.is_asked(self, tag: Str) -> Bool { @guesses(tag).size != 1 or @meanings(tag).is_empty() }

fn Model.reading(self, picture: Picture, tag: Str) -> Reading {
  if picture.decided.get(tag) is some(decided) { return decided }
  if @is_asked(tag) { :open } else { :subject(@guesses(tag)[0]) }
}

pub fn Model.pictures_of(self, shoot: Size) -> List<Picture> {
  @pictures.filter(picture => picture.shoot == shoot)
}

// Each shoot's tags that need the editor: the ambiguous ones, and those with no meaning last.
pub fn Model.queue(self) -> List<(Size, Text)> {
  var queue = List<(Size, Text)>()
  for shoot in 0..shoot_ids.size {
    tags = Set.of(@pictures_of(shoot).flat_map(picture => picture.tags)).keys()
    for kind in [2, 1, 0] {
      for tag in tags {
        is_listed = @is_asked(tag) or @joined.has((shoot, tag))
        if is_listed and min(@guesses(tag).size, 2) == kind { queue.push((shoot, tag)) }
      }
    }
  }

  queue
}

// A subject is taken from a tag if the caption has changed since it was given, and now disagrees.
// Returns on how many pictures that happened.
pub fn Model.restart(edit self) -> Int {
  var count = 0
  for at, picture in copy @pictures {
    for tag, caption in picture.captions_then {
      if picture.decided.get(tag) is some(:subject(subject))
          and single_spaced(caption) != single_spaced(picture.caption)
          and not @agrees(picture.caption, tag, subject) {
        _ = @pictures[at].decided.swap_remove(tag)
      }
    }

    if @pictures[at] != picture { count += 1 }
  }

  @joined = Set()
  @join_decided()
  count
}

fn Model.join_decided(edit self) {
  for picture in @pictures {
    for tag, _ in picture.decided { _ = @joined.add((picture.shoot, tag)) }
  }
}

// A clue is the subjects that a tag or a phrase may stand for.
fn Model.tag_clues(self, shoot: Size, asked: Str) -> List<List<Size>> {
  var clues = List<List<Size>>()
  for picture in @pictures_of(shoot) {
    for tag in picture.tags.filter(tag => tag != asked) {
      subjects: List<Size> = match @reading(picture, tag) {
        :open => @guesses(tag)
        :discarded => []
        :subject(subject) => [subject]
      }

      clues.push(subjects.filter(subject => not picture.removed.has(subject)))
    }

    for subject in picture.added {
      if not picture.removed.has(subject) { clues.push([subject]) }
    }
  }

  clues
}

// A phrase of the vocabulary, and the positions of the caption's words that it covers. It's
// ordinary if some spelling of it has no parentheses.
type Span { phrase: Text, start: Int, end: Int, is_ordinary: Bool }

fn Span.positions(self) -> List<Int> { List.filled_by(@end - @start, at => @start + at) }

fn has_stop(word: Str) -> Bool { word.find_in(stops) is not none }

fn Model.spans(self, caption: Str) -> List<Span> {
  words = caption.words().list()
  synonyms = @subjects.flat_map(subject => subject.synonyms)
  var spans = List<Span>()
  for start in 0..words.size {
    for end in start + 1..=words.size {
      phrase = bare(words[start..end].join(" "))
      spellings = synonyms.filter(synonym => is_either_form(synonym, phrase))
      var is_phrase = not spellings.is_empty()
      for at, word in words[start..end - 1] {
        if has_stop(word) and not spellings.any(spelling => has_stop(spelling.words().list()[at])) {
          is_phrase = false
        }
      }

      is_ordinary = spellings.any(spelling => not spelling.has('('))
      if is_phrase { spans.push(Span { phrase, start, end, is_ordinary }) }
    }
  }

  spans
}

// Reads from the left, taking the longest phrase each time. One that's repeated counts once.
fn Model.caption_clues(self, caption: Str) -> List<List<Size>> {
  var found = Set<Text>(), rest = @spans(caption)
  while rest.min_by(span => (span.start, -span.end)) is some(next) {
    _ = found.add(next.phrase)
    rest = rest.filter(span => span.start >= next.end)
  }

  found.keys().map(phrase => @guesses(phrase))
}

// A clue scores two for each level by which it's closer to this meaning than to the farthest, or
// one if it's ambiguous.
fn Model.score(self, clues: [List<Size>], meaning: Size, rivals: [Size]) -> Int {
  if not rivals.has(meaning) { return 0 }

  var score = 0
  for clue in clues {
    if clue.is_empty() or clue.count(subject => rivals.has(subject)) >= 2 { continue }
    levels = rivals.map(
      rival => clue.map(subject => @shared_levels(subject, rival)).sorted()[clue.size - 1]
    )
    lead = levels[rivals.find(meaning) else panic("it's a rival")] - levels.sorted()[0]
    score += if clue.size == 1 { 2 * lead } else { lead }
  }

  score
}

fn Model.caption_score(self, caption: Str, tag: Str, meaning: Size) -> Int {
  @score(@caption_clues(caption), meaning, @guesses(tag))
}

// Each phrase that stands for one subject alone, and isn't wholly inside a longer one.
fn Model.mentions(self, caption: Str) -> List<(Span, Size)> {
  spans = @spans(caption)
  var mentions = List<(Span, Size)>()
  for span in spans {
    is_inside =
      spans.any(other => other != span and other.start <= span.start and span.end <= other.end)
    if not is_inside and @guesses(span.phrase) is [only] { mentions.push((span, only)) }
  }

  mentions
}

fn has_tag(phrase: Str, tag: Str) -> Bool {
  words = phrase.words().list()
  for start in 0..words.size {
    for end in start + 1..=words.size {
      if is_either_form(words[start..end].join(" "), tag) { return true }
    }
  }

  false
}

// A phrase names its own subject, or if it has the tag in it, the nearest meaning above that. One
// that isn't ordinary names nothing if it shares a word with an ordinary one that names a meaning.
pub fn Model.named(self, caption: Str, tag: Str) -> List<Size> {
  if @guesses(tag).size < 2 { return [] }
  var candidates = List<(Span, Size)>()
  for (span, subject) in @mentions(caption) {
    meaning = @path(subject).filter(above => @guesses(tag).has(above)).last() else continue
    if meaning == subject or has_tag(span.phrase, tag) { candidates.push((span, meaning)) }
  }

  var taken = Set<Int>(), named = Set<Size>()
  for (span, _) in candidates {
    if span.is_ordinary { taken.extend(span.positions()) }
  }

  for (span, meaning) in candidates {
    if span.is_ordinary or not span.positions().any(at => taken.has(at)) { _ = named.add(meaning) }
  }

  @guesses(tag).filter(meaning => named.has(meaning))
}

pub fn Model.agrees(self, caption: Str, tag: Str, subject: Size) -> Bool {
  named = @named(caption, tag)
  if not @guesses(tag).has(subject) and @mentions(caption).any(mention => mention.1 == subject) {
    return named.is_empty() or named.any(meaning => @path(subject).has(meaning))
  }

  if not named.is_empty() { return named.has(subject) }
  score = @caption_score(caption, tag, subject)
  @guesses(tag).all(rival => @caption_score(caption, tag, rival) <= score)
}

pub fn Model.ranking(self, shoot: Size, tag: Str) -> List<Ranked> {
  tagged = @pictures_of(shoot).filter(picture => picture.tags.has(tag))
  ranking = @guesses(tag).map(subject => Ranked {
    subject,
    tags: @score(@tag_clues(shoot, tag), subject, @guesses(tag)),
    captions: tagged.sum(picture => @caption_score(picture.caption, tag, subject)),
  })

  ranking.sorted_by(meaning => (-meaning.tags, -meaning.captions))
}

fn Model.standing(self, picture: Picture, tag: Str, ranking: [Size]) -> Standing {
  match @reading(picture, tag) {
    :subject(subject) => return :chosen(subject)
    :discarded => return :discarded
    :open => {}
  }

  if ranking.is_empty() or @agrees(picture.caption, tag, ranking[0]) { return :together }
  named = @named(picture.caption, tag)
  candidates = ranking.filter(meaning => named.is_empty() or named.has(meaning))
  :apart(candidates.sorted_by(meaning => -@caption_score(picture.caption, tag, meaning))[0])
}

table order(standing: Standing) -> Int {
  :together  => 0
  :apart(_)  => 1
  :chosen(_) => 2
  :discarded => 3
}

// Each group has its pictures' positions in the shoot.
pub fn Model.groups(self, shoot: Size, tag: Str) -> List<(Standing, List<Size>)> {
  ranking = @ranking(shoot, tag).map(meaning => meaning.subject)
  var groups = Map<Standing, List<Size>>()
  for at, picture in @pictures_of(shoot) {
    if picture.tags.has(tag) {
      groups.get_or_insert(@standing(picture, tag, ranking), []).push(at)
    }
  }

  groups.entry_list().sorted_by(group => order(group.key)).map(group => (group.key, group.value))
}

pub fn Model.suggestion(self, shoot: Size, tag: Str, standing: Standing) -> Size? {
  if standing is :apart(subject) { return subject }
  if standing is not :together { return none }
  ranking = @ranking(shoot, tag)
  best = try ranking.first()
  ties = ranking.count(other => other.tags == best.tags and other.captions == best.captions)
  if ties == 1 { best.subject } else { none }
}

// `selected` has positions in the shoot.
pub fn Model.decide(edit self, shoot: Size, tag: Str, selected: [Size], decision: Reading) {
  pictures = @pictures_of(shoot)
  var reached = copy selected
  if decision is :subject(subject) {
    agreeing = selected.filter(at => @agrees(pictures[at].caption, tag, subject))
    if not agreeing.is_empty() { reached = agreeing }
  }

  for edit picture in @pictures {
    if picture.shoot == shoot and reached.any(at => pictures[at].file == picture.file) {
      if decision is :open {
        _ = picture.decided.swap_remove(tag)
      } else {
        picture.decide(tag, decision)
      }
    }
  }
}

pub fn Model.is_open(self, shoot: Size, tag: Str) -> Bool {
  @pictures_of(shoot).any(picture => picture.tags.has(tag) and @reading(picture, tag) is :open)
}

pub data Earlier { answer: Reading, count: Int, is_from_this_shoot: Bool }

// The answer that the most pictures of this shoot have, or of all shoots if this one has none.
pub fn Model.earlier(self, shoot: Size, tag: Str) -> Earlier? {
  own = @pictures_of(shoot).filter_map(picture => picture.decided.get(tag))
  answers = if own.is_empty() {
    @pictures.filter_map(picture => picture.decided.get(tag))
  } else {
    own
  }

  for answer in answers {
    count = answers.count(each => each == answer)
    if answers.all(other => other == answer or answers.count(each => each == other) < count) {
      return Earlier { answer, count, is_from_this_shoot: not own.is_empty() }
    }
  }

  none
}

// Returns how many pictures got the earlier answer.
pub fn Model.repeat(edit self, shoot: Size, tag: Str) -> Int {
  answer = (@earlier(shoot, tag) else return 0).answer
  var count = 0
  for at, picture in copy @pictures {
    if picture.shoot != shoot or not picture.tags.has(tag) { continue }
    if @reading(picture, tag) is not :open { continue }
    if answer is :subject(subject) and not @agrees(picture.caption, tag, subject) { continue }
    @pictures[at].decide(tag, answer)
    count += 1
  }

  count
}

// An addition is one more settled tag, after the photographer's.
fn Model.tagged(self, picture: Picture) -> List<Size> {
  var tagged = List<Size>()
  for tag in picture.tags {
    if @reading(picture, tag) is :subject(subject) { tagged.push(subject) }
  }

  tagged + picture.added
}

// All of a picture's keywords in order, including any that are over the limit.
pub fn Model.keywords(self, picture: Picture) -> List<Size> {
  tagged = @tagged(picture)
  due = Set.of(tagged.filter(tag => not picture.removed.has(tag)).flat_map(tag => @path(tag)))
    .keys()
    .filter(subject => not picture.removed.has(subject))

  due.sorted_by(subject => {
    is_general = due.any(other => other != subject and @path(other).has(subject))
    first_below = tagged.find_where(tag => @path(tag).has(subject)) else panic("a tag supports it")
    (is_general, -@path(subject).size, tagged.find(subject) else (tagged.size + first_below))
  })
}

pub fn Model.export_rows(self) -> List<List<Text>> {
  @pictures.map(picture => {
    (photographer, shoot) = shoot_ids[picture.shoot]
    keywords = @keywords(picture).first_items(@limit).map(subject => name(subject))
    caption = single_spaced(picture.caption)
    row: List<Text> = [photographer, shoot, picture.file, caption, keywords.join("; ")]
    row
  })
}

// Each subject of a shoot, with how many pictures export it, have it over the limit and had it
// removed.
pub fn Model.counts(self, shoot: Size) -> List<(Size, [Int; 3])> {
  pictures = @pictures_of(shoot)
  keywords = pictures.map(picture => @keywords(picture))
  var counts = List<(Size, [Int; 3])>()
  for subject in 0..@subjects.size {
    exported: Int = keywords.count(all => all.find(subject) is some(at) and at < @limit)
    over: Int = keywords.count(all => all.find(subject) is some(at) and at >= @limit)
    removed: Int = pictures.count(picture => picture.removed.has(subject))
    if exported + over + removed > 0 { counts.push((subject, [exported, over, removed])) }
  }

  counts
}

pub type Correction = remove(Size) | restore(Size) | add(Size) | change(Size, Size)

// How many pictures changed, on how many the limit now cuts a keyword that was going out, and the
// files that were left out.
pub data Report { changed: Int = 0, cut: Int = 0, left_out: List<Text> = [] }

fn Model.tags_for(self, picture: Picture, subject: Size) -> List<Text> {
  picture.tags.filter(tag => @reading(picture, tag) == :subject(subject))
}

// What a picture becomes if nothing leaves it out.
fn Model.corrected(self, picture: Picture, correction: Correction) -> Picture {
  var after = copy picture
  match correction {
    :remove(subject) => if @keywords(picture).has(subject) { after.removed.push(subject) }
    :restore(subject) => after.removed.retain(other => other != subject)
    :add(subject) => {
      if not @tagged(picture).has(subject) { after.added.push(subject) }
      after.removed.retain(other => other != subject)
    }
    :change(from, to) => if from != to
        and @keywords(picture).has(from)
        and @tagged(picture).has(from) {
      for tag in @tags_for(picture, from) { after.decide(tag, :subject(to)) }
      after.added.clear()
      for subject in picture.added {
        after.added.push_unique(if subject == from { to } else { subject })
      }

      after.removed.retain(other => other != to)
    }
  }

  after
}

fn Model.leaves_out(self, picture: Picture, correction: Correction) -> Bool {
  match correction {
    :remove(_) | :restore(_) => false
    :add(subject) => picture.removed.has(subject) or picture.tags.any(tag => {
      @guesses(tag).size > 1
        and @guesses(tag).has(subject)
        and if picture.decided.has(tag) {
          picture.decided[tag] != :subject(subject)
        } else {
          not @agrees(picture.caption, tag, subject)
        }
    })
    :change(from, to) => picture.removed.has(to)
      or not @tags_for(picture, from).all(tag => @agrees(picture.caption, tag, to))
  }
}

// `only` is a position in `pictures`, if the correction is for that one alone.
pub fn Model.correct(edit self, shoot: Size, only: Size?, correction: Correction) -> Report {
  var report = Report {}
  for at, picture in copy @pictures {
    after = @corrected(picture, correction)
    if picture.shoot != shoot or (only is not none and only != at) or after == picture { continue }
    if only is none and @leaves_out(picture, correction) {
      report.left_out.push(picture.file)
      continue
    }

    report.changed += 1
    going_out = @keywords(picture).first_items(@limit)
    if going_out.any(subject => @keywords(after).find(subject) is some(place) and place >= @limit) {
      report.cut += 1
    }

    @pictures[at] = after
  }

  @join_decided()
  report
}
