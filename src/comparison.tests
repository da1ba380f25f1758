// Compares the program with the plain rules in model.tests, on drawn vocabularies, shoots and keys.
import json
import random { Rng }
import ./app { App }
import ./batch
import ./caption { Caption }
import ./correction { Correction }
import ./decisions { Decisions }
import ./earlier { Earlier }
import ./export
import ./fixtures { decide, rows_in, subject, with_invisibles }
import ./model { Model, Ranked }
import ./outline
import ./question
import ./review { Review }

fn app_for(plain: Model, take decided: Decisions) -> App {
  tree = outline.parse(plain.vocabulary_text())
  App.new(Review.new(tree, batch.parse(plain.pictures_text()), decided))
}

fn plain_standing(standing: question.Standing) -> model.Standing {
  match standing {
    :together => :together
    :apart(id) => :apart(Size(Int(id)))
    :chosen(id) => :chosen(Size(Int(id)))
    :discarded => :discarded
  }
}

fn plain_earlier(found: Earlier) -> model.Earlier {
  answer: model.Reading = match found.answer {
    :subject(id) => :subject(Size(Int(id)))
    :discarded => :discarded
  }

  model.Earlier { answer, count: found.count, is_from_this_shoot: found.source is :this_shoot }
}

// Compares the meanings, scores, groups, suggestions and earlier answer that are on the screen.
fn expect_same_question(app: App, plain: Model) {
  (shoot, tag) = plain.queue().get(app.queue.entry) else return
  expect plain.ranking(shoot, tag) == app.queue.asked.meanings.map(meaning => Ranked {
    subject: Size(Int(meaning.subject)),
    tags: meaning.tags.score,
    captions: meaning.captions,
  })

  expect plain.groups(shoot, tag) == app.queue.asked.groups.map(group => {
    (plain_standing(group.standing), group.members.map(member => member.picture))
  })

  for group in app.queue.asked.groups {
    expect plain.suggestion(shoot, tag, plain_standing(group.standing))
      == app.queue.asked.suggestion(group.standing).map(id => Size(Int(id)))
  }

  offered = if plain.is_open(shoot, tag) { plain.earlier(shoot, tag) } else { none }
  expect app.queue.earlier_answer.map(found => plain_earlier(found)) == offered
}

fn expect_same_counts(app: App, plain: Model) {
  expect plain.counts(app.shoot.position) == app.shoot.tallies.map(tally => {
    counts: [Int; 3] = [tally.count(:kept), tally.count(:cut), tally.count(:removed)]
    (Size(Int(tally.subject)), counts)
  })
}

fn expect_same_export(app: App, plain: Model) {
  expect rows_in(export.to_csv(app.work.tree, app.work.shoots, app.work.decided))
    == plain.export_rows()
}

// The export alone can't tell an open tag from a discarded one.
fn expect_same_answers(app: App, plain: Model) {
  for at, picture in plain.pictures {
    expect picture.decided == Map.of_pairs(app.work.edits(at).choices.map((tag, choice) => {
      answer: model.Reading = match choice {
        :meaning(name) => :subject(Size(Int(subject(app.work.tree, name))))
        :discarded => :discarded
      }

      (tag, answer)
    }))
  }
}

test "the queue, scores, ranking and groups match a plain model's, in any vocabulary" (seed: u64) {
  var rng = random.new(seed)
  plain = Model.draw(edit rng)
  var app = app_for(plain, Decisions.new())
  expect app.work.entries.map(entry => (entry.shoot, entry.tag.text)) == plain.queue()
  for entry in 0..app.work.entries.size {
    app.go_to(entry)
    expect_same_question(app, plain)
  }
}

test "files that look the same are reviewed the same, whatever is in them that doesn't show" (
  seed: u64,
) {
  var rng = random.new(seed)
  plain = Model.draw(edit rng)
  var marked = copy plain
  for edit picture in marked.pictures {
    picture.caption = with_invisibles(picture.caption, edit rng)
    for edit tag in picture.tags { tag = with_invisibles(tag, edit rng) }
  }

  (headings, rows) = marked.pictures_text().cut('\n')
  shoots = batch.parse("{with_invisibles(headings, edit rng)}\n{rows else ""}")
  tree = outline.parse(with_invisibles(plain.vocabulary_text() + "  \n# A comment\n", edit rng))
  expect tree.subjects.size == plain.subjects.size

  var app = App.new(Review.new(tree, shoots, Decisions.new()))
  expect app.work.entries.map(entry => (entry.shoot, entry.tag.key)) == plain.queue()
  for entry in 0..app.work.entries.size {
    app.go_to(entry)
    expect_same_question(app, plain)
  }
}

type Action =
  | accept
  | choose
  | discard
  | reopen
  | repeat
  | remove_or_restore
  | look
  | correct
  | undo
  | restart

// Selects any row of any entry, and acts on it in both. Returns whether that's a step to undo.
fn act_in_queue(edit app: App, edit plain: Model, action: Action, edit rng: Rng) -> Bool {
  if plain.queue().is_empty() { return false }
  if app.screen is :shoot { app.toggle_shoot() }
  if app.screen is :pictures { app.switch_screen() }

  // Often it stays on the entry that the last action left it on.
  if rng.chance(0.5) { app.go_to(rng.below(plain.queue().size)) }
  if rng.chance(0.3) { app.toggle_expanded() }
  expect_same_question(app, plain)

  app.select_row(rng.below(app.queue.rows.size))
  row = app.queue.rows[app.queue.row]
  (shoot, tag) = plain.queue()[app.queue.entry]
  (standing, members) = plain.groups(shoot, tag)[row.group]
  selected: List<Size> = if row.member is some(at) { [members[at]] } else { members }

  decision: model.Reading = match action {
    :accept => {
      app.accept_suggestion()
      :subject(plain.suggestion(shoot, tag, standing) else return false)
    }
    :choose => {
      offered = rng.choice(plain.ranking(shoot, tag))?.subject
      chosen: Size = if offered is some(meaning) and rng.chance(0.7) {
        meaning
      } else {
        rng.below(plain.subjects.size)
      }

      app.choose(subject(app.work.tree, model.name(chosen)))
      :subject(chosen)
    }
    :discard => {
      app.discard()
      :discarded
    }
    :reopen => {
      app.reopen()
      if standing is :together | :apart(_) { return false }
      :open
    }
    :repeat => return repeat_in_both(edit app, edit plain)
    else => panic("that isn't done in the queue")
  }

  plain.decide(shoot, tag, selected, decision)
  true
}

fn repeat_in_both(edit app: App, edit plain: Model) -> Bool {
  (shoot, tag) = plain.queue()[app.queue.entry]
  answer = plain.earlier(shoot, tag)?.answer
  app.repeat_answer()
  count = plain.repeat(shoot, tag)
  if count == 0 {
    expect app.notice.starts_with("Nothing changed: ")
    return false
  }

  name = if answer is some(:subject(chosen)) { model.name(chosen) } else { "discarded" }
  expect app.notice.contains("“{tag}” is {name} on {count.with_noun("picture")} of ")
  true
}

fn go_to_picture(edit app: App, picture: Size) {
  if app.screen is :shoot { app.toggle_shoot() }
  if app.screen is :queue { app.switch_screen() }
  app.pictures.select(picture)
}

// The same for any line of any picture's keywords.
fn act_on_keyword(edit app: App, edit plain: Model, edit rng: Rng) -> Bool {
  go_to_picture(edit app, rng.below(plain.pictures.size))
  lines = plain.keywords(plain.pictures[app.pictures.picture])
    + plain.pictures[app.pictures.picture].removed
  expect app.work.keyword_lines(app.pictures.picture).map(line => Size(Int(line.subject))) == lines

  app.pictures.keyword = rng.below(max(lines.size, 1))
  line = lines.get(app.pictures.keyword)
  app.remove_or_restore()
  keyword = line else return false
  edit removed = plain.pictures[app.pictures.picture].removed
  if removed.has(keyword) {
    removed.retain(other => other != keyword)
  } else {
    removed.push(keyword)
  }

  true
}

// The same for any correction of any shoot, or of one of its pictures.
fn act_on_shoot(edit app: App, edit plain: Model, edit rng: Rng) -> Bool {
  at: Size = rng.below(plain.pictures.size)
  shoot = plain.pictures[at].shoot
  only: Size? = if rng.chance(0.3) { at } else { none }
  if only is none { app.go_to_shoot(shoot) } else { go_to_picture(edit app, at) }

  picked: Size = rng.below(plain.subjects.size)
  listed = rng.choice(plain.counts(shoot))?.0 else picked
  selected = subject(app.work.tree, model.name(listed))
  found = subject(app.work.tree, model.name(picked))
  (wanted, plainly): (Correction, model.Correction) = match rng.below(7) {
    0 if only is none => (:remove(selected), :remove(listed))
    1 if only is none => (:restore(selected), :restore(listed))
    2 | 3 => (:add(found), :add(picked))
    else => (:change(selected, found), :change(listed, picked))
  }

  app.correct(wanted)
  expected = plain.correct(shoot, only, plainly)
  expect_report(app.notice, expected)
  expected.changed > 0
}

fn expect_report(notice: Str, expected: model.Report) {
  expect notice.starts_with("{expected.changed.with_noun("picture")} changed.")
  expect notice.contains("limit") == (expected.cut > 0)
  expect expected.cut == 0 or notice.contains("cuts a keyword on {expected.cut} picture")
  expect notice.contains("left out") != expected.left_out.is_empty()
  count = expected.left_out.size.with_noun("was", "were")
  expect expected.left_out.is_empty()
    or notice.contains(" {count} left out: {expected.left_out.join(", ")}.")
}

// Saves the decisions, and starts both again with some other captions.
fn restart_both(edit app: App, edit plain: Model, edit rng: Rng) {
  plain.recaption(edit rng)
  app = app_for(plain, json.decode_saved<Decisions>(json.encode(app.work.decided)))
  count = plain.restart()
  expect_same_answers(app, plain)
  expect if count == 0 {
    app.notice.is_empty()
  } else {
    app.notice.starts_with("Reopened {count.with_noun("picture")} ")
  }
}

test "over many batches, new captions reopen just the choices that the model says" (seed: u64) {
  var rng = random.new(seed)
  var plain = Model.draw(edit rng)
  var app = app_for(plain, Decisions.new())
  for _ in 0..5 {
    for action in [Action.choose, :accept, :repeat, :choose, :discard, :choose, :repeat] {
      _ = act_in_queue(edit app, edit plain, action, edit rng)
    }

    for _ in 0..3 { _ = act_on_shoot(edit app, edit plain, edit rng) }
    restart_both(edit app, edit plain, edit rng)
    expect_same_export(app, plain)
  }
}

test "whatever the editor does, the screen and the export match a plain model's" (seed: u64) {
  var rng = random.new(seed)
  var plain = Model.draw(edit rng), past = List<Model>()
  var app = app_for(plain, Decisions.new())
  for _ in 0..35 {
    before = plain
    action: Action = if rng.chance(0.25) {
      :correct
    } else {
      Action.all[rng.below(Action.all.size)]
    }

    match action {
      :accept | :choose | :discard | :reopen | :repeat => if act_in_queue(
        edit app,
        edit plain,
        action,
        edit rng,
      ) {
        past.push(before)
      }
      :remove_or_restore => if act_on_keyword(edit app, edit plain, edit rng) { past.push(before) }
      :look => app.go_to_shoot(rng.below(model.shoot_ids.size))
      :correct => if act_on_shoot(edit app, edit plain, edit rng) { past.push(before) }
      :undo => for _ in 0..rng.between(1, 3) {
        app.undo()
        if past.pop() is some(previous) { plain = previous }
      }
      :restart => {
        restart_both(edit app, edit plain, edit rng)
        past.clear()
      }
    }

    if app.screen is :queue { expect_same_question(app, plain) }
    if app.screen is :shoot { expect_same_counts(app, plain) }
    expect app.work.entries.map(entry => (entry.shoot, entry.tag.text)) == plain.queue()
    expect app.work.is_open == plain.queue().map(((shoot, tag)) => plain.is_open(shoot, tag))
    expect_same_export(app, plain)
  }
}

test "among many saved answers, p and its undo match a plain model's on every tag" (seed: u64) {
  var rng = random.new(seed), decided = Decisions.new()
  var plain = Model.draw(edit rng)
  work = app_for(plain, decided).work
  for at, edit picture in plain.pictures {
    for tag in picture.tags.filter(_ => rng.chance(0.5)) {
      chosen: Size = rng.below(3)
      (answer, choice): (model.Reading, decisions.Choice) = if rng.chance(0.25) {
        (:discarded, :discarded)
      } else {
        (:subject(chosen), :meaning(model.name(chosen)))
      }

      picture.decided[tag] = answer
      place = work.places[at]
      decide(edit decided, work.shoots[place.shoot], [place.picture], :choose(tag, choice))
    }
  }

  _ = plain.restart()
  var app = app_for(plain, decided), past = List<Model>()
  for entry in 0..app.work.entries.size {
    app.go_to(entry)
    app.select_row(rng.below(app.queue.rows.size))
    expect_same_question(app, plain)
    before = plain
    if repeat_in_both(edit app, edit plain) { past.push(before) }
    expect_same_answers(app, plain)
  }

  for before in reverse past {
    app.undo()
    expect_same_answers(app, before)
  }
}

// So few words make phrases that overlap and nest all the time. Some are in parentheses, and some
// end in one of `stops`.
fn draw_words(edit rng: Rng, most: Int, stops: Str) -> Text {
  words = ["paper", "tower", "kite", "kites"]
  var drawn = List<Text>()
  for _ in 0..rng.between(1, most) {
    var word = Text(words[rng.below(words.size)])
    if rng.chance(0.2) { word = "({word})" }
    stop = Char(stops[rng.below(stops.size)])
    drawn.push(if rng.chance(0.25) { "{word}{stop}" } else { word })
  }

  drawn.join(" ")
}

test "captions are read as the model reads them, however their phrases are tangled" (seed: u64) {
  var rng = random.new(seed), plain = Model { limit: 9, subjects: [], pictures: [] }
  for at in 0..5 {
    plain.subjects.push(model.Subject {
      parent: none,
      synonyms: ["crane", draw_words(edit rng, 3, ".?!")],
    })

    caption = draw_words(edit rng, 7, ".?!;")
    plain.pictures.push(model.Picture { shoot: 0, file: "{at}", caption, tags: ["crane"] })
  }

  app = app_for(plain, Decisions.new())
  expect_same_question(app, plain)
  for member in app.queue.asked.groups.flat_map(group => group.members) {
    named = plain.named(plain.pictures[member.picture].caption, "crane")
    for at in 0..plain.subjects.size {
      expect member.verdict.names(subject(app.work.tree, model.name(at))) == named.has(at)
    }
  }
}

test "in any tree, a caption agrees with just the subjects that the model says" (seed: u64) {
  var rng = random.new(seed), plain = Model { limit: 9, subjects: [], pictures: [] }
  tag = ["kite", "kites", "paper kite"][rng.below(3)]
  for at in 0..8 {
    var synonyms: List<Text> = [draw_words(edit rng, 3, ".?!")]
    if rng.chance(0.4) { synonyms.push(tag) }
    plain.subjects.push(model.Subject { parent: plain.draw_parent(edit rng), synonyms })

    caption = draw_words(edit rng, 7, ".?!;")
    plain.pictures.push(model.Picture { shoot: 0, file: "{at}", caption, tags: [tag] })
  }

  app = app_for(plain, Decisions.new())
  expect_same_question(app, plain)
  for at, picture in plain.pictures {
    caption = app.work.picture(at).caption
    verdict = Caption(app.work.tree, caption).verdict(app.work.tree, tag)
    for chosen in 0..plain.subjects.size {
      id = subject(app.work.tree, model.name(chosen))
      expect verdict.agrees(id) == plain.agrees(picture.caption, tag, chosen)
    }
  }
}

test "the notice after reopening says what became of the tag, in any vocabulary" (seed: u64) {
  var rng = random.new(seed), decided = Decisions.new()
  plain = Model.draw(edit rng)
  for shoot in batch.parse(plain.pictures_text()) {
    for at, picture in shoot.pictures {
      for tag in picture.tags {
        decide(edit decided, shoot, [at], :choose(tag.key, :discarded))
      }
    }
  }

  var app = app_for(plain, decided)
  for entry in 0..app.work.entries.size {
    app.go_to(entry)
    app.reopen()
    expect app.notice.contains("reopened") == app.work.is_open[entry]
    if app.queue.asked.groups[0].standing is :chosen(id) {
      expect app.notice.contains(" {app.work.tree.name(id)} ")
    }
  }
}
