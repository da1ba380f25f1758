// What the editor can do in the queue.
part of app

// Does nothing past either end of the queue.
pub fn App.go_to(edit self, entry: Int) {
  if not 0 <= entry < @work.entries.size { return }
  @notice.clear()
  @queue.go_to(@work, entry)
}

pub fn App.go_to_next_open(edit self) {
  if @work.entries.is_empty() { return }
  if @work.next_open(@queue.entry + 1) is some(next) { @go_to(next) }
}

pub fn App.select_row(edit self, row: Size) { @queue.row = row }

pub fn App.toggle_expanded(edit self) { @queue.toggle_expanded() }

fn App.selected_members(self) -> List<Member> {
  claim every picture: Size {
    result.any(member => member.picture == picture) == @is_selected(picture)
  }

  claim every subject: SubjectId {
    every member in result {
      @queue.entry >= @work.entries.size
        or member.verdict.agrees(subject) == @agrees(member.picture, subject)
    }
  }

  row = @queue.rows.get(@queue.row) else return []
  members = @queue.asked.groups[row.group].members
  if row.member is some(at) { [members[at]] } else { members }
}

fn positions(members: [Member]) -> List<Size> {
  claim every at: Size {
    result.has(at) == members.any(member => member.picture == at)
  }

  members.map(member => member.picture)
}

pub fn App.accept_suggestion(edit self) {
  if @queue.suggestion() is some(subject) {
    @choose(subject)
  } else if @queue.selected_group() is some(group) and group.standing.is_open() {
    @notice = "There's no suggestion for this tag. Press a number, / to search, or d to discard."
  }
}

pub fn App.choose(edit self, subject: SubjectId) {
  spec was = old self
  claim is_choice(was, subject, @work.decided)

  tag = (@current_entry() else return).tag
  selected = @selected_members()
  reached = question.reach(selected, subject)
  prove selected.all(member => not member.verdict.agrees(subject)) == was.is_overruling(subject)

  name = @work.tree.subjects[subject].name
  @decide(positions(reached), :choose(tag.key, :meaning(name)), "“{tag.text}” is {name}")
  @report_held(selected.size - reached.size)
}

// Gives the current tag's earlier answer to its open pictures, whichever row is selected.
pub fn App.repeat_answer(edit self) {
  spec was = old self
  claim if was.work.entries.get(was.queue.entry) is some(current)
      and earlier.find(
        was.work.tree,
        was.work.decided,
        was.work.shoots[current.shoot].id,
        current.tag.key,
      ) is some(winner) {
    is_repeat(was, winner.answer, @work.decided)
  } else {
    identical(@work.decided, was.work.decided)
  }

  // A picture whose tag is settled or discarded keeps all that it had, in any shoot.
  claim every id: PictureId {
    identical(@work.decided.about(id), was.work.decided.about(id))
      or (was.work.entries.get(was.queue.entry) is some(current)
        and tagging.reading(was.work.tree, was.work.decided.about(id), current.tag.key) is :open)
  }

  entry = @current_entry() else {
    @notice = "Nothing changed: no tag needs an answer."
    return
  }

  tag = entry.tag
  found = @work.earlier_answer(@queue.entry) else {
    reason = if @work.is_open[@queue.entry] {
      "has no earlier answer"
    } else {
      "is already settled here"
    }

    @notice = "Nothing changed: “{tag.text}” {reason}."
    return
  }

  (choice, outcome): (decisions.Choice, Text) = match found.answer {
    :subject(subject) => (:meaning(@work.tree.name(subject)), @work.tree.name(subject))
    :discarded => (:discarded, "discarded")
  }

  reach = earlier.reach(@work.tree, @work.shoots[entry.shoot], @work.decided, entry, found.answer)
  if reach.pictures.is_empty() {
    @notice = "Nothing changed: every open picture's caption disagrees with {outcome}."
    return
  }

  // Any pictures that stay out will be at the top.
  @queue.row = 0
  @decide(reach.pictures, :choose(tag.key, choice), "“{tag.text}” is {outcome}")
  @report_held(reach.held)
}

fn App.report_held(edit self, held: Int) {
  if held > 0 {
    @notice = "{held.with_noun("caption")} disagreed and stayed out. {@notice}"
  }
}

pub fn App.discard(edit self) {
  spec was = old self
  claim if was.work.entries.get(was.queue.entry) is some(entry) {
    changes_just(
      was.work.decided,
      @work.decided,
      was.work.shoots[entry.shoot],
      :choose(entry.tag.key, :discarded),
      at => was.is_selected(at),
    )
  }

  tag = (@current_entry() else return).tag
  @decide(positions(@selected_members()), :choose(tag.key, :discarded), "“{tag.text}” is discarded")
}

pub fn App.reopen(edit self) {
  spec was = old self
  claim if was.work.entries.get(was.queue.entry) is some(entry) {
    if was.queue.selected_group() is some(group) and group.standing is :chosen(_) | :discarded {
      changes_just(
        was.work.decided,
        @work.decided,
        was.work.shoots[entry.shoot],
        :reopen(entry.tag.key),
        at => was.is_selected(at),
      )
    } else {
      identical(@work.decided, was.work.decided)
    }
  }

  tag = (@current_entry() else return).tag
  if (@queue.selected_group() else return).standing.is_open() { return }
  outcome = if @work.tree.sure_meaning(tag.key) is some(subject) {
    "now stands for {@work.tree.name(subject)}"
  } else {
    "is reopened"
  }

  @decide(positions(@selected_members()), :reopen(tag.key), "“{tag.text}” {outcome}")
}

// Settling the last open picture of an entry moves on to the next open entry.
fn App.decide(edit self, pictures: [Size], change: Change, what: Str) {
  claim changes_just(
    (old @work).decided,
    @work.decided,
    (old @work).shoots[(old @work).entries[old @queue.entry].shoot],
    change,
    at => pictures.has(at),
  )

  // No other record changes, even that of a picture that's no longer in the file.
  claim every id: PictureId {
    current = (old @work).shoots[(old @work).entries[old @queue.entry].shoot]
    identical(@work.decided.about(id), (old @work).decided.about(id))
      or (id.shoot == current.id and any at in pictures { id.file == current.pictures[at].file })
  }

  shoot = @work.entries[@queue.entry].shoot
  was_open = @work.is_open[@queue.entry]
  summary = "{what} on {pictures.size.with_noun("picture")} of {@work.shoots[shoot].id.title()}"
  @commit(shoot, @work.decided.records_after(@work.shoots[shoot], pictures, change), summary)

  if @queue.rows[@queue.row].member is none { @queue.row = 0 }
  if was_open and not @work.is_open[@queue.entry] and @work.next_open(@queue.entry) is some(next) {
    @go_to(next)
  } else {
    @queue.ask(@work, @queue.entry)
  }

  @notice = "{summary}."
}
