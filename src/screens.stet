// What each of the three screens lists, and what's selected on it. Nothing here decides anything.
import ./earlier { Earlier }
import ./overview { Tally }
import ./question { Group, Question }
import ./review { Review }
import ./vocabulary { SubjectId }

// How many pictures of a group are listed, unless the editor asks for them all. A long group would
// otherwise hide those that are set apart.
pub const preview_size = 3

// A row is a group's heading, or one of its members. The keys act on all that the row stands for.
pub data Row { group: Size, member: Size? = none }

// The current entry of the queue. Its question and rows are empty if the queue is.
pub type QueueState {
  pub readonly entry: Size = 0,
  pub readonly asked: Question = Question { meanings: [], groups: [] },
  // Finding this reads every saved decision, so it isn't done for each frame.
  pub readonly earlier_answer: Earlier? = none,
  pub readonly rows: List<Row> = [],
  pub row: Size = 0,
  pub readonly is_expanded: Bool = false,
}

// `picture` is a position in the review's places, and `keyword` is one in that picture's lines.
pub type PicturesState { pub readonly picture: Size = 0, pub keyword: Size = 0 }

// `position` is the shoot's in the batch, and `row` is the selected one of its tallies.
pub type ShootState {
  pub readonly position: Size = 0,
  pub readonly tallies: List<Tally> = [],
  pub row: Size = 0,
}

pub fn QueueState.new() -> QueueState { QueueState {} }

pub fn QueueState.go_to(edit self, work: Review, entry: Size) {
  (@row, @is_expanded) = (0, false)
  @ask(work, entry)
}

// Makes the groups again, and stays on the same row if there still is one.
pub fn QueueState.ask(edit self, work: Review, entry: Size) {
  @asked = work.ask(entry)
  @earlier_answer = work.earlier_answer(entry)
  @entry = entry
  @rows = list_rows(@asked, @is_expanded)
  if @row >= @rows.size { @row = 0 }
}

pub fn QueueState.clear(edit self) {
  (@asked, @rows, @earlier_answer) = (Question { meanings: [], groups: [] }, [], none)
}

pub fn QueueState.toggle_expanded(edit self) {
  selected = @rows.get(@row) else return
  @is_expanded = not @is_expanded
  @rows = list_rows(@asked, @is_expanded)
  @row = @rows.find_where(row => row.group == selected.group) else panic("a group has a heading")
}

fn list_rows(asked: Question, is_expanded: Bool) -> List<Row> {
  var rows = List<Row>()
  for at, group in asked.groups {
    rows.push(Row { group: at })
    shown = if is_expanded { group.members.size } else { min(group.members.size, preview_size) }
    for member in 0..shown { rows.push(Row { group: at, member }) }
  }

  rows
}

pub fn QueueState.selected_group(self) -> read Group? { @asked.groups[(try @rows.get(@row)).group] }

pub fn QueueState.suggestion(self) -> SubjectId? {
  @asked.suggestion((try @selected_group()).standing)
}

pub fn PicturesState.new() -> PicturesState { PicturesState {} }

pub fn PicturesState.select(edit self, picture: Size) {
  if picture != @picture { (@picture, @keyword) = (picture, 0) }
}

pub fn ShootState.new() -> ShootState { ShootState {} }

pub fn ShootState.go_to(edit self, work: Review, position: Size, selected: SubjectId? = none) {
  (@position, @tallies) = (position, work.tallies(position))
  @row = @row_of(selected) else 0
}

// Counts the subjects again. If the selected one has gone from the list, `successor` is selected,
// or else the row that's nearest to where it was.
pub fn ShootState.recount(edit self, work: Review, successor: SubjectId?) {
  selected = @selected_subject()
  @tallies = work.tallies(@position)
  @row = @row_of(selected) else @row_of(successor) else min(@row, max(@tallies.size - 1, 0))
}

fn ShootState.row_of(self, subject: SubjectId?) -> Size? {
  @tallies.find_where(tally => tally.subject == subject)
}

pub fn ShootState.selected_subject(self) -> SubjectId? { @tallies.get(@row)?.subject }
