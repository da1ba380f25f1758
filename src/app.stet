// The state of the interface, and what the editor can do to it. It knows nothing about the screen.
part app_corrections, app_rules

import ./batch { Shoot }
import ./caption { Caption }
import ./correction { Correction, Scope }
import ./decisions { Change, Decisions, PictureId, Records, Undo }
import ./earlier
import ./notices
import ./question { Member }
import ./queue { Entry }
import ./review { Place, Review }
import ./screens { PicturesState, QueueState, ShootState }
import ./tagging
import ./vocabulary { SubjectId, Vocabulary, is_called }

pub type Screen = queue | pictures | shoot

// What a search is for: the current tag's meaning, a subject to add, or one to take another's
// place.
pub type Purpose = meaning | addition | replacement(SubjectId)

pub data Search { purpose: Purpose, query: Text, found: List<SubjectId>, selected: Size = 0 }

// An export is requested here, and carried out by whoever can write files.
pub type Export = idle | confirming | requested

// The tags that one shoot had in the queue.
type Queued { shoot: Size, keys: Set<Text> }

// A change that can be undone, and where it was made. If it may have put tags in the queue, undo
// goes back to `queued`, so that the entry of an earlier origin is where it was.
type Done {
  step: Undo,
  summary: Text,
  origin: Origin,
  queued: Queued? = none,
  before: ProofOnly<Decisions>,
}

type Origin = entry(Size) | picture(Size) | shoot(Size, selected: SubjectId?)

pub type App {
  pub readonly work: Review,
  pub readonly screen: Screen = :queue,
  // Where the shoot's screen goes back to.
  came_from: Screen = :queue,
  pub readonly queue: QueueState = QueueState(),
  pub pictures: PicturesState = PicturesState(),
  pub shoot: ShootState = ShootState(),
  pub search: Search? = none,
  pub export: Export = :idle,
  pub notice: Text = "",
  // Why the latest decisions aren't on the disk.
  pub save_failure: Text? = none,
  history: List<Done> = [],
}
  // The pictures that are listed are those of the current entry's shoot, with their own captions.
  claim if @work.entries.get(@queue.entry) is some(current) {
    @queue.asked.is_about(@work.tree, @work.shoots[current.shoot], current)
  }
  // Each step of the history leads back from the next one, or from the present.
  claim every at, done in @history {
    if at + 1 < @history.size {
      done.step.leads_back(@history[at + 1].before, done.before)
    } else {
      done.step.leads_back(@work.decided, done.before)
    }
  }
  // Every change is one step of the history, which remembers the decisions from just before it.
  claim every method except [undo] {
    (identical(@work.decided, (old @work).decided) and identical(@history, old @history))
      or (@history.size == (old @history).size + 1
        and identical(@history[..@history.size - 1], old @history)
        and identical(@history[@history.size - 1].before, (old @work).decided))
  }
  // Whatever is done in the queue, no shoot changes but the current entry's.
  claim every method except [commit, undo, remove_or_restore, correct] {
    every id: PictureId {
      identical(@work.decided.about(id), (old @work).decided.about(id))
        or ((old @work).entries.get(old @queue.entry) is some(current)
          and id.shoot == (old @work).shoots[current.shoot].id)
    }
  }

pub fn App.new(take work: Review) -> App {
  var app = App { work }
  app.go_to(app.work.next_open(0) else 0)
  app.notice = notices.at_start(app.work)
  app
}

pub fn App.current_entry(self) -> read Entry? { @work.entries.get(@queue.entry) }

// The shoot that the keys act on. An empty queue has none.
pub fn App.current_shoot(self) -> read Shoot? {
  match @screen {
    :queue => @work.shoots[(try @current_entry()).shoot]
    :pictures => @work.shoots[@work.places[@pictures.picture].shoot]
    :shoot => @work.shoots[@shoot.position]
  }
}

// Does nothing past either end of the queue.
pub fn App.go_to(edit self, entry: Int) {
  if not 0 <= entry < @work.entries.size { return }
  @notice.clear()
  @queue.go_to(@work, entry)
}

pub fn App.go_to_next_open(edit self) {
  if @work.entries.is_empty() { return }
  if @work.next_open(@queue.entry + 1) is some(next) { @go_to(next) }
}

pub fn App.select_row(edit self, row: Size) { @queue.row = row }

pub fn App.toggle_expanded(edit self) { @queue.toggle_expanded() }

fn App.selected_members(self) -> List<Member> {
  claim every picture: Size {
    result.any(member => member.picture == picture) == @is_selected(picture)
  }

  claim every subject: SubjectId {
    every member in result {
      @queue.entry >= @work.entries.size
        or member.verdict.agrees(subject) == @agrees(member.picture, subject)
    }
  }

  row = @queue.rows.get(@queue.row) else return []
  members = @queue.asked.groups[row.group].members
  if row.member is some(at) { [members[at]] } else { members }
}

fn positions(members: [Member]) -> List<Size> {
  claim every at: Size {
    result.has(at) == members.any(member => member.picture == at)
  }

  members.map(member => member.picture)
}

pub fn App.accept_suggestion(edit self) {
  if @queue.suggestion() is some(subject) {
    @choose(subject)
  } else if @queue.selected_group() is some(group) and group.standing.is_open() {
    @notice = "There's no suggestion for this tag. Press a number, / to search, or d to discard."
  }
}

pub fn App.choose(edit self, subject: SubjectId) {
  spec was = old self
  claim is_choice(was, subject, @work.decided)

  tag = (@current_entry() else return).tag
  selected = @selected_members()
  reached = question.reach(selected, subject)
  prove selected.all(member => not member.verdict.agrees(subject)) == was.is_overruling(subject)

  name = @work.tree.subjects[subject].name
  @decide(positions(reached), :choose(tag.key, :meaning(name)), "“{tag.text}” is {name}")
  @report_held(selected.size - reached.size)
}

// Gives the current tag's earlier answer to its open pictures, whichever row is selected.
pub fn App.repeat_answer(edit self) {
  spec was = old self
  claim if was.work.entries.get(was.queue.entry) is some(current)
      and earlier.find(
        was.work.tree,
        was.work.decided,
        was.work.shoots[current.shoot].id,
        current.tag.key,
      ) is some(winner) {
    is_repeat(was, winner.answer, @work.decided)
  } else {
    identical(@work.decided, was.work.decided)
  }

  // A picture whose tag is settled or discarded keeps all that it had, in any shoot.
  claim every id: PictureId {
    identical(@work.decided.about(id), was.work.decided.about(id))
      or (was.work.entries.get(was.queue.entry) is some(current)
        and tagging.reading(was.work.tree, was.work.decided.about(id), current.tag.key) is :open)
  }

  entry = @current_entry() else {
    @notice = "Nothing changed: no tag needs an answer."
    return
  }

  tag = entry.tag
  found = @work.earlier_answer(@queue.entry) else {
    reason = if @work.is_open[@queue.entry] {
      "has no earlier answer"
    } else {
      "is already settled here"
    }

    @notice = "Nothing changed: “{tag.text}” {reason}."
    return
  }

  (choice, outcome): (decisions.Choice, Text) = match found.answer {
    :subject(subject) => (:meaning(@work.tree.name(subject)), @work.tree.name(subject))
    :discarded => (:discarded, "discarded")
  }

  reach = earlier.reach(@work.tree, @work.shoots[entry.shoot], @work.decided, entry, found.answer)
  if reach.pictures.is_empty() {
    @notice = "Nothing changed: every open picture's caption disagrees with {outcome}."
    return
  }

  // Any pictures that stay out will be at the top.
  @queue.row = 0
  @decide(reach.pictures, :choose(tag.key, choice), "“{tag.text}” is {outcome}")
  @report_held(reach.held)
}

fn App.report_held(edit self, held: Int) {
  if held > 0 {
    @notice = "{held.with_noun("caption")} disagreed and stayed out. {@notice}"
  }
}

pub fn App.open_search(edit self, purpose: Purpose) { @search = @new_search(purpose, "") }

pub fn App.search_for(edit self, query: Str) {
  if @search is some(search) and search.query != query {
    @search = @new_search(search.purpose, query)
  }
}

// Until something is typed, a search for a tag's meaning lists its own, however many it has.
fn App.new_search(self, purpose: Purpose, query: Str) -> Search {
  found: List<SubjectId> = if not query.is_blank() {
    @work.tree.search(query)
  } else if purpose is :meaning {
    @queue.asked.meanings.map(meaning => meaning.subject)
  } else {
    []
  }

  Search { purpose, query, found }
}

// Returns the selected subject and closes the search, unless it has found none.
pub fn App.take_found(edit self) -> SubjectId? {
  search = try @search
  subject = try search.found.get(search.selected)
  @search = none
  subject
}

pub fn App.discard(edit self) {
  spec was = old self
  claim if was.work.entries.get(was.queue.entry) is some(entry) {
    changes_just(
      was.work.decided,
      @work.decided,
      was.work.shoots[entry.shoot],
      :choose(entry.tag.key, :discarded),
      at => was.is_selected(at),
    )
  }

  tag = (@current_entry() else return).tag
  @decide(positions(@selected_members()), :choose(tag.key, :discarded), "“{tag.text}” is discarded")
}

pub fn App.reopen(edit self) {
  spec was = old self
  claim if was.work.entries.get(was.queue.entry) is some(entry) {
    if was.queue.selected_group() is some(group) and group.standing is :chosen(_) | :discarded {
      changes_just(
        was.work.decided,
        @work.decided,
        was.work.shoots[entry.shoot],
        :reopen(entry.tag.key),
        at => was.is_selected(at),
      )
    } else {
      identical(@work.decided, was.work.decided)
    }
  }

  tag = (@current_entry() else return).tag
  if (@queue.selected_group() else return).standing.is_open() { return }
  outcome = if @work.tree.sure_meaning(tag.key) is some(subject) {
    "now stands for {@work.tree.name(subject)}"
  } else {
    "is reopened"
  }

  @decide(positions(@selected_members()), :reopen(tag.key), "“{tag.text}” {outcome}")
}

// Settling the last open picture of an entry moves on to the next open entry.
fn App.decide(edit self, pictures: [Size], change: Change, what: Str) {
  claim changes_just(
    (old @work).decided,
    @work.decided,
    (old @work).shoots[(old @work).entries[old @queue.entry].shoot],
    change,
    at => pictures.has(at),
  )

  // No other record changes, even that of a picture that's no longer in the file.
  claim every id: PictureId {
    current = (old @work).shoots[(old @work).entries[old @queue.entry].shoot]
    identical(@work.decided.about(id), (old @work).decided.about(id))
      or (id.shoot == current.id and any at in pictures { id.file == current.pictures[at].file })
  }

  shoot = @work.entries[@queue.entry].shoot
  was_open = @work.is_open[@queue.entry]
  summary = "{what} on {pictures.size.with_noun("picture")} of {@work.shoots[shoot].id.title()}"
  @commit(shoot, @work.decided.records_after(@work.shoots[shoot], pictures, change), summary)

  if @queue.rows[@queue.row].member is none { @queue.row = 0 }
  if was_open and not @work.is_open[@queue.entry] and @work.next_open(@queue.entry) is some(next) {
    @go_to(next)
  } else {
    @queue.ask(@work, @queue.entry)
  }

  @notice = "{summary}."
}

pub fn App.switch_screen(edit self) {
  match @screen {
    :queue => {
      @screen = :pictures
      @follow_queue()
    }
    :pictures => @show(:queue)
    :shoot => {}
  }
}

// Opens the shoot's screen, or goes back from it.
pub fn App.toggle_shoot(edit self) {
  if @screen is :shoot { return @show(@came_from) }
  @go_to_shoot(match @screen {
    :pictures => @work.places[@pictures.picture].shoot
    else => @current_entry()?.shoot else 0
  })
}

// Does nothing past either end of the batch.
pub fn App.go_to_shoot(edit self, shoot: Int, selected: SubjectId? = none) {
  if not 0 <= shoot < @work.shoots.size { return }
  if @screen is not :shoot { @came_from = @screen }
  @screen = :shoot
  @shoot.go_to(@work, shoot, selected)
  @notice.clear()
}

fn App.show(edit self, screen: Screen) {
  @screen = screen

  // What was done on another screen may have changed the clues.
  if screen is :queue and not @work.entries.is_empty() { @queue.ask(@work, @queue.entry) }
}

// Selects the picture that the queue is on. On a group's row, any picture of its shoot will do, so
// that going back and forth doesn't lose the editor's place.
fn App.follow_queue(edit self) {
  shoot = (@current_entry() else return).shoot
  if @queue.rows[@queue.row].member is none and @work.places[@pictures.picture].shoot == shoot {
    return
  }

  place = Place { shoot, picture: @selected_members()[0].picture }
  @pictures.select(@work.places.find(place) else panic("every picture has a place"))
}

// Open tags are left out of an export, so the editor has to agree to that first.
pub fn App.start_export(edit self) {
  @export = if @work.open_count() == 0 { :requested } else { :confirming }
}

// Gives some pictures of one shoot these records, as one step of undo.
fn App.commit(
  edit self,
  shoot: Size,
  take records: Records,
  summary: Str,
  take queued: Queued? = none,
) {
  claim every id: PictureId {
    identical(
      @work.decided.about(id),
      (old @work).decided.revised((old @work).shoots[shoot].id, old records, id),
    )
  }

  origin: Origin = match @screen {
    :queue => :entry(@queue.entry)
    :pictures => :picture(@pictures.picture)
    :shoot => :shoot(@shoot.position, @shoot.selected_subject())
  }

  spec before = @work.decided
  step = @work.revise(shoot, records)
  @history.push(Done { step, summary, origin, queued, before: proof_only(before) })
}

// Goes back to where the change was made, so that nothing is undone out of sight.
pub fn App.undo(edit self) {
  // Every picture gets back what it had before the last change that's still in the history.
  claim if (old @history).last() is some(last) {
    @work.decided.is_same_as(last.before)
      and identical(@history, (old @history)[..(old @history).size - 1])
  } else {
    identical(@work.decided, (old @work).decided)
  }

  done = @history.pop() else {
    @notice = "There's nothing to undo."
    return
  }

  @work.undo(take done.step)
  if done.queued is some(queued) { @requeue(queued) }
  match done.origin {
    :entry(entry) => {
      @screen = :queue
      @go_to(entry)
    }
    :picture(picture) => {
      @screen = :pictures
      @pictures.select(picture)
    }
    :shoot(shoot, selected) => { @go_to_shoot(shoot, selected) }
  }

  @notice = "Undone: {done.summary}."
}
