// The state of the interface, which knows nothing about the terminal. This file moves between the
// screens and keeps the history for undo, and its parts have what the editor can do on each screen.
part app_corrections, app_queue, app_rules, app_search

import ./batch { Shoot }
import ./caption { Caption }
import ./correction { Correction, Scope }
import ./decisions { Change, Decisions, PictureId, Records, Undo }
import ./earlier
import ./notices
import ./question { Member }
import ./queue { Entry }
import ./review { Place, Review }
import ./screens { PicturesState, QueueState, ShootState }
import ./tagging
import ./vocabulary { SubjectId, Vocabulary, is_called }

pub type Screen = queue | pictures | shoot

// An export is requested here, and carried out by whoever can write files.
pub type Export = idle | confirming | requested

// The tags that one shoot had in the queue.
type Queued { shoot: Size, keys: Set<Text> }

// A change that can be undone, and where it was made. If it may have put tags in the queue, undo
// goes back to `queued`, so that the entry of an earlier origin is where it was.
type Done {
  step: Undo,
  summary: Text,
  origin: Origin,
  queued: Queued? = none,
  before: ProofOnly<Decisions>,
}

type Origin = entry(Size) | picture(Size) | shoot(Size, selected: SubjectId?)

pub type App {
  pub readonly work: Review,
  pub readonly screen: Screen = :queue,
  // Where the shoot's screen goes back to.
  came_from: Screen = :queue,
  pub readonly queue: QueueState = QueueState(),
  pub pictures: PicturesState = PicturesState(),
  pub shoot: ShootState = ShootState(),
  pub search: Search? = none,
  pub export: Export = :idle,
  pub notice: Text = "",
  // Why the latest decisions aren't on the disk.
  pub save_failure: Text? = none,
  history: List<Done> = [],
}
  // The pictures that are listed are those of the current entry's shoot, with their own captions.
  claim if @work.entries.get(@queue.entry) is some(current) {
    @queue.asked.is_about(@work.tree, @work.shoots[current.shoot], current)
  }
  // Each step of the history leads back from the next one, or from the present.
  claim every at, done in @history {
    if at + 1 < @history.size {
      done.step.leads_back(@history[at + 1].before, done.before)
    } else {
      done.step.leads_back(@work.decided, done.before)
    }
  }
  // Every change is one step of the history, which remembers the decisions from just before it.
  claim every method except [undo] {
    (identical(@work.decided, (old @work).decided) and identical(@history, old @history))
      or (@history.size == (old @history).size + 1
        and identical(@history[..@history.size - 1], old @history)
        and identical(@history[@history.size - 1].before, (old @work).decided))
  }
  // Whatever is done in the queue, no shoot changes but the current entry's.
  claim every method except [commit, undo, remove_or_restore, correct] {
    every id: PictureId {
      identical(@work.decided.about(id), (old @work).decided.about(id))
        or ((old @work).entries.get(old @queue.entry) is some(current)
          and id.shoot == (old @work).shoots[current.shoot].id)
    }
  }

pub fn App.new(take work: Review) -> App {
  var app = App { work }
  app.go_to(app.work.next_open(0) else 0)
  app.notice = notices.at_start(app.work)
  app
}

pub fn App.current_entry(self) -> read Entry? { @work.entries.get(@queue.entry) }

// Where the picture is that's selected on the pictures' screen.
fn App.place(self) -> Place { @work.places[@pictures.picture] }

// The shoot that the keys act on. An empty queue has none.
pub fn App.current_shoot(self) -> read Shoot? {
  match @screen {
    :queue => @work.shoots[(try @current_entry()).shoot]
    :pictures => @work.shoots[@place().shoot]
    :shoot => @work.shoots[@shoot.position]
  }
}

pub fn App.switch_screen(edit self) {
  match @screen {
    :queue => {
      @screen = :pictures
      @follow_queue()
    }
    :pictures => @show(:queue)
    :shoot => {}
  }
}

// Opens the shoot's screen, or goes back from it.
pub fn App.toggle_shoot(edit self) {
  if @screen is :shoot { return @show(@came_from) }
  @go_to_shoot(match @screen {
    :pictures => @place().shoot
    else => @current_entry()?.shoot else 0
  })
}

// Does nothing past either end of the batch.
pub fn App.go_to_shoot(edit self, shoot: Int, selected: SubjectId? = none) {
  if not 0 <= shoot < @work.shoots.size { return }
  if @screen is not :shoot { @came_from = @screen }
  @screen = :shoot
  @shoot.go_to(@work, shoot, selected)
  @notice.clear()
}

fn App.show(edit self, screen: Screen) {
  @screen = screen

  // What was done on another screen may have changed the clues.
  if screen is :queue and not @work.entries.is_empty() { @queue.ask(@work, @queue.entry) }
}

// Selects the picture that the queue is on. On a group's row, any picture of its shoot will do, so
// that going back and forth doesn't lose the editor's place.
fn App.follow_queue(edit self) {
  shoot = (@current_entry() else return).shoot
  if @queue.rows[@queue.row].member is none and @place().shoot == shoot { return }
  place = Place { shoot, picture: @selected_members()[0].picture }
  @pictures.select(@work.places.find(place) else panic("every picture has a place"))
}

// Open tags are left out of an export, so the editor has to agree to that first.
pub fn App.start_export(edit self) {
  @export = if @work.open_count() == 0 { :requested } else { :confirming }
}

// Gives some pictures of one shoot these records, as one step of undo.
fn App.commit(
  edit self,
  shoot: Size,
  take records: Records,
  summary: Str,
  take queued: Queued? = none,
) {
  claim every id: PictureId {
    identical(
      @work.decided.about(id),
      (old @work).decided.revised((old @work).shoots[shoot].id, old records, id),
    )
  }

  origin: Origin = match @screen {
    :queue => :entry(@queue.entry)
    :pictures => :picture(@pictures.picture)
    :shoot => :shoot(@shoot.position, @shoot.selected_subject())
  }

  spec before = @work.decided
  step = @work.revise(shoot, records)
  @history.push(Done { step, summary, origin, queued, before: proof_only(before) })
}

// Goes back to where the change was made, so that nothing is undone out of sight.
pub fn App.undo(edit self) {
  // Every picture gets back what it had before the last change that's still in the history.
  claim if (old @history).last() is some(last) {
    @work.decided.is_same_as(last.before)
      and identical(@history, (old @history)[..(old @history).size - 1])
  } else {
    identical(@work.decided, (old @work).decided)
  }

  done = @history.pop() else {
    @notice = "There's nothing to undo."
    return
  }

  @work.undo(take done.step)
  if done.queued is some(queued) { @requeue(queued) }
  match done.origin {
    :entry(entry) => {
      @screen = :queue
      @go_to(entry)
    }
    :picture(picture) => {
      @screen = :pictures
      @pictures.select(picture)
    }
    :shoot(shoot, selected) => @go_to_shoot(shoot, selected)
  }

  @notice = "Undone: {done.summary}."
}
