// The queue's screen: the tags on the left, and the current one's meanings and pictures on the
// right.
import extra/term_ui as ui
import extra/tui { Run }
import ./app { App }
import ./batch { Shoot }
import ./earlier { Earlier }
import ./question { Group, Meaning }
import ./screens { Row, preview_size }
import ./styles { accent, muted, plain, run, settled, short_file, strong, warning }

const digits = ['1', '2', '3', '4', '5', '6', '7', '8', '9']
const bar_width = 5

// With more meanings than this, each gets one line, to leave room for the pictures.
const roomy_meanings = 4

pub fn show(edit state: App) {
  // This has something to say even if the queue is empty.
  if ui.is_pressed(:char('p')) { state.repeat_answer() }

  if state.work.entries.is_empty() {
    ui.panel("Queue", height: :fill, () => ui.text("Every tag has exactly one meaning."))
    return
  }

  ui.row(height: :fill, () => {
    ui.panel("Tags", width: :percent(28), () => tag_list(edit state))
    question_panel(edit state)
  })

  if state.queue.earlier_answer is some(found) { earlier_line(state, found) }

  if ui.is_pressed(:enter) { state.accept_suggestion() }
  for at, digit in digits {
    if at < state.queue.asked.meanings.size and ui.is_pressed(:char(digit)) {
      state.choose(state.queue.asked.meanings[at].subject)
    }
  }

  if ui.is_pressed(:char('/')) { state.open_search(:meaning) }
  if ui.is_pressed(:char('d')) { state.discard() }
  if ui.is_pressed(:char('r')) { state.reopen() }
  if ui.is_pressed(:char(' ')) { state.toggle_expanded() }
  if ui.is_pressed(:char('n')) { state.go_to_next_open() }
  if ui.is_pressed(:left) { state.go_to(state.queue.entry - 1) }
  if ui.is_pressed(:right) { state.go_to(state.queue.entry + 1) }
}

// This is below the panels, where it has the whole width and no list of meanings can push it out.
fn earlier_line(state: App, found: Earlier) {
  answer = match found.answer {
    :subject(subject) => state.work.tree.name(subject)
    :discarded => "discard"
  }

  ui.styled_text([
    run("p ", accent),
    run("Earlier answer: "),
    run(answer, strong),
    run(", on {found.count.with_noun("picture")} of {found.source.words}"),
  ])
}

fn tag_list(edit state: App) {
  selected = ui.list("tags", state.work.entries.size, state.queue.entry, takes_focus: false, at => {
    entry = state.work.entries[at]
    if at == 0 or state.work.entries[at - 1].shoot != entry.shoot {
      ui.label(state.work.shoots[entry.shoot].id.title(), style: accent)
    }

    mark = if state.work.is_open[at] { run(" ? ", warning) } else { run(" ✓ ", settled) }
    ui.styled_text([mark, run(entry.tag.text), run(" {entry.pictures.size}", muted)], wraps: false)
  })

  if selected != state.queue.entry { state.go_to(selected) }
}

fn question_panel(edit state: App) {
  entry = state.work.entries[state.queue.entry]
  ui.panel(
    "“{entry.tag.text}” in {state.work.shoots[entry.shoot].id.title()}",
    width: :fill,
    () => {
      meaning_list(state)
      ui.separator()
      shoot = state.work.shoots[entry.shoot]
      selected = ui.list(
        "pictures",
        state.queue.rows.size,
        state.queue.row,
        at => picture_row(state, shoot, state.queue.rows[at]),
      )
      state.select_row(selected)
    },
  )
}

fn meaning_list(state: App) {
  meanings = state.queue.asked.meanings
  if state.work.tree.meanings(state.work.entries[state.queue.entry].tag.key).is_empty() {
    guess = if meanings.is_empty() { "." } else { ". Did they mean:" }
    ui.label("This isn't in the vocabulary{guess}", style: warning)
  }

  for at, meaning in meanings.first_items(digits.size) { meaning_row(state, at, meaning) }
  if meanings.size > digits.size {
    ui.label("and {meanings.size - digits.size} more, under /", style: muted)
  }
}

fn meaning_row(state: App, at: Size, meaning: Meaning) {
  tree = state.work.tree
  var heading: List<Run> = [run("{at + 1} ", accent), run(tree.name(meaning.subject), strong)]
  if state.queue.suggestion() == meaning.subject { heading.push(run(" ◂ Enter", settled)) }
  heading.push(run("  {tree.path(meaning.subject)}", muted))
  ui.styled_text(heading, wraps: false)

  if not 2 <= state.queue.asked.meanings.size <= roomy_meanings { return }
  best = state.queue.asked.meanings[0].tags.score
  filled = if best == 0 { 0 } else { (meaning.tags.score * bar_width).ceil_div(best) }
  bar = "■".repeat(filled) + "·".repeat(bar_width - filled)
  words = if filled == 0 {
    run("no tag points here", muted)
  } else {
    run(meaning.tags.words.first_items(12).join(", "))
  }

  ui.styled_text([run("  {bar} ", accent), words], wraps: false)
}

fn picture_row(state: App, shoot: Shoot, row: Row) {
  group = state.queue.asked.groups[row.group]
  at = row.member else return group_heading(state, group)
  member = group.members[at]
  picture = shoot.pictures[member.picture]

  var line: List<Run> = [run(picture.caption)]
  if group.standing is :apart(subject) {
    line.push(run(" [{member.verdict.words_for(subject).join(", ")}]", accent))
  }

  ui.row(() => {
    ui.label("  {short_file(picture.file)} ", style: muted)
    ui.styled_text(line, width: :fill)
  })
}

fn group_heading(state: App, group: Group) {
  count = group.members.size.with_noun("picture")
  heading = match group.standing {
    :together => run("? {count} to decide", strong)
    :apart(subject) => run("! {count} set apart: {state.work.tree.name(subject)}?", warning)
    :chosen(subject) => run("✓ {count}: {state.work.tree.name(subject)}", settled)
    :discarded => run("✗ {count}: discarded", plain)
  }

  is_cut_short = not state.queue.is_expanded and group.members.size > preview_size
  ui.styled_text(
    [heading, run(if is_cut_short { "  Space lists all" } else { "" }, muted)],
    wraps: false,
  )
}
