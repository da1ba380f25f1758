// The pictures' screen: the batch on the left, and one picture's keywords on the right.
import extra/term_ui as ui
import extra/tui { Run, Style }
import ./app { App }
import ./review { Review }
import ./sheet { Line }
import ./styles { accent, muted, plain, run, strong, warning }
import ./tagging

pub fn show(edit state: App) {
  ui.row(height: :fill, () => {
    ui.panel("Pictures", width: :percent(28), () => {
      picture_list(edit state)
      if ui.is_pressed(:right) or ui.is_pressed(:enter) { ui.focus("keywords") }
    })

    keyword_panel(edit state)
  })

  if ui.is_pressed(:char('a')) { state.open_search(:addition) }
}

fn picture_list(edit state: App) {
  selected = ui.list("batch", state.work.places.size, state.pictures.picture, at => {
    place = state.work.places[at]
    shoot = state.work.shoots[place.shoot]
    if place.picture == 0 { ui.label(shoot.id.title(), style: accent) }
    ui.label(" {shoot.pictures[place.picture].file}")
  })

  state.pictures.select(selected)
}

fn keyword_panel(edit state: App) {
  title = copy state.work.picture(state.pictures.picture).file
  ui.panel(title, width: :fill, () => {
    ui.column(
      height: :at_most(3),
      () => ui.text(state.work.picture(state.pictures.picture).caption),
    )
    ui.column(
      height: :at_most(3),
      () => ui.styled_text(tag_runs(state.work, state.pictures.picture)),
    )
    addition_line(state.work, state.pictures.picture)
    ui.separator()

    lines = state.work.keyword_lines(state.pictures.picture)
    kept = lines.count(line => line.status is :kept)
    ui.label("{kept} of {state.work.tree.limit.with_noun("keyword")} allowed", style: muted)
    state.pictures.keyword = ui.list(
      "keywords",
      lines.size,
      state.pictures.keyword,
      at => keyword_row(state.work, at, lines[at]),
    )

    if ui.is_pressed(:char('x')) or ui.is_pressed(:delete) { state.remove_or_restore() }
    if lines.get(state.pictures.keyword) is some(line) and ui.is_pressed(:char('c')) {
      state.start_change(line.subject)
    }

    if ui.is_pressed(:left) or ui.is_pressed(:escape) { ui.focus("batch") }
  })
}

// The photographer's tags, with a mark on those that give no keyword.
fn tag_runs(work: Review, picture: Size) -> List<Run> {
  var runs: List<Run> = [run("Tags: ", muted)]
  for at, tag in work.picture(picture).tags {
    if at > 0 { runs.push(run(", ", muted)) }
    runs.push(match tagging.reading(work.tree, work.edits(picture), tag.key) {
      :subject(_) => run(tag.text)
      :open => run("{tag.text} (open)", warning)
      :discarded => run("{tag.text} (discarded)", muted)
    })
  }

  runs
}

fn addition_line(work: Review, picture: Size) {
  added = tagging.added_subjects(work.tree, work.edits(picture))
  if added.is_empty() { return }
  names = added.map(id => work.tree.name(id)).join(", ")
  ui.column(height: :at_most(2), () => ui.styled_text([run("You added: ", muted), run(names)]))
}

// Says why a picture has a keyword, unless it's only that the photographer tagged it.
fn sources(work: Review, line: Line) -> Text {
  var found = List<Text>()
  if line.is_added { found.push("added") }
  if not line.narrower.is_empty() {
    found.push("from {line.narrower.map(id => work.tree.name(id)).join(", ")}")
  }

  if line.is_tagged and not found.is_empty() { found.insert(0, "tagged") }
  found.join(", and ")
}

fn keyword_row(work: Review, at: Size, line: Line) {
  (mark, style, reason): (Text, Style, Text) = match line.status {
    :kept => (
      "{at + 1}",
      if line.is_tagged or line.is_added { strong } else { plain },
      sources(work, line),
    )
    :cut => ("–", muted, "over the limit")
    :removed => ("✗", Style { dim: true, strike: true }, "removed")
  }

  name = work.tree.name(line.subject)
  ui.styled_text(
    [run("{mark.pad_start(2)} ", accent), run(name, style), run("  {reason}", muted)],
    wraps: false,
  )
}
