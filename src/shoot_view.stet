// The shoot's screen: its subjects at the top, and the selected one's tags and pictures below.
import extra/term_ui as ui
import ./app { App }
import ./batch { Shoot }
import ./overview { Tally }
import ./sheet { Status }
import ./styles { muted, plain, run, short_file, warning }

pub fn show(edit state: App) {
  ui.panel(
    "Shoot {state.shoot.position + 1} of {state.work.shoots.size}",
    height: :weighted(3),
    () => {
      if state.shoot.tallies.is_empty() {
        ui.text("These pictures have no keywords.")
      } else {
        subject_table(edit state)
      }
    },
  )

  if state.shoot.tallies.get(state.shoot.row) is some(tally) { subject_panel(state, tally) }
  if state.shoot.selected_subject() is some(subject) {
    if ui.is_pressed(:char('x')) { state.correct(:remove(subject)) }
    if ui.is_pressed(:char('r')) { state.correct(:restore(subject)) }
    if ui.is_pressed(:char('c')) { state.start_change(subject) }
  }

  if ui.is_pressed(:char('a')) { state.open_search(:addition) }
  if ui.is_pressed(:left) { state.go_to_shoot(state.shoot.position - 1) }
  if ui.is_pressed(:right) { state.go_to_shoot(state.shoot.position + 1) }
}

fn subject_table(edit state: App) {
  columns = [
    ui.TableColumn { title: "Subject" },
    ui.TableColumn { title: "Exported", width: :fixed(9), align: :right },
    ui.TableColumn { title: "Over the limit", width: :fixed(15), align: :right },
    ui.TableColumn { title: "Removed", width: :fixed(8), align: :right },
  ]

  state.shoot.row = ui.table_list(
    "subjects",
    columns,
    state.shoot.tallies.size,
    state.shoot.row,
    (at, column) => {
      tally = state.shoot.tallies[at]
      if column == 0 { return ui.label(state.work.tree.name(tally.subject)) }
      count = tally.count([Status.kept, Status.cut, Status.removed][column - 1])
      ui.label(count.with_commas(), style: if count == 0 { muted } else { plain }, align: :right)
    },
  )
}

fn subject_panel(state: App, tally: Tally) {
  tree = state.work.tree
  name = tree.name(tally.subject)
  path = tree.path(tally.subject)
  ui.panel(name, height: :weighted(2), () => {
    ui.label(
      if path.is_empty() { "At the top of the tree" } else { "{path} › {name}" },
      style: muted,
    )
    tags = if tally.tags.is_empty() { "none" } else { tally.tags.values().join(", ") }
    ui.styled_text([run("Tags: ", muted), run(tags)], wraps: false)
    if tally.added_count > 0 {
      ui.label("You added it to {tally.added_count.with_noun("picture")}")
    }

    ui.with_size((_, rows) => picture_rows(state.work.shoots[state.shoot.position], tally, rows))
  })
}

fn picture_rows(shoot: Shoot, tally: Tally, rows: Size) {
  shown = if tally.pictures.size <= rows { tally.pictures.size } else { max(rows - 1, 0) }
  for (at, status) in tally.pictures[..shown] {
    picture = shoot.pictures[at]
    file = run("{short_file(picture.file)} ", muted)
    mark = match status {
      :kept => ""
      :cut => "(over the limit) "
      :removed => "(removed) "
    }

    ui.styled_text([file, run(mark, warning), run(picture.caption)], wraps: false)
  }

  rest = tally.pictures.size - shown
  if rest > 0 { ui.label("and {rest.with_commas()} more", style: muted) }
}
