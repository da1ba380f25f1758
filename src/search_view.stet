// The dialog for picking any subject of the vocabulary.
import extra/term_ui as ui
import ./app { App, Purpose }
import ./styles { muted, run }

pub fn show(edit state: App) {
  search = state.search else return
  purpose = search.purpose
  var query = copy search.query
  ui.dialog("search", title(state, purpose), width: :percent(85), height: :percent(70), () => {
    is_submitted = ui.text_input("query", edit query, placeholder: "Type a subject or a synonym")
    state.search_for(query)
    ui.separator()
    result_list(edit state)
    ui.label("↑↓ move  Enter choose  Esc cancel", style: muted)

    if is_submitted and state.take_found() is some(subject) {
      match purpose {
        :meaning => state.choose(subject)
        :addition => state.correct(:add(subject))
        :replacement(from) => state.correct(:change(from, subject))
      }
    }

    if ui.is_pressed(:escape) { state.search = none }
  })
}

fn title(state: App, purpose: Purpose) -> Text {
  target = if state.screen is :pictures {
    state.work.picture(state.pictures.picture).file[..]
  } else {
    "this shoot"
  }

  match purpose {
    :meaning => "What does “{state.work.entries[state.queue.entry].tag.text}” mean here?"
    :addition => "Add which subject to {target}?"
    :replacement(from) => "Change {state.work.tree.name(from)} to which subject, on {target}?"
  }
}

fn result_list(edit state: App) {
  edit search = state.search else return
  if search.found.is_empty() and not search.query.is_blank() { ui.label("No subject matches.") }
  search.selected = ui.list("found", search.found.size, search.selected, takes_focus: false, at => {
    id = search.found[at]
    ui.styled_text(
      [run(state.work.tree.name(id)), run("  {state.work.tree.path(id)}", muted)],
      wraps: false,
    )
  })
}
