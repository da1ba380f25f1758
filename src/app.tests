import ./fixtures { keywords_of, review_of, subject }

const two_shoots = """
  Marsh,1,Wading in the reeds,crane; heron
  Marsh,2,Mist,crane
  Marsh,3,A tower crane,crane
  Docks,1,Mist,crane; digger
  """

const bird = "Crane (bird)"
const machine = "Crane (machine)"

// Returns which crane each picture has, or "-".
fn cranes(app: App) -> List<Text> {
  keywords_of(app.work).map(names => names.first_where(name => name.starts_with("Crane")) else "-")
}

test "accepting goes group by group, and then on to the next shoot" {
  var app = App.new(review_of(two_shoots))
  app.accept_suggestion()
  expect cranes(app) == [bird, bird, "-", "-"] and app.queue.entry == 0
  expect app.notice == "“crane” is Crane (bird) on 2 pictures of Marsh."
  app.accept_suggestion()
  expect cranes(app) == [bird, bird, machine, "-"] and app.queue.entry == 1
  app.discard()
  expect cranes(app) == [bird, bird, machine, "-"] and app.work.open_count() == 0
}

test "a picture's own row decides that picture alone" {
  var app = App.new(review_of(two_shoots))
  app.select_row(2)
  app.choose(subject(app.work.tree, machine))
  expect cranes(app) == ["-", machine, "-", "-"]
}

test "a caption that disagrees with a choice has to be overruled separately" {
  var app = App.new(review_of(two_shoots))
  app.choose(subject(app.work.tree, machine))
  expect cranes(app) == ["-", machine, "-", "-"] and app.notice.starts_with("1 caption disagreed")
  app.choose(subject(app.work.tree, machine))
  expect cranes(app) == [machine, machine, "-", "-"]
}

test "without a clue, accepting chooses nothing" {
  var app = App.new(review_of("Marsh,1,Mist,crane"))
  app.accept_suggestion()
  expect cranes(app) == ["-"] and app.notice.contains("no suggestion")
}

test "undo returns to the entry, and a settled group can be reopened" {
  var app = App.new(review_of(two_shoots))
  for _ in 0..3 { app.accept_suggestion() }
  app.reopen()
  expect cranes(app) == [bird, bird, machine, "-"] and app.work.open_count() == 1
  for _ in 0..3 { app.undo() }
  expect cranes(app) == [bird, bird, "-", "-"]
    and app.queue.entry == 0
    and app.work.open_count() == 2
}

test "a long group is cut short on the screen, but is decided whole" {
  var app = App.new(review_of(List.filled_by(5, at => "Marsh,{at},,crane; heron").join("\n")))
  expect app.queue.rows.size == 4
  app.toggle_expanded()
  expect app.queue.rows.size == 6
  app.toggle_expanded()
  app.accept_suggestion()
  expect cranes(app) == List.filled(5, Text(bird))
}

test "an empty queue ignores every action" {
  var app = App.new(review_of("Marsh,1,,heron"))
  app.accept_suggestion()
  app.discard()
  app.reopen()
  app.toggle_expanded()
  app.go_to_next_open()
  app.undo()
  expect app.notice == "There's nothing to undo."
}
