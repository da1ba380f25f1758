import ./decisions { Choice }
import ./fixtures { example_tree, files_of, subject }

// Each picture has its shoot's name, and a subject's name or "-" for a discard. Returns the earlier
// answer in shoot A.
fn earlier_after(pictures: [(Str, Str)]) -> Earlier? {
  var decided = Decisions.new()
  for at, (shoot, name) in pictures {
    choice: Choice = if name == "-" { :discarded } else { :meaning(name) }
    _ = decided.apply(ShootId { name: shoot }, files_of(["{at}.jpg"]), :choose("egret", choice))
  }

  find(example_tree(), decided, ShootId { name: "A" }, "egret")
}

fn heron(count: Int, source: Source) -> Earlier {
  Earlier { answer: :subject(subject(example_tree(), "Heron")), count, source }
}

test "one picture of this shoot outweighs any number of others" {
  expect earlier_after([("B", "Birds"), ("A", "Heron"), ("B", "Birds"), ("C", "Heron")])
    == heron(1, :this_shoot)
}

test "other shoots' pictures are counted together, and a discard is an answer" {
  expect earlier_after([("B", "Heron"), ("B", "-"), ("C", "Heron")]) == heron(2, :other_shoots)
  expect earlier_after([("B", "Heron"), ("B", "-"), ("C", "-")])
    == Earlier { answer: :discarded, count: 2, source: :other_shoots }
}

test "a tie for the most leaves no answer, and other shoots don't break it" {
  expect earlier_after([]) is none
  expect earlier_after([("B", "Heron"), ("C", "-")]) is none
  expect earlier_after([("A", "Heron"), ("A", "Birds"), ("B", "Heron")]) is none
  expect earlier_after([("A", "-"), ("A", "Birds"), ("A", "Heron"), ("A", "Heron")])
    == heron(2, :this_shoot)
}

test "a subject that has left the vocabulary doesn't win, tie or keep other shoots out" {
  expect earlier_after([("A", "Gone")]) is none
  expect earlier_after([("A", "Gone"), ("A", "Heron")]) == heron(1, :this_shoot)
  expect earlier_after([("A", "Gone"), ("B", "Heron")]) == heron(1, :other_shoots)
}

test "a subject is one answer, in whatever case its name was saved" {
  expect earlier_after([("A", "HERON"), ("A", "Birds"), ("A", "Heron")]) == heron(2, :this_shoot)
}
