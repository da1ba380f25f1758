// What a name with parentheses answers to, and what it does in a caption.
import random
import ./fixtures { bird_and_heron, heron, meaning_names, rows_with, tower_cranes, with_invisibles }
import ./harness { desk_captioned, desk_over }
import ./outline

test "a name with several parts in parentheses answers with them, and without the last" {
  tree = outline.parse("limit: 3\nCrane (bird) (Gruidae)\nKite (bird (Milvus))")
  for tag in ["crane bird gruidae", "crane bird", "kite bird milvus", "kite bird"] {
    expect tree.meanings(tag).size == 1 and not tree.is_ordinary(tag)
  }
}

// A part in parentheses of either width, which may have others inside it.
fn draw_aside(edit rng: random.Rng, depth: Int) -> Text {
  var inside = ""
  for _ in 0..rng.below(3) {
    inside.add(
      if depth > 0 and rng.chance(0.4) { draw_aside(edit rng, depth - 1) } else { "aside " }
    )
  }

  if rng.chance(0.3) { "（{inside}）" } else { "({inside})" }
}

test "a name answers to what's outside its parentheses, so that tag isn't taken for a rival" (
  seed: u64,
) {
  var rng = random.new(seed), name = ""
  words = ["red", "tower", "crane"][rng.below(3)..]
  gap = if rng.chance(0.5) { " " } else { "" }
  for at in 0..=words.size {
    asides = List.filled_by(rng.below(3), _ => draw_aside(edit rng, 2))
    name.add(if asides.is_empty() { " " } else { "{gap}{asides.join(gap)}{gap}" })
    if words.get(at) is some(word) { name.add(word) }
  }

  tag = words.join(" ")
  tree = outline.parse("limit: 3\n{with_invisibles(name.trim(), edit rng)}\nRival = {tag}")
  expect tree.meanings(tag).size == 2 and tree.sure_meaning(tag) is none
  expect tree.meanings("aside").is_empty()
}

test "a part in parentheses may stand inside a word" {
  tree = outline.parse("limit: 3\nColo(u)r")
  expect meaning_names(tree, "color") == ["Colo(u)r"]
}

test "a parenthesis that has no partner hides nothing, and a name that's all inside them is kept" {
  tree = outline.parse("limit: 3\nA) Crane (bird)\nKite (toy (red) box\n(Heron)")
  expect meaning_names(tree, "a crane") == ["A) Crane (bird)"]
  expect meaning_names(tree, "kite toy box") == ["Kite (toy (red) box"]
  expect meaning_names(tree, "heron") == ["(Heron)"] and tree.meanings("").is_empty()
}

test "a tag is asked about, wherever a meaning's name has its parentheses" {
  name = each("Crane (bird) (Gruidae)", "Crane (bird (Gruidae))", "(Common) Crane", "Crane（bird）")
  subjects = "Birds\n {name}\nMachinery\n Crane (machine)"
  var desk = desk_over(subjects, rows_with("crane", ["A crane among the birds"]))
  expect desk.exported() == [""] and desk.screen.contains("1 of 1 tag open")
  desk.press("\r")
  expect desk.exported() == ["{name}; Birds"]
}

test "parentheses that are read as plain words name nothing, beside a phrase that does" {
  captions: List<Text> = [
    "Mist",
    "Tower crane, bird's-eye view",
    each("Tower crane bird's-eye view", "A tower crane, birds perched on its jib"),
    each("A crane (bird) on the building site", "Tower crane, bird's-eye view of a crane (bird)"),
  ]

  var desk = desk_captioned("crane, heron", captions)
  expect desk.screen.contains("! 2 pictures set apart: Crane (machine)?")
  desk.press("\r")
  expect desk.exported() == [bird_and_heron, heron, heron, bird_and_heron]
}

test "parentheses that are read as plain words give way to a narrower subject's phrase too" {
  name = each("Crane (bird)", "Crane（bird）", "Crane (bird) (Gruidae)", "Crane (bird (Gruidae))")
  subjects = tower_cranes.replace("Crane (bird)", name)
  var desk = desk_over(subjects, rows_with("crane, heron", ["Tower crane, bird's-eye view"]))
  expect desk.screen.contains("! 1 picture set apart: Crane (machine)?")
}

test "\"crane bird\" still names the bird if it's alone, or is also a synonym" {
  (subjects, caption) = each(
    (Text(tower_cranes), "Crane, bird's-eye view of machinery and a jib"),
    (tower_cranes.replace("(bird)", "(bird) = crane birds"), "Tower crane, bird's-eye view"),
  )

  var desk = desk_over(subjects, rows_with("crane, heron", [caption]))
  expect not desk.screen.contains("set apart")
}
