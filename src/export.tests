import random
import ./batch { ShootId }
import ./decisions { Change }
import ./fixtures { bird_alone, decide, example_tree, keywords_in, rows_in, shoots_of }
import ./outline

// Returns each picture's keywords, after these changes to the first picture.
fn exported(rows: Str, changes: [Change] = []) -> List<Text> {
  var decided = Decisions.new()
  shoots = shoots_of(rows)
  for change in changes { decide(edit decided, shoots[0], [0], change) }
  keywords_in(to_csv(example_tree(4), shoots, decided))
}

test "synonyms become one keyword, and open tags are left out" {
  rows = "Marsh,1.jpg,A sandhill crane,crane; dawn; Sunrise; moody; herons"
  expect exported(rows) == ["Sunrise; Time of day"]
}

test "a picture that's tagged with a snowflake doesn't get the keyword for a sun" {
  tree = outline.parse("limit: 4\nSun = ☀\u{fe0f}")
  text = to_csv(tree, shoots_of("A,1,,❄\u{fe0f}\nA,2,,☀\u{fe0f}"), Decisions.new())
  expect keywords_in(text) == ["", "Sun"]
}

test "a choice settles its own shoot, and not the same tag and file in another" {
  changes: List<Change> = [:choose("crane", :meaning("Crane (bird)"))]
  expect exported("Marsh,1.jpg,,crane\nDocks,1.jpg,,crane", changes) == [bird_alone, ""]
}

test "a discarded tag and a removed keyword are left out" {
  changes: List<Change> = [:choose("crane", :discarded), :remove("Heron")]
  expect exported("Marsh,1.jpg,,crane; heron; dusk", changes) == ["Sunset; Time of day"]
}

test "a tag whose chosen subject is gone doesn't fall to the meaning that's left" {
  changes: List<Change> = [:choose("heron", :meaning("Heron (boat)"))]
  expect exported("Marsh,1.jpg,,heron", changes) == [""]
}

test "a photographer's text is quoted, and can't run as a formula" {
  text = to_csv(
    example_tree(),
    shoots_of("Marsh,1.jpg,=1+1,\nMarsh,2.jpg,\"Wet, cold\","),
    Decisions.new(),
  )
  expect csv.rows(text, ',') == [
    ["photographer", "shoot", "file", "caption", "keywords"],
    ["", "Marsh", "1.jpg", "'=1+1", ""],
    ["", "Marsh", "2.jpg", "Wet, cold", ""],
  ]
}

test "a tag that's two subjects by any regular plural isn't exported unasked" {
  (one, many) = each(
    ("turkey", "turkeys"),
    ("glass", "glasses"),
    ("box", "boxes"),
    ("waltz", "waltzes"),
    ("match", "matches"),
    ("ash", "ashes"),
    ("domino", "dominoes"),
    ("piano", "pianos"),
    ("day lily", "day lilies"),
  )

  tree = outline.parse("limit: 4\nFirst = {one}\nSecond = {many}")
  text = to_csv(tree, shoots_of("A,1,,{one}; {many}"), Decisions.new())
  expect keywords_in(text) == [""]
}

test "a plain file name goes out as it is, and the cells around it keep their marks" {
  rows = "A,-01.jpg,=1+1,heron\nA,=1+1.jpg,Mist,heron\n-B,-02.jpg,-02.jpg,"
  text = to_csv(example_tree(2), shoots_of(rows), Decisions.new())
  expect rows_in(text) == [
    ["", "A", "-01.jpg", "'=1+1", "Heron; Birds"],
    ["", "A", "'=1+1.jpg", "Mist", "Heron; Birds"],
    ["", "'-B", "-02.jpg", "'-02.jpg", ""],
  ]
}

const plain_pieces: List<Text> = [
  "-",
  "-",
  " ",
  "\u{202f}",
  ".",
  "_",
  "0",
  "٣",
  "a",
  "é",
  "e\u{301}",
  "鶴",
]

const other_pieces: List<Text> = [
  "=", "+", "@", "(", "|", "!", "'", "\"", ",", ";", "\t", "\n", "－",
]

// Returns a cell's text, and whether that's only letters, digits, spaces, dots, hyphens and
// underscores.
fn draw_cell(edit rng: random.Rng) -> (Text, Bool) {
  var pieces = rng.sample(plain_pieces, rng.below(4))
  is_plain = rng.chance(0.5)
  if not is_plain { pieces += rng.sample(other_pieces, rng.between(1, 2)) }
  rng.shuffle(edit pieces)
  ((if rng.chance(0.5) { "-" } else { "" }) + pieces.join(""), is_plain)
}

test "any plain file name goes out exactly, and every other cell as for a spreadsheet" (seed: u64) {
  var rng = random.new(seed), shoots = List<Shoot>(), expected: List<List<Text>> = [heading]
  for _ in 0..3 {
    id = ShootId { photographer: draw_cell(edit rng).0, name: draw_cell(edit rng).0 }
    var pictures = List<Picture>()
    for _ in 0..rng.between(1, 3) {
      (file, is_plain) = draw_cell(edit rng)
      caption = draw_cell(edit rng).0
      pictures.push(Picture { file, caption, tags: [] })

      var marked = csv.Writer.for_people(',')
      marked.write_row([id.photographer, id.name, file, caption, ""])
      var cells = csv.rows(marked.take_text(), ',')[0]
      if is_plain { cells[2] = file }
      expected.push(cells)
    }

    shoots.push(Shoot { id, pictures })
  }

  expect csv.rows(to_csv(example_tree(), shoots, Decisions.new()), ',') == expected
}
