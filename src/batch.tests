import random
import ./fixtures { draw_gap, with_invisibles }
import ./model { Model }

const header = "shoot,file,caption,tags\n"

fn files(shoot: Shoot) -> List<Text> { shoot.pictures.map(picture => picture.file) }

test "pictures are grouped by shoot, wherever their rows are" {
  shoots = parse(header + "Marsh,1.jpg,,\nDocks,1.jpg,,\n Marsh ,2.jpg,,\n,,,\n")
  expect shoots.map(shoot => shoot.id.title()) == ["Marsh", "Docks"]
  expect files(shoots[0]) == ["1.jpg", "2.jpg"] and files(shoots[1]) == ["1.jpg"]
}

test "two photographers' shoots stay apart, though they have the same name" {
  shoots = parse("photographer,{header}Ann,Day 1,1.jpg,,\nBo,Day 1,1.jpg,,\n")
  expect shoots.map(shoot => shoot.id.title()) == ["Day 1 (Ann)", "Day 1 (Bo)"]
}

test "they stay apart if the photographer's heading ends in a no-break space" {
  shoots = parse("photographer\u{a0},{header}Ann,Day 1,1.jpg,,\nBo,Day 1,2.jpg,,\n")
  expect shoots.map(shoot => shoot.id.title()) == ["Day 1 (Ann)", "Day 1 (Bo)"]
}

test "a shoot's name is blank if it's just a no-break space" {
  expect parse(header + "\u{a0},1.jpg,,") fails Error { line: 2, problem: :blank("shoot") }
}

test "each picture is in its own shoot, whatever spaces are around the headings" (seed: u64) {
  var rng = random.new(seed)
  plain = Model.draw(edit rng)
  (headings, rows) = plain.pictures_text().cut('\n')
  var padded = List<Text>()
  for name in headings.split(',') {
    padded.push(if rng.chance(0.3) { draw_gap(edit rng) + name + draw_gap(edit rng) } else { name })
  }

  shoots = parse("{padded.join(",")}\n{rows else ""}{draw_gap(edit rng)},,,,\n")
  expect shoots.map(shoot => (shoot.id.photographer, shoot.id.name)) == model.shoot_ids
  for at, shoot in shoots {
    expect files(shoot) == plain.pictures_of(at).map(picture => picture.file)
  }
}

test "a tag counts once, however it's spelled" {
  picture = parse(header + "Marsh,1.jpg,\"Two\nlines\",\"Crane, dawn; CRANE,,\"")[0].pictures[0]
  expect picture.caption == "Two lines"
  expect picture.tags == [Tag { text: "Crane", key: "crane" }, Tag { text: "dawn", key: "dawn" }]
}

test "a spreadsheet's separator, headings and extra columns are accepted" {
  text = "\u{feff}Tags|ISO| File|Caption|Shoot\r\ncrane, dawn|100|1.jpg|Mist|Marsh\r\n"
  picture = parse(text.replace("|", each(";", "\t")))[0].pictures[0]
  expect picture.file == "1.jpg" and picture.tags.size == 2
}

test "a mistake is reported with its line" {
  expect parse("shoot,file,tags\n") fails Error { line: 1, problem: :missing_column("caption") }
  expect parse(header) fails Error { line: 2, problem: :no_pictures }
  expect parse(header + " ,1.jpg,,") fails Error { line: 2, problem: :blank("shoot") }
  expect parse(header + "A,,Mist,") fails Error { line: 2, problem: :blank("file") }
  expect parse(header + "A,1.jpg,,\nA,1.jpg,,") fails Error { line: 3, problem: :repeated_file }
  expect parse(header + "A,1.jpg,,crane,dawn") fails Error {
    line: 2,
    problem: :not_csv(:wrong_cell_count),
  }
}

test "any text is either read or refused" (text: Text) {
  shoots = parse(header + text) catch _ { return }
  expect not shoots.is_empty()
}

test "any two files are refused when they're joined, however the second is headed" (seed: u64) {
  var rng = random.new(seed)
  first = Model.draw(edit rng).pictures_text()
  var headings: List<Text> = ["shoot", "file", "caption", "tags"]
  headings.push(["photographer", "iso", ""][rng.below(3)])
  rng.shuffle(edit headings)
  for edit name in headings {
    if rng.chance(0.3) { name = name.upper_ascii() }
    if rng.chance(0.3) {
      name = draw_gap(edit rng) + with_invisibles("{name} ", edit rng)
    }
  }

  expect parse("{first}{headings.join(",")}\na,b,c,d,e\n") fails Error { line, .. }
    and line == first.lines().size + 1
}

test "a picture may have some of the headings as its cells" {
  expect parse(header + each("shoot,file,caption,", "tags,tags,tags,tags")).size == 1
}
