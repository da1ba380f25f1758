// The CSV file that goes to the agency, with a row for each picture.
import csv
import unicode
import ./batch { Picture, Shoot, ShootId }
import ./decisions { Decisions, Edits, PictureId }
import ./tagging
import ./vocabulary { Vocabulary }

const heading: List<Text> = ["photographer", "shoot", "file", "caption", "keywords"]
const file_column = 2

// The heading, and then each picture in order, with the decisions about that picture and no others.
spec fn expected_rows(tree: Vocabulary, shoots: [Shoot], decided: Decisions) -> [List<Text>] {
  [heading] + shoots.flat_map(shoot => shoot.pictures.map(picture => {
    row(tree, shoot.id, picture, decided.about(PictureId { shoot: shoot.id, file: picture.file }))
  }))
}

pub fn to_csv(tree: Vocabulary, shoots: [Shoot], decided: Decisions) -> Text {
  // The text reads back as these cells, apart from the marks that keep one from being a formula.
  // Only plain file names may then be written again.
  spec cells = expected_rows(tree, shoots, decided)
  claim if cells.all(each => not is_wrongly_marked(each[file_column])) {
    csv.is_written_table(result, cells, ',', true)
  }

  claim before csv.with_changes(text, _, changes) {
    csv.is_written_table(text, cells, ',', true) and every change in changes {
      change is :set(number, column, name)
        and column == file_column
        and 1 <= number <= cells.size
        and cells[number - 1][column] == name
        and is_wrongly_marked(name)
    }
  }

  rows = [heading] + shoots.flat_map(shoot => shoot.pictures.map(picture => {
    row(tree, shoot.id, picture, decided.edits(shoot.id, picture.file))
  }))

  // The writer can't leave the mark off one cell, so those are put right afterward.
  marked = write_rows(rows)
  changes = file_changes(rows)
  if changes.is_empty() { return marked }
  csv.with_changes(marked, csv.Writer.for_programs(','), changes) catch _ {
    panic("the rows were just written")
  }
}

fn file_changes(rows: [List<Text>]) -> List<csv.Change> {
  claim every change in result {
    change is :set(number, column, name)
      and column == file_column
      and 1 <= number <= rows.size
      and rows[number - 1].get(column) == name
      and is_wrongly_marked(name)
  }

  var changes = List<csv.Change>()
  for at, cells in rows {
    name = cells[file_column]
    if is_wrongly_marked(name) { changes.push(:set(at + 1, file_column, name)) }
  }

  changes
}

// A plain name has to match its file, and can't call a function or a program. It's only marked as a
// formula if it starts with a hyphen.
fn is_wrongly_marked(file: Str) -> Bool {
  file.starts_with("-") and file.chars.all(char => is_plain(char))
}

// An accent may be a character of its own, after its letter.
fn is_plain(char: Char) -> Bool {
  unicode.is_letter(char)
    or unicode.is_digit(char)
    or char is '.' | '-' | '\u{2010}' | '\u{2011}' | '_'
    or unicode.category(char) is :space_separator | :nonspacing_mark | :spacing_mark
}

fn write_rows(rows: [List<Text>]) -> Text {
  proved require every cells in rows { cells.size > 0 }
  claim csv.is_written_table(result, rows, ',', true)

  // Most cells come from photographers, so a spreadsheet mustn't run one as a formula.
  var out = csv.Writer.for_people(',')
  for at, cells in rows {
    // The text so far reads back as the rows so far.
    invariant csv.is_written_table(out.pending_text(), rows[..at], ',', true)

    spec before = out
    out.write_row(cells)
    proof csv.written_table_grows(out.pending_text(), before.pending_text(), rows, at, out)
  }

  out.take_text()
}

fn row(tree: Vocabulary, shoot: ShootId, picture: Picture, edits: Edits) -> List<Text> {
  claim result.size == heading.size
  claim result[0] == shoot.photographer and result[1] == shoot.name
  claim result[2] == picture.file and result[3] == picture.caption
  claim result[4] == tagging.keyword_names(tree, picture, edits).join("; ")

  names = tagging.keyword_names(tree, picture, edits)
  [shoot.photographer, shoot.name, picture.file, picture.caption, names.join("; ")]
}
