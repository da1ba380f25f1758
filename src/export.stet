// The CSV file that goes to the agency, with a row for each picture.
import csv
import ./batch { Picture, Shoot, ShootId }
import ./decisions { Decisions, Edits, PictureId }
import ./tagging
import ./vocabulary { Vocabulary }

const heading: List<Text> = ["photographer", "shoot", "file", "caption", "keywords"]

// The heading, and then each picture in order, with the decisions about that picture and no others.
spec fn sheet(tree: Vocabulary, shoots: [Shoot], decided: Decisions) -> [List<Text>] {
  [heading] + shoots.flat_map(shoot => shoot.pictures.map(picture => {
    row(tree, shoot.id, picture, decided.about(PictureId { shoot: shoot.id, file: picture.file }))
  }))
}

pub fn to_csv(tree: Vocabulary, shoots: [Shoot], decided: Decisions) -> Text {
  // The text reads back as these cells, apart from the marks that keep one from being a formula.
  claim csv.is_written_table(result, sheet(tree, shoots, decided), ',', true)

  rows = [heading] + shoots.flat_map(shoot => shoot.pictures.map(picture => {
    row(tree, shoot.id, picture, decided.edits(shoot.id, picture.file))
  }))

  write_rows(rows)
}

fn write_rows(rows: [List<Text>]) -> Text {
  proved require every cells in rows { cells.size > 0 }
  claim csv.is_written_table(result, rows, ',', true)

  // Most cells come from photographers, so a spreadsheet mustn't run one as a formula.
  var out = csv.Writer.for_people(',')
  for at, cells in rows {
    // The text so far reads back as the rows so far.
    invariant csv.is_written_table(out.pending_text(), rows[..at], ',', true)

    spec before = out
    out.write_row(cells)
    proof csv.written_table_grows(out.pending_text(), before.pending_text(), rows, at, out)
  }

  out.take_text()
}

fn row(tree: Vocabulary, shoot: ShootId, picture: Picture, edits: Edits) -> List<Text> {
  claim result.size == heading.size
  claim result[0] == shoot.photographer and result[1] == shoot.name
  claim result[2] == picture.file and result[3] == picture.caption
  claim result[4] == tagging.keyword_names(tree, picture, edits).join("; ")

  names = tagging.keyword_names(tree, picture, edits)
  [shoot.photographer, shoot.name, picture.file, picture.caption, names.join("; ")]
}
