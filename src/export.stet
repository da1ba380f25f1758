// The CSV file that goes to the agency, with a row for each picture.
import csv
import ./batch { Shoot }
import ./decisions { Decisions }
import ./tagging
import ./vocabulary { Vocabulary }

pub fn to_csv(tree: Vocabulary, shoots: [Shoot], decided: Decisions) -> Text {
  // Most cells come from photographers, so a spreadsheet mustn't run one as a formula.
  var out = csv.Writer.for_people(',')
  out.write_row(["photographer", "shoot", "file", "caption", "keywords"])
  for shoot in shoots {
    for picture in shoot.pictures {
      names = tagging.keyword_names(tree, picture, decided.edits(shoot.id, picture.file))
      out.write_row([
        shoot.id.photographer,
        shoot.id.name,
        picture.file,
        picture.caption,
        names.join("; "),
      ])
    }
  }

  out.take_text()
}
