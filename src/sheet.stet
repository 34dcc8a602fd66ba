// The report on a graded lot.
import csv
import system
import unicode
import ./chip { Defect }
import ./grading { Finding }
import ./percent { Percent }

pub data Row { name: Text, finding: Finding }

const heading: List<Text> = ["chip", "worst", "best", "verdict", "cause", "mended", "worst order"]

fn Row.cells(self) -> List<Text> {
  grade = @finding.grade
  scores: List<Text> = [@name, "{grade.worst}", "{grade.best}", "{grade.verdict.name}"]
  if grade.verdict == :pass { return scores + ["-", "-", "-"] }

  order = system.decode_file_name(grade.worst_order.join(" "))
  cause = @finding.cause() else return scores + ["unclear", "-", order]
  scores + ["{cause.defect.name}", "{cause.grade.worst}", order]
}

pub fn passed_count(rows: [Row]) -> Int { rows.count(row => row.finding.grade.verdict == :pass) }

pub fn for_people(rows: [Row], mark: Percent) -> Text {
  cells = [heading] + rows.map(row => row.cells())
  var text = unicode.format_table(cells, [:left, :right, :right, :left, :left, :right, :left])
  text.add("\npassed: {passed_count(rows).with_commas()} of {rows.size.with_commas()} at {mark}%\n")
  for defect in Defect.all {
    cured = rows.count(row => row.finding.is_cured_by(defect))
    text.add("with {defect.name} mended: {cured.with_commas()} more\n")
  }

  text
}

// This gives bytes, so that a program's name is as it was given even if it isn't UTF-8.
pub fn as_csv(rows: [Row]) -> List<u8> {
  var text = ""
  csv.add_exact_row(edit text, heading, ',', :lf)
  for row in rows { csv.add_exact_row(edit text, row.cells(), ',', :lf) }
  system.raw_name_bytes(text)
}
