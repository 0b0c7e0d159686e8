// The columns of a board's sheet. Every cell below the header is a number, so one plain form suits
// both spreadsheets and scripts.
import csv
import ./timing { Target, Timing }

const header: List<Text> = [
  "width", "height", "target_hz", "divider",
  "h_front_porch", "h_sync", "h_back_porch", "h_total",
  "v_front_porch", "v_sync", "v_back_porch", "v_total",
  "refresh_numerator", "refresh_denominator", "error_millihertz",
]

pub fn begin() -> csv.Writer {
  var sheet = csv.Writer.for_programs(',')
  sheet.write_row(header)
  sheet
}

pub fn row_for(target: Target, solved: Timing) -> List<Text> {
  var cells: List<Text> = [
    "{target.width}",
    "{target.height}",
    target.refresh_hz.text(),
    "{solved.divider}",
  ]
  for axis in [solved.horizontal, solved.vertical] {
    cells.append(["{axis.front_porch}", "{axis.sync}", "{axis.back_porch}", "{axis.total}"])
  }

  refresh = solved.refresh_hz
  cells + ["{refresh.numerator}", "{refresh.denominator}", solved.error_millihertz.text()]
}
