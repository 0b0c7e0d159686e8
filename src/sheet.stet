// The columns of a board's sheet. Every cell below the header is a number, so one plain form suits
// both spreadsheets and scripts.
import csv
import ./timing { Target, Timing }

const header: List<Text> = [
  "width", "height", "target_hz", "divider",
  "h_front_porch", "h_sync", "h_back_porch", "h_total",
  "v_front_porch", "v_sync", "v_back_porch", "v_total",
  "refresh_numerator", "refresh_denominator", "error_millihertz",
]

pub data Mode { target: Target, timing: Timing }

pub fn write(modes: [Mode]) -> csv.Writer {
  claim result.pending_text() == line_of(header) + modes.flat_map(mode => line_of(row_for(mode)))

  var sheet = csv.Writer.for_programs(',')
  sheet.write_row(header)
  for at, mode in modes {
    invariant sheet.pending_text()
      == line_of(header) + modes[..at].flat_map(done => line_of(row_for(done)))

    sheet.write_row(row_for(mode))
  }

  sheet
}

fn row_for(mode: Mode) -> List<Text> {
  claim result.size == header.size
  claim every at, heading in header { belongs_under(heading, result[at], mode) }

  (target, solved) = (mode.target, mode.timing)
  var cells: List<Text> = [
    "{target.width}",
    "{target.height}",
    target.refresh_hz.text(),
    "{solved.divider}",
  ]
  for axis in [solved.horizontal, solved.vertical] {
    cells.append(["{axis.front_porch}", "{axis.sync}", "{axis.back_porch}", "{axis.total}"])
  }

  refresh = solved.refresh_hz
  cells + ["{refresh.numerator}", "{refresh.denominator}", solved.error_millihertz.text()]
}

spec fn line_of(cells: [Text]) -> [u8] { csv.format_row(cells, cells.size, ',') + "\r\n" }

spec fn belongs_under(heading: Str, cell: Str, mode: Mode) -> Bool {
  (across, down) = (mode.timing.horizontal, mode.timing.vertical)
  match heading {
    "width" => cell.to_int() == mode.target.width
    "height" => cell.to_int() == mode.target.height
    "target_hz" => cell == mode.target.refresh_hz.text()
    "divider" => cell.to_int() == mode.timing.divider
    "h_front_porch" => cell.to_int() == across.front_porch
    "h_sync" => cell.to_int() == across.sync
    "h_back_porch" => cell.to_int() == across.back_porch
    "h_total" => cell.to_int() == across.total
    "v_front_porch" => cell.to_int() == down.front_porch
    "v_sync" => cell.to_int() == down.sync
    "v_back_porch" => cell.to_int() == down.back_porch
    "v_total" => cell.to_int() == down.total
    "refresh_numerator" => cell.to_int() == mode.timing.refresh_hz.numerator
    "refresh_denominator" => cell.to_int() == mode.timing.refresh_hz.denominator
    "error_millihertz" => cell == mode.timing.error_millihertz.text()
    else => false
  }
}
