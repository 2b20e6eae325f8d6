// A sheet that's been cut into cells, with its headings. They're found here, once, for all that
// reads the sheet afterward.
import ./headings { Headings }
import ./rows { Row, Separator, cut_rows }

pub type Grid {
  pub readonly separator: Separator,
  pub readonly rows: List<Row>,
  pub readonly headings: Headings,
}
  claim identical(@headings, Headings.of(@rows))

pub fn Grid.new(lines: [Str], separator: Separator) -> Grid {
  rows = cut_rows(lines, separator)
  headings = Headings.of(rows)
  Grid { separator, rows, headings }
}

pub fn Grid.above_body(self) -> [Row] { @rows[..@headings.body_start] }

// The rows from the first account down.
pub fn Grid.body(self) -> [Row] { @rows[@headings.body_start..] }

pub fn Grid.widest(self) -> Size { @rows.map(row => row.cells.size).max() else 0 }

// How many cells a line should have.
pub fn Grid.usual_width(self) -> Int {
  widths = @rows.filter(row => row.looks_like_account()).map(row => row.cells.size).sorted()
  max(@headings.header?.cells.size else 0, widths.get((widths.size - 1) / 2) else 0)
}
