// Builds two-way tables for the tests and the scripts. The last row and column are the totals.

import rounded { Limits, Problem, Sheet }

// Positions start at 0, but names at 1, so the first cell is "1,1".
pub fn cell_name(r: Int, c: Int) -> Text { "{r + 1},{c + 1}" }

// Gives each cell a value under 1,000, with no pattern that would make a table easy.
pub fn scattered(r: Int, c: Int) -> Int {
  (row, column) = (r + 1, c + 1)
  (37 * row * row + 101 * column + 13 * row * column) % 1000
}

// Returns a table's true values, given those of its cells. The sizes leave out the totals.
pub fn true_table(height: Size, width: Size, truth: fn(Int, Int) -> Int) -> List<List<Int>> {
  var rows = List.filled_by(height, r => List.filled_by(width, c => truth(r, c)))
  for edit row in rows { row.push(row.sum()) }
  rows.push(List.filled_by(width + 1, c => rows.sum(row => row[c])))
  rows
}

// Has `add_figure` add each cell and total, given its name and position, and then adds the sums.
pub fn add_table(
  edit sheet: Sheet,
  height: Size,
  width: Size,
  add_figure: fn(edit Sheet, Str, Int, Int) fails Problem,
) {
  for r in 0..=height {
    for c in 0..=width { add_figure(edit sheet, cell_name(r, c), r, c) }
  }

  for r in 0..=height {
    sheet.sum(cell_name(r, width), List.filled_by(width, c => cell_name(r, c)))
  }

  for c in 0..=width {
    sheet.sum(cell_name(height, c), List.filled_by(height, r => cell_name(r, c)))
  }
}

// Returns a table of counts that are rounded to a step of 5, given its true values.
pub fn counts_in_fives(
  rows: [List<Int>],
  is_blank: fn(Int, Int) -> Bool,
  marks_totals: Bool,
  limits: Limits = Limits {},
) -> Sheet {
  var sheet = Sheet.new(limits)
  (height, width) = (rows.size - 1, rows[0].size - 1)
  add_table(edit sheet, height, width, (edit table, name, r, c) => {
    if is_blank(r, c) {
      table.blank(name)
    } else {
      table.figure(name, "{(rows[r][c] + 2) / 5 * 5}", :half_up, :step("5"))
    }

    if marks_totals or (r < height and c < width) { table.count(name) }
  })

  sheet
}
