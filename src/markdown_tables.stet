// Recognizes the rows of a table, as GitHub defines one. Pipes divide a row into cells, unless
// they're escaped, and those at its ends may be left out.

// Whether it has a cell of dashes, perhaps between colons, for each of the header's cells.
pub fn is_delimiter_row(row: Str, header: Str) -> Bool {
  if row[0] is not ('|' | ':' | '-') { return false }
  cells = row.trim().trim_prefix("|").trim_suffix("|").split('|').list()
  cells.all(cell => is_dashes(cell)) and cells.size == cell_count(header)
}

fn is_dashes(cell: Str) -> Bool {
  dashes = cell.trim().trim_prefix(":").trim_suffix(":")
  not dashes.is_empty() and dashes.skip(0, "-") == dashes.size
}

pub fn cell_count(row: Str) -> Int {
  cells = row.trim().trim_prefix("|")
  closed = cells.count("|") - cells.count(`\|`)
  is_last_open = not cells.is_empty() and (cells.ends_with(`\|`) or not cells.ends_with("|"))
  closed + Int(is_last_open)
}

expect cell_count(each("", "|", " | ")) == 0
expect cell_count(each("a", "|a|", "||", `a\|b`, `a\|`, `a\||`, `a\\|b`)) == 1
expect cell_count(each("a|b", "| a | b |", "|||", `a|\|`)) == 2
