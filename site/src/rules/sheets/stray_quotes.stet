// Finds the quote marks that weren't meant to quote a cell, which refuse a sheet at their row.
part of sheets

table StrayQuote | advice: Str {
  ditto          | "a cell has only a ditto mark. Write out what it stands for."
  joins_cells    | "a quote mark would join its cell to those after it. Close the quote in that cell, or take it out."
}

const ditto_marks: List<Text> = [`"`, "“", "”"]

// This is for a row that could be read. `width` is the number of headings.
fn stray_quote_in(row: [Text], separator: csv.Separator, width: Int) -> StrayQuote? {
  // An old Mac's lines end in CR alone.
  cells = row.map(cell => cell.replace("\r", "\n"))
  if cells.any(cell => is_ditto(cell) or was_opened_by_ditto(cell, separator)) { return :ditto }
  if separator != '\t' { return none }

  // Quotes from the end of one row to the start of the next hide no tab, but make a wide row.
  is_wide = cells.size > width
  if cells.any(cell => cell.has('\t') or (is_wide and cell.has('\n'))) {
    :joins_cells
  } else {
    none
  }
}

// This is for a row that couldn't be read, which starts on this line of the text.
fn stray_quote_behind(
  failure: csv.ParseError,
  text: Str,
  line: Int,
  separator: csv.Separator,
) -> StrayQuote? {
  if text.lines().get(line - 1) is some(typed) and typed.split(separator).list().any(is_ditto) {
    return :ditto
  }

  runs_on = failure.line > line or failure.kind is :unclosed_quote | :text_after_quote
  if separator == '\t' and runs_on { :joins_cells } else { none }
}

fn is_ditto(cell: Str) -> Bool { ditto_marks.has(unicode.trim(cell)) }

// A straight ditto mark reads as the start of a quoted cell, which runs on to the next quote mark.
// These two rows read as one, whose last cell is all that lies between the marks, `⏎Cy,York,`:
//
//     Bo,Hull,"
//     Cy,York,"
//
// Such a cell starts with a separator or a line's end, since the ditto stood alone in its column. A
// real cell may start that way too, so it takes a second sign: it also ends that way, or it has
// both a separator and a line's end.
fn was_opened_by_ditto(cell: Str, separator: csv.Separator) -> Bool {
  pieces = cell.split('\n').list().flat_map(line => line.split(separator).list())
  opener_stood_alone = pieces.size > 1 and pieces[0].is_blank()
  if not opener_stood_alone { return false }
  closer_stood_alone = pieces[pieces.size - 1].is_blank()
  closer_stood_alone or (cell.has('\n') and cell.has(separator))
}

// The cells that come of the rows above, of `Bo,","`, and of a second row that ends in `Plot 30"`.
expect ["\nCy,York,", ",", "\nCy,York,Plot 30"].all(cell => was_opened_by_ditto(cell, ','))
expect not ["Tea, cake", "\nPicnic", ", Jr."].any(cell => was_opened_by_ditto(cell, ','))
