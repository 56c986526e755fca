// Splits a sheet's text into rows of cells. A quote mark that was typed in one cell can pair with
// one in another, and so hide all that's between them.
part of sheets

const ditto_marks: List<Text> = [`"`, "“", "”"]
const ditto_advice = "a cell has only a ditto mark. Write out what it stands for."
const quote_advice = "a quote mark would join its cell to those after it. Close the quote in that cell, or take it out."

fn split_into_cells(pasted: Str) -> List<List<Text>> {
  claim terminates
  claim never panics

  // Text that's copied out of a file may still start with its byte-order mark.
  text = pasted.trim_prefix("\u{feff}")
  first_line = text.cut('\n').0
  separator: csv.Separator = if first_line.has('\t') {
    '\t'
  } else {
    csv.guess_separator(first_line)
  }

  // Copied cells have tabs between them, and their quotes aren't escaped as a saved file's are.
  leniency = csv.Leniency { quotes: if separator == '\t' { :allow_stray } else { :strict } }
  repaired = csv.repair(text, separator, leniency)
  var reader = csv.reader_with_blank_lines(repaired, separator), lines = List<List<Text>>()
  loop {
    number = lines.size + 1
    has_row = reader.next() catch e {
      if repaired.lines().get(reader.line - 1) is some(typed)
          and typed.split(separator).list().any(is_ditto) {
        fail problem_in(number, ditto_advice)
      }

      runs_on = e.line > reader.line or e.kind is :unclosed_quote | :text_after_quote
      if separator == '\t' and runs_on { fail problem_in(number, quote_advice) }

      fail SheetProblem { message: "That isn't a spreadsheet's text: {e}" }
    }

    if not has_row { return lines }

    // An old Mac's lines end in CR alone.
    cells = reader.row.map(cell => cell.replace("\r", "\n"))
    if cells.any(cell => is_ditto(cell) or opens_at_ditto(cell, separator)) {
      fail problem_in(number, ditto_advice)
    }

    // Quotes from the end of one row to the start of the next hide no tab, but make a wide row.
    is_wide = cells.size > (lines.first()?.size else cells.size)
    if separator == '\t' and cells.any(cell => cell.has('\t') or (is_wide and cell.has('\n'))) {
      fail problem_in(number, quote_advice)
    }

    lines.push(reader.row)
  }
}

fn is_ditto(cell: Str) -> Bool { ditto_marks.has(unicode.trim(cell)) }

// Whether the quote that opened this cell stood alone in its column, and either the closing one did
// too, or the two have both a line's end and a separator between them.
fn opens_at_ditto(cell: Str, separator: csv.Separator) -> Bool {
  pieces = cell.split('\n').list().flat_map(line => line.split(separator).list())
  if pieces.size == 1 or not pieces[0].is_blank() { return false }
  pieces[pieces.size - 1].is_blank() or (cell.has('\n') and cell.has(separator))
}
