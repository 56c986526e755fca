// Splits a sheet's text into rows of cells. A quote mark that was typed in one cell can pair with
// one in another, and so hide all that's between them, which stray_quotes.stet looks out for.
part of sheets

fn split_into_cells(pasted: Str) -> List<List<Text>> {
  claim terminates
  claim never panics

  // Text that's copied out of a file may still start with its byte-order mark.
  text = pasted.trim_prefix("\u{feff}")
  separator = separator_of(text)
  repaired = csv.repair(text, separator, leniency_for(separator))
  var reader = csv.reader_with_blank_lines(repaired, separator), lines = List<List<Text>>()
  loop {
    stray = {
      if not reader.next() { return lines }
      stray_quote_in(reader.row, separator, lines.first()?.size else reader.row.size)
    } catch e {
      stray_quote_behind(e, repaired, reader.line, separator)
        else fail SheetProblem { message: "That isn't a spreadsheet's text: {e}" }
    }

    if stray is some(quote) { fail problem_in(lines.size + 1, quote.advice) }
    lines.push(reader.row)
  }
}

// Cells that are copied from a spreadsheet have tabs between them.
fn separator_of(text: Str) -> csv.Separator {
  first_line = text.cut('\n').0
  if first_line.has('\t') { '\t' } else { csv.guess_separator(first_line) }
}

// The quotes in copied cells aren't escaped, as those in a saved file are.
fn leniency_for(separator: csv.Separator) -> csv.Leniency {
  csv.Leniency { quotes: if separator == '\t' { :allow_stray } else { :strict } }
}
