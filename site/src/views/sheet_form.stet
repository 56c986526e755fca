// Takes a spreadsheet of relatives or of photos, pasted or from a file.
import icons { Icon }
import uploads
import widgets/toasts
import ../example/example { photos_sheet, relatives_sheet }
import ../rules/album { Album }
import ../rules/sheets
import ../state/dialogs
import ../state/project
import ./form { Form }
import ./wording

// The sheet's own headings say which it is. This only chooses the advice.
pub table Sheet | title: Str         | advice: Str {
  relatives     | "Import relatives" | "Name and Household are needed. Descends from and Born can be left out."
  photos        | "Import photos"    | "Caption and People are needed, with semicolons between names. Date can be left out."
}

pub view SheetForm(sheet: Sheet) {
  var text = ""
  var problem: Text? = none
  live sample = if sheet == :relatives { relatives_sheet } else { photos_sheet }

  action read(file: File) {
    restart if running

    contents = await Files.read_text(file)
    @text = contents else ""
    @problem = if contents is none {
      "Save the sheet as “CSV UTF-8”, or paste its cells here."
    } else {
      none
    }
  }

  fn add() {
    before = copy project.settled
    typed = copy @text
    unread = {
      project.change(album => sheets.add_sheet(edit album, typed))
      sheets.unread_columns(typed)
    } catch refusal {
      @problem = refusal.message
      return
    }

    toasts.show(report(before, project.settled, unread))
    dialogs.close()
  }

  <Form
    title={sheet.title}
    problem={@problem}
    is_stale={_ => false}
    save_label="Import"
    on.save={add()}
  >
    <p class="muted">"Paste cells from a spreadsheet, with their headings. {sheet.advice}"</p>
    <textarea
      autofocus
      aria-label="Cells"
      wrap="off"
      placeholder={@sample.lines()[..6].join("\n")}
      value={edit @text}
    ></textarea>
    view extra_buttons() {
      <uploads.FileButton
        accept=".csv,.tsv,.txt"
        multiple={false}
        on.files={for file in value { read(file) }}
      >
        <Icon name={icons.sheet}/>"Choose a CSV file"
      </uploads.FileButton>
    }
  </Form>
}

fn report(before: Album, after: Album, unread: [Text]) -> Text {
  people = after.family.people.size - before.family.people.size
  photos = after.photos.size - before.photos.size
  years = before.family.people.count((id, person) => after.family.people[id].born != person.born)

  var news = List<Text>()
  if people > 0 {
    news.push("Added {people.with_noun("relative", "relatives")}.")
  }

  if photos > 0 { news.push("Added {photos.with_noun("photo", "photos")}.") }
  if years > 0 {
    news.push("Filled in {years.with_noun("year", "years")} of birth.")
  }

  if news.is_empty() { news.push("No new relatives or photos were in it.") }
  if not unread.is_empty() {
    news.push("Nothing under {wording.listed(unread.map(heading => "“{heading}”"))} was read.")
  }

  news.join(" ")
}
