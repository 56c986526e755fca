// Lists a photo, or changes one.
import text_search
import unicode
import widgets/combobox { MultiSelect, Option }
import ../rules/family { PersonId, unused_id }
import ../rules/photo { Photo, Taken }
import ../rules/reel { PhotoId }
import ../state/dialogs
import ../state/project
import ./form { Form }

pub view PhotoForm(id: PhotoId?) {
  var caption = photo_or_blank(id).caption
  var date = photo_or_blank(id).taken?.digits() else ""
  var people = photo_or_blank(id).people.keys()
  var problem: Text? = none

  fn save() {
    var photo = photo_or_blank(id)
    (photo.caption, photo.taken, photo.people) =
      (unicode.trim(@caption), Taken.read(@date), Set.of(@people))
    if photo.caption.is_empty() {
      @problem = "Give the photo a caption."
    } else if photo.taken is none and not @date.is_blank() {
      @problem = "Write the date as 1962, 1962-07 or 1962-07-04, or leave it blank."
    } else {
      project.change(album => album.put_photo(id else unused_id(album.photos), photo))
      dialogs.close()
    }
  }

  fn delete(listed: PhotoId) {
    project.change(album => album.delete_photo(listed))
    dialogs.close()
  }

  <Form
    title={if id is none { "List a photo" } else { "Edit the photo" }}
    problem={@problem}
    on.save={save()}
  >
    <label>"Caption" <input autofocus value={edit @caption}/></label>
    <label>"Date" <input placeholder="1962, 1962-07 or 1962-07-04" value={edit @date}/></label>
    <PeopleField people={edit @people}/>
    view extra_buttons() {
      if id is some(listed) {
        <button type="button" class="ghost danger" on.click={delete(listed)}>"Delete photo"</button>
      }
    }
  </Form>
}

fn photo_or_blank(id: PhotoId?) -> Photo {
  if id is some(listed) and project.settled.photos.get(listed) is some(photo) { return photo }
  Photo { caption: "" }
}

view PeopleField(edit people: List<PersonId>) {
  var typed = ""
  live family = project.settled.family
  live matches = @family.people.keys()
    .filter(person => text_search.contains("{@family.name_of(person)} {home_of(person)}", @typed))

  <div class="field">
    <label for="people">"Who's in it"</label>
    <MultiSelect
      id="people"
      placeholder="Type a name or a household"
      no_options="Nobody else matches. Add relatives under Family."
      chosen={@people.map(option_for)}
      options={@matches.map(option_for)}
      on.search={@typed = value}
      on.change={@people = value.filter_map(option => option.value.to_int())}
    >
      view row(option) {
        "{option.label} " <small class="muted">{home_of(option.value.to_int() else 0)}</small>
      }
    </MultiSelect>
  </div>
}

fn option_for(person: PersonId) -> Option {
  Option { value: "{person}", label: project.settled.family.name_of(person) }
}

fn home_of(person: PersonId) -> Text {
  family = project.settled.family
  family.household_name(family.people.get(person)?.household else return "")
}
