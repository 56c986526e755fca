// Lists a photo, or changes one.
import icons { Icon }
import unicode
import uploads
import widgets/combobox { MultiSelect, Option }
import ../rules/family { Family, PersonId, unused_id }
import ../rules/name_keys
import ../rules/photo { Photo, Taken }
import ../rules/reel { PhotoId }
import ../state/dialogs
import ../state/media { Upload }
import ../state/names
import ../state/pictures
import ../state/project
import ../state/slides
import ./choice { Choice }
import ./form { Form }

pub view PhotoForm(id: PhotoId?) {
  var opened = photo_or_blank(id)
  var caption = @opened.caption
  var date = @opened.taken?.digits() else ""
  var people = @opened.people.map(Choice.as_opened)
  var picture = @opened.picture
  var upload: Upload? = none
  var problem: Text? = none
  live must_stay = id is some(listed) and project.settled.must_stay(listed)
  live has_changed = Photo { ..photo_or_blank(id), is_pinned: @opened.is_pinned } != @opened
  live is_anyone_lost = @people.any(person => person.is_lost(project.settled.family))

  action choose(file: File) {
    restart if running

    chosen = await pictures.take_in(file) else {
      @problem = "This browser can't show {Files.name(file)}."
      return
    }

    if @caption.is_blank() { @caption = chosen.attachment.title() }
    (@picture, @upload, @problem) = (chosen.attachment, chosen, none)
  }

  fn save() {
    if choose.running { return }
    photo = Photo {
      caption: unicode.trim(@caption),
      taken: Taken.read(@date),
      people: Set.of(@people.map(person => person.id)),
      picture: @picture,
    }

    if photo.caption.is_empty() {
      @problem = "Give the photo a caption."
    } else if photo.taken is none and not @date.is_blank() {
      @problem = "Write the date as 1962, 1962-07 or 1962-07-04, or leave it blank."
    } else {
      project.change(album => album.put_photo(id else unused_id(album.photos), photo))
      if @upload is some(chosen) { media.keep(chosen.attachment, chosen.file) }
      dialogs.close()
    }
  }

  fn delete(listed: PhotoId) {
    // Another tab may have pinned it since the button was drawn.
    if @must_stay { return }
    slides.take_out(listed, fate: :deleted)
    dialogs.close()
  }

  <Form
    title={if id is none { "List a photo" } else { "Edit the photo" }}
    problem={@problem}
    is_stale={_ => @has_changed or @is_anyone_lost}
    remove_label={if id is none { none } else { "Delete photo" }}
    can_remove={not @must_stay}
    on.save={save()}
    on.remove={delete(id else return)}
  >
    if (@upload?.file else media.file_of(@picture)) is some(file) {
      <img file={file} alt="The chosen picture"/>
    }
    <label>"Caption" <input autofocus value={edit @caption}/></label>
    <label>"Date" <input placeholder="1962, 1962-07 or 1962-07-04" value={edit @date}/></label>
    <PeopleField people={edit @people}/>
    <div class="row">
      <uploads.FileButton
        accept="image/*"
        multiple={false}
        aria-busy={choose.running}
        on.files={for file in value { choose(file) }}
      >
        <Icon name={icons.image}/>"Choose a picture"
      </uploads.FileButton>
      if @picture is none {
        <small class="muted">"Until then, it has a placeholder."</small>
      } else {
        <button type="button" class="ghost" on.click={(@picture, @upload) = (none, none)}>
          "Use a placeholder"
        </button>
      }
    </div>
    if @must_stay {
      <p class="muted" role="status">"This photo is pinned. To delete it, unpin it first."</p>
    }
  </Form>
}

fn photo_or_blank(id: PhotoId?) -> Photo {
  if id is some(listed) and project.settled.photos.get(listed) is some(photo) { return photo }
  Photo { caption: "" }
}

view PeopleField(edit people: List<Choice>) {
  var typed = ""
  live family = project.settled.family
  live matches = @family.people.keys().filter(
    person => name_keys.is_found("{@family.name_of(person)} {home_of(person)}", @typed)
      or name_keys.is_found(names.label(person), @typed)
  )

  // Those who stay in the field are remembered as they were first picked.
  fn choose(chosen: List<PersonId>) {
    @people = chosen.map(
      id => @people.first_where(person => person.id == id) else Choice.of_relative(@family, id)
    )
  }

  <div class="field">
    <label for="people">"Who's in it"</label>
    <MultiSelect
      id="people"
      placeholder="Type a name or a household"
      no_options="Nobody else matches. Add relatives under Family."
      chosen={chips_for(@people, @family)}
      options={@matches.map(option_for)}
      on.search={@typed = value}
      on.change={choose(value.filter_map(option => option.value.to_int()))}
    >
      view row(option) {
        "{option.label} " <small class="muted">{home_of(option.value.to_int() else 0)}</small>
      }
    </MultiSelect>
  </div>
}

fn option_for(person: PersonId) -> Option {
  Option { value: "{person}", label: names.label(person) }
}

// A chip has no household beside it, as an option does.
fn chips_for(people: [Choice], family: Family) -> List<Option> {
  labels = names.list(people.map(person => person.id), :label)
  List.filled_by(people.size, i => {
    lost_name = if people[i].is_lost(family) { people[i].name_as_picked() } else { none }
    Option { value: "{people[i].id}", label: lost_name else labels[i] }
  })
}

fn home_of(person: PersonId) -> Text {
  family = project.settled.family
  family.household_name(family.people.get(person)?.household else return "")
}
