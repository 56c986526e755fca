// Every photo that the organizer has, whether or not it's in the show.
import fields
import icons { Icon }
import uploads
import extra/data_table { DataTable }
import ../rules/album { Album }
import ../rules/reel { PhotoId }
import ../state/dialogs
import ../state/names
import ../state/pictures
import ../state/project
import ../state/slides
import ./picture { Picture }
import ./wording

data Row { id: PhotoId, caption: Text, date: Text?, people: Text, slide: Int? }
Row is fields.Fields

fn rows_of(album: Album) -> List<Row> {
  album.photos.map((id, photo) => Row {
    id,
    caption: photo.caption,
    date: photo.taken?.digits(),
    people: photo.people.map(person => album.family.name_of(person)).join(", "),
    slide: album.reel.position_of(id).map(position => position + 1),
  })
}

pub view PhotosPanel() {
  live columns = [
    data_table.column("caption", "Photo"),
    data_table.column("date", "Date"),
    data_table.column("people", "People", sortable: false, cell_class: "wrap"),
    data_table.column("slide", "Slide", searchable: false),
    data_table.actions_column("Actions", width: 270),
  ]
  live rows = rows_of(project.settled)
  live table = data_table.table(@rows, row => "{row.id}", @columns, default_sort: "date")

  <uploads.DropZone class="drop" on.files={pictures.add_all(value)}>
    <DataTable
      table={@table}
      label="Photos"
      empty="List a photo, with its date and who's in it, or drop pictures here."
    >
      view buttons() {
        <button on.click={dialogs.open(:photos_sheet)}>
          <Icon name={icons.sheet}/>"Import photos"
        </button>
        <uploads.FileButton
          accept="image/*"
          aria-busy={pictures.add_all.running}
          on.files={pictures.add_all(value)}
        >
          <Icon name={icons.images}/>"Add pictures"
        </uploads.FileButton>
        <button on.click={dialogs.open(:photo(none))}>
          <Icon name={icons.plus}/>"List a photo"
        </button>
      }
      view cell(row, field) { <Cell row={row} field={field}/> }
    </DataTable>
  </uploads.DropZone>
}

view Cell(row: Row, field: Str) {
  photo = project.settled.photos.get(row.id) else return
  is_set_aside = project.settled.photos_aside.has(row.id)

  match field {
    "caption" => <span class="titled">
      <span class="thumbnail"><Picture id={row.id}/></span><span>{row.caption}</span>
    </span>
    "date" => "{photo.date_in_words()}"
    "people" => "{wording.listed(names.list(photo.people.keys(), :caption), most: 10)}"
    "slide" => {
      if photo.is_pinned {
        <span role="img" aria-label="Pinned"><Icon name={icons.pin}/></span>
      }
      if row.slide is some(number) {
        " {number}"
      } else if is_set_aside {
        <span class="set-aside">"Set aside"</span>
      } else {
        <span class="muted">"Unused"</span>
      }
    }
    else => <span class="actions">
      if is_set_aside {
        <button
          class="small"
          aria-label="Bring {row.caption} back"
          on.click={slides.bring_back(row.id)}
        >
          "Bring back"
        </button>
      } else if row.slide is none {
        <button
          class="small"
          aria-label="Add {row.caption} to the show"
          on.click={slides.put_in(row.id)}
        >
          "Add to show"
        </button>
      } else {
        <button
          class="small ghost"
          aria-label="Take {row.caption} out"
          disabled={photo.is_pinned}
          on.click={slides.take_out(row.id)}
        >
          "Take out"
        </button>
      }
      if not is_set_aside {
        <button
          class="small ghost"
          aria-label="Set {row.caption} aside"
          disabled={photo.is_pinned and row.slide is not none}
          on.click={slides.set_aside(row.id)}
        >
          "Set aside"
        </button>
      }
      <button
        class="small ghost"
        aria-label="Edit {row.caption}"
        on.click={dialogs.open(:photo(row.id))}
      >
        "Edit"
      </button>
    </span>
  }
}
