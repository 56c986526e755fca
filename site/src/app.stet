import unicode
import widgets/dialog
import widgets/toasts
import widgets/tooltips
import ./example/example
import ./rules/album { Album }
import ./rules/name_keys
import ./rules/reel { Reel }
import ./rules/sheets
import ./state/dialogs { Dialog }
import ./state/history
import ./state/kept_show
import ./state/pictures
import ./state/project
import ./state/replacing
import ./state/slides
import ./views/chart { Chart }
import ./views/desk { Desk }
import ./views/family_forms { HouseholdForm, PersonForm }
import ./views/header { Header }
import ./views/keys
import ./views/music_form { MusicForm }
import ./views/photo_form { PhotoForm }
import ./views/photos_panel
import ./views/presentation { Presentation }
import ./views/sheet_form { SheetForm }
import ./views/stage { Stage }
import ./views/timeline { Timeline }

// No handler can take a slide out without saying who has lost their place.
claim never uses Reel.remove except [slides.take_out]

// No handler can clear the way for a swap, by unpinning a photo or taking someone out of it.
claim never uses Album.set_pinned except [slides.toggle_pin, example.example_album]
claim never uses slides.toggle_pin except [Stage, keys.press]
claim never uses Album.put_photo except [PhotoForm, sheets.add_sheet, pictures.add_all]

// Nor by bringing back a photo that's set aside, which only the button on its row does.
claim never uses Album.bring_back except [slides.bring_back]
claim never uses slides.bring_back except [photos_panel.PhotosPanel]

// A show is saved only by an edit, a replacement, Undo or Redo, so none goes around the history.
claim never uses project.save except [project.change, history.restore, kept_show.save_both]
claim never uses kept_show.save_both except [history.restore, replacing.replace_with]

// No code compares names by the library's key alone, which tells spaces and quotes apart.
claim never uses unicode.name_key except [name_keys.name_key]

view Page() {
  <main class="editor dark" on.keydown={keys.press(event)}>
    <Header/>
    <Stage/>
    <Chart/>
    <Timeline/>
    <Desk/>
    if dialogs.current is some(open) { <OpenDialog which={open}/> }
    <dialog.ConfirmDialog/>
    <toasts.ToastList/>
    <tooltips.Tooltips/>
  </main>
}

view OpenDialog(which: Dialog) {
  match which {
    :photo(id) => <PhotoForm id={id}/>
    :household(id) => <HouseholdForm id={id}/>
    :person(id) => <PersonForm id={id}/>
    :music => <MusicForm/>
    :relatives_sheet => <SheetForm sheet={:relatives}/>
    :photos_sheet => <SheetForm sheet={:photos}/>
    :presentation => <Presentation/>
    :help => <keys.Help/>
  }
}
