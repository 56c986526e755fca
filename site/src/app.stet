import widgets/dialog
import widgets/toasts
import widgets/tooltips
import ./state/dialogs
import ./state/project
import ./views/chart { Chart }
import ./views/desk { Desk }
import ./views/family_forms { HouseholdForm, PersonForm }
import ./views/header { Header }
import ./views/music_form { MusicForm }
import ./views/photo_form { PhotoForm }
import ./views/sheet_form { SheetForm }
import ./views/stage { Stage }
import ./views/timeline { Timeline }

view Page() {
  <main class="editor dark">
    <Header/>
    <Stage/>
    <Chart/>
    <Timeline/>
    <Desk/>
    if dialogs.current is some(form) {
      match form {
        :photo(id) => <PhotoForm id={id}/>
        :relatives_sheet => <SheetForm sheet={:relatives}/>
        :photos_sheet => <SheetForm sheet={:photos}/>
        :music => <MusicForm/>
        :household(id) => <HouseholdForm id={id}/>
        :person(id) => if project.settled.family.people.get(id) is some(person) {
          <PersonForm id={id} person={person}/>
        }
      }
    }
    <dialog.ConfirmDialog/>
    <toasts.ToastList/>
    <tooltips.Tooltips/>
  </main>
}
