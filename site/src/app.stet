import widgets/toasts
import widgets/tooltips
import ./state/dialogs
import ./views/chart { Chart }
import ./views/desk { Desk }
import ./views/header { Header }
import ./views/photo_form { PhotoForm }
import ./views/stage { Stage }
import ./views/timeline { Timeline }

view Page() {
  <main class="editor dark">
    <Header/>
    <Stage/>
    <Chart/>
    <Timeline/>
    <Desk/>
    if dialogs.current is some(form) {
      match form {
        :photo(id) => <PhotoForm id={id}/>
      }
    }
    <toasts.ToastList/>
    <tooltips.Tooltips/>
  </main>
}
