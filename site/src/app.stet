import widgets/toasts
import widgets/tooltips
import ./views/chart { Chart }
import ./views/header { Header }
import ./views/stage { Stage }
import ./views/timeline { Timeline }

view Page() {
  <main class="editor dark">
    <Header/>
    <Stage/>
    <Chart/>
    <Timeline/>
    <toasts.ToastList/>
    <tooltips.Tooltips/>
  </main>
}
