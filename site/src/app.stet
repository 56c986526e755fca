import widgets/toasts
import widgets/tooltips
import ./views/chart { Chart }
import ./views/header { Header }
import ./views/stage { Stage }
import ./views/swaps_panel { SwapsPanel }
import ./views/timeline { Timeline }

view Page() {
  <main class="editor dark">
    <Header/>
    <Stage/>
    <Chart/>
    <Timeline/>
    <div class="desk"><SwapsPanel/></div>
    <toasts.ToastList/>
    <tooltips.Tooltips/>
  </main>
}
