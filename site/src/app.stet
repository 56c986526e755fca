import widgets/tooltips
import ./views/stage { Stage }
import ./views/timeline { Timeline }

view Page() {
  <main class="editor dark">
    <h1>"Everyone in the Slideshow"</h1>
    <Stage/>
    <Timeline/>
    <tooltips.Tooltips/>
  </main>
}
