import ./state/project
import ./views/stage { Screen }

view Page() {
  <main class="dark flow">
    <h1>"Everyone in the Slideshow"</h1>
    <div class="columns">
      for slide in project.album.reel.slides key slide.photo { <Screen photo={slide.photo}/> }
    </div>
  </main>
}
