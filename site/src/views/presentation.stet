// The show by itself, filling the screen.
import browser
import icons { Icon }
import ../state/dialogs
import ../state/player
import ../state/project
import ./stage { Screen }

pub fn present() {
  dialogs.open(:presentation)
  player.play_from_start()
}

fn leave() {
  player.pause()
  dialogs.close()
}

// A browser that refuses still has the show filling its window.
fn take_the_screen(element: HTMLElement) {
  if element.supports("requestFullscreen") {
    await element.request_fullscreen() catch _ {}
  }
}

pub view Presentation() {
  // The next slide is drawn unseen, so that its picture is ready when the beat comes.
  live slides = project.album.reel.slides
  live ready =
    @slides[player.position..min(player.position + 2, @slides.size)].map(slide => slide.photo)

  <dialog aria-label="Presentation" on.cancel={leave()}>
    <div class="hall" class.playing={player.is_playing} on.mount={await take_the_screen(element)}>
      for photo in @ready key photo {
        <div class="projected" class.waiting={photo != player.slide.photo}>
          <Screen photo={photo}/>
        </div>
      }
      <div class="controls">
        <button autofocus on.click={player.toggle()}>
          if player.is_playing { "Pause the show" } else { "Play the show" }
        </button>
        <button on.click={leave()}><Icon name={icons.x}/>"Back to editing"</button>
      </div>
    </div>
  </dialog>
}
