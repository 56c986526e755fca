// The screen that the relatives will see.
import icons { Icon }
import ../rules/reel { PhotoId }
import ../rules/screen_time { share }
import ../state/dialogs
import ../state/names
import ../state/player
import ../state/project
import ../state/slides
import ./picture { Picture }
import ./wording

pub view Stage() {
  live reel = project.album.reel
  live time = @reel.time_on_screen(player.position, project.album.music)
  live crowd = project.album.people_in(player.slide.photo).size

  <section class="stage panel" aria-label="Current slide">
    <Screen photo={player.slide.photo}/>
    <div class="details">
      <p class="facts">
        <span>"Slide {player.position + 1} of {@reel.slides.size} · {wording.seconds(@time)}"</span>
        <small>{describe_shares(@time, @crowd)}</small>
      </p>
      if player.slide.photo is some(photo) { <SlideButtons photo={photo}/> }
    </div>
  </section>
}

view SlideButtons(photo: PhotoId) {
  live is_pinned = project.album.is_pinned(photo)

  <button
    class="ghost"
    aria-pressed={@is_pinned}
    data-tip="No swap will replace a pinned photo"
    on.click={slides.toggle_pin(photo)}
  >
    <Icon name={icons.pin}/>
    if @is_pinned { "Pinned" } else { "Pin" }
  </button>
  <button
    class="ghost icon"
    aria-label="Edit this photo"
    data-tip="Edit this photo"
    on.click={dialogs.open(:photo(photo))}
  >
    <Icon name={icons.pencil}/>
  </button>
  <button
    class="ghost icon"
    aria-label="Set this photo aside"
    data-tip="Set this photo aside"
    disabled={@is_pinned}
    on.click={if is_first_click(event) { slides.set_aside(photo) }}
  >
    <Icon name={icons.archive}/>
  </button>
  <button
    class="ghost icon"
    aria-label="Take this slide out"
    data-tip="Take this slide out"
    disabled={@is_pinned}
    on.click={if is_first_click(event) { slides.take_out(photo) }}
  >
    <Icon name={icons.x}/>
  </button>
}

// The rest of a double click would be for the neighbor that has become the current slide.
fn is_first_click(event: PointerEvent) -> Bool { event.click_count <= 1 }

fn describe_shares(time: Int, crowd: Size) -> Text {
  match crowd {
    0 => "Nobody is listed in it"
    1 => "It all counts for one person"
    else => "{wording.seconds(share(time, crowd))} each for {crowd} people"
  }
}

pub view Screen(photo: PhotoId?) {
  <figure class="screen" key={photo else 0}>
    <Picture id={photo}/>
    if photo is some(id) and project.album.photos.get(id) is some(shown) {
      <figcaption>
        <strong>{shown.caption}</strong>
        if shown.taken is some(taken) { <time>{taken.in_words()}</time> }
        <span class="names">
          {wording.listed(names.list(shown.people.keys(), :caption), most: 8)}
        </span>
      </figcaption>
    }
  </figure>
}
