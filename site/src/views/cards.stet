// The timeline's cards, which are dragged into order, and the cuts between them.
import icons { Icon }
import extra/panes/divider { Divider }
import extra/sortable { Sortable }
import ../rules/reel { Slide }
import ../state/dragging
import ../state/player
import ../state/project
import ../state/slides
import ../state/spotlight
import ../state/viewport
import ./picture { Picture }

// In pixels. Narrow cards give up the word "beats", and then their captions.
const widest_bare_number = 50.0
const slimmest_caption = 34.0

// A card that's wider than its picture shows all of it, where a narrower one crops it.
const picture_width = 112.0

pub view Cards(beat_width: F64) {
  live reel = project.album.reel

  <div class="strip">
    <Sortable
      class="cards"
      label="Slides"
      flow={:across}
      items={@reel.slides}
      id={slide => slide.photo}
      name={slide => project.album.caption_of(slide.photo)}
      on.move={slides.move(value.id, value.to.index)}
    >
      view row(slide) {
        <Card slide={slide} width={F64(slide.beats) * beat_width}/>
      }
    </Sortable>
    for position, slide in @reel.slides key slide.photo {
      next = @reel.slides.get(position + 1) else continue
      <Divider
        class="cut"
        style.left="{F64(@reel.start_of(position + 1)) * beat_width}px"
        label="Cut after {project.album.caption_of(slide.photo)}"
        size={slide.beats}
        least={1}
        most={slide.beats + next.beats - 1}
        step={whole(beat_width)}
        on.grab={dragging.hold_cut(slide.photo, 0)}
        on.move={dragging.hold_cut(slide.photo, whole(F64(value) / beat_width))}
        on.release={dragging.release_cut()}
      />
    }
  </div>
}

fn whole(number: F64) -> Int { number.round().to_int() else 0 }

view Card(slide: Slide, width: F64) {
  <div
    class="slide"
    role="presentation"
    class.current={slide.photo == player.slide.photo}
    class.unfollowed={
      spotlight.subject is not none
        and not project.album.people_in(slide.photo).has_any(spotlight.people)
    }
    class.leaving={spotlight.considered is some(it) and it.swap.leaving == slide.photo}
    class.slim={width < slimmest_caption}
    class.long={width > picture_width and slide.photo is not none}
    class.vast={width > viewport.width / 2.0 and slide.photo is not none}
    style.width="{width}px"
    on.click={player.go_to_slide(project.album.reel.position_of(slide.photo) else return)}
  >
    <div class="face">
      <Picture id={slide.photo}/>
      <span class="caption">{project.album.caption_of(slide.photo)}</span>
      <small class="beats">
        if width < widest_bare_number {
          "{slide.beats}"
        } else {
          {slide.beats.with_noun("beat", "beats")}
        }
      </small>
      if project.album.is_pinned(slide.photo) {
        <span class="pin" role="img" aria-label="Pinned"><Icon name={icons.pin}/></span>
      }
    </div>
  </div>
}
