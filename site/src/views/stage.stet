// The screen that the relatives will see.
import ../rules/reel { PhotoId }
import ../state/project
import ./picture { Picture }
import ./wording

pub view Screen(photo: PhotoId?) {
  <figure class="screen" key={photo else 0}>
    <Picture id={photo}/>
    if photo is some(id) and project.album.photos.get(id) is some(shown) {
      <figcaption>
        <strong>{shown.caption}</strong>
        if shown.taken is some(taken) { <time>{taken.in_words()}</time> }
        <span class="names">
          {wording.first_names(project.album.family, shown.people.keys(), most: 8)}
        </span>
      </figcaption>
    }
  </figure>
}
