// The cut that's being dragged. It isn't saved until it's let go.
import ../rules/album { Album }
import ../rules/reel { PhotoId }
import ./project

// The cut at the end of this photo's slide, and how many beats it has moved.
pub type HeldCut { photo: PhotoId?, distance: Int }

pub var held: HeldCut? = none

pub fn HeldCut.moved_in(self, take album: Album) -> Album {
  album.move_cut(@photo, @distance)
  album
}

pub fn hold_cut(photo: PhotoId?, distance: Int) { @held = HeldCut { photo, distance } }

pub fn release_cut() {
  cut = @held.take() else return
  project.change(album => album.move_cut(cut.photo, cut.distance))
}

// A cut that's removed in the middle of a drag never hears its release.
task drop_stale_cut {
  restart on project.settled

  @held = none
}
