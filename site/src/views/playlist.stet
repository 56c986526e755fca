// The list of songs as it stands in the music's form.
import ../example/example { starting_song }
import ../rules/attachment { Attachment }
import ../rules/music { Music, Song }
import ../sound/recordings { Heard }
import ../state/media { Upload }
import ./song_draft { Draft }

pub type Playlist {
  // The show's music as the form opened.
  pub readonly opened: Music,
  pub drafts: List<Draft>,
  // The id of the song whose fields are shown.
  pub selected: Int,
  next_id: Int,
  // They've just been chosen, and aren't stored yet.
  pub readonly uploads: List<Upload> = [],
}

pub fn Playlist.new(opened: Music, selected: Int) -> Playlist {
  drafts = List.filled_by(opened.songs.size, id => Draft(id, opened.songs[id]))
  Playlist { opened, drafts, selected, next_id: opened.songs.size }
}

// It leaves out any draft whose numbers are wrong.
pub fn Playlist.songs(self) -> List<Song> { @drafts.filter_map(draft => draft.song()) }

// It's none if any draft is wrong, or they're too long in all.
pub fn Playlist.music(self) -> Music? {
  songs = @songs()
  if songs.size == @drafts.size { Music.of(songs) } else { none }
}

// Whether a song has been added, removed or moved.
pub fn Playlist.is_rearranged(self) -> Bool {
  @drafts.map(draft => draft.id) != List.filled_by(@opened.songs.size, id => id)
}

// `missing` has the show's recordings that this browser lacks.
pub fn Playlist.is_missing(self, draft: Draft, missing: [Attachment]) -> Bool {
  attachment = draft.recording?.attachment else return false
  missing.has(attachment) and @uploads.all(upload => upload.attachment != attachment)
}

pub fn Playlist.add_music_box(edit self) { @add(Draft(@next_id, starting_song)) }

fn Playlist.add(edit self, draft: Draft) {
  @drafts.push(draft)
  (@selected, @next_id) = (draft.id, draft.id + 1)
}

pub fn Playlist.remove(edit self, id: Int) {
  if @drafts.size == 1 { return }
  @drafts.retain(draft => draft.id != id)
  if @selected == id { @selected = @drafts[0].id }
}

// Gives a song a recording, unless the song has been removed meanwhile. Returns false if its tempo
// has to be typed in.
pub fn Playlist.give_recording(edit self, id: Int, upload: Upload, heard: Heard) -> Bool {
  position = @drafts.find_where(draft => draft.id == id) else return true
  @uploads.push(upload)
  @drafts[position].set_recording(upload.attachment, heard, @opened.songs)
}

// Adds a recording as a new song, unless it restores some that were missing it. Returns false if
// its tempo has to be typed in.
pub fn Playlist.add_recording(
  edit self,
  upload: Upload,
  heard: Heard,
  missing: [Attachment],
) -> Bool {
  if @restore(upload, missing) { return true }
  id = @next_id
  @add(Draft { ..Draft(id, starting_song), tempo: none })
  @give_recording(id, upload, heard)
}

// Returns false if no song is missing this recording.
fn Playlist.restore(edit self, upload: Upload, missing: [Attachment]) -> Bool {
  waiting = @drafts
    .filter(
      draft => @is_missing(draft, missing)
        and upload.attachment.is_named_by(draft.recording?.attachment)
    )
    .map(draft => draft.id)
  if waiting.is_empty() { return false }

  for edit draft in @drafts {
    if waiting.has(draft.id) and edit draft.recording is some(it) {
      it.attachment = upload.attachment
    }
  }

  @uploads.push(upload)
  true
}
