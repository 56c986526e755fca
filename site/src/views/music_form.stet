// Chooses the songs and their order. Nothing changes until it's saved.
import icons { Icon }
import uploads
import extra/sortable { Sortable }
import ../rules/music
import ../rules/reel { CrowdedSong }
import ../sound/recordings { Heard }
import ../sound/speaker
import ../state/dialogs
import ../state/media { Upload }
import ../state/player
import ../state/project
import ../state/slides
import ./form { Form }
import ./playlist { Playlist }
import ./song_draft { Draft }
import ./wording

pub view MusicForm() {
  var playlist = Playlist(project.settled.music, song_to_begin_with())
  var problem: Text? = none

  // Gives the file to one song, or else adds it to the list. Returns what went wrong, if anything.
  fn take_in(file: File, song: Int?) -> Text? {
    (upload, heard) =
      await listen_to(file) else return "This browser can't play {Files.name(file)}."
    has_tempo = if song is some(id) {
      @playlist.give_recording(id, upload, heard)
    } else {
      @playlist.add_recording(upload, heard, speaker.missing)
    }

    if has_tempo { return none }
    which = if song is none { upload.attachment.title() } else { "it" }
    "No beat could be found in {which}, so type in its tempo."
  }

  action choose(id: Int, file: File) {
    restart if running for id

    @problem = none
    if await take_in(file, song: id) is some(trouble) { @problem = trouble }
  }

  action add_recordings(files: List<File>) {
    queue if running

    @problem = none
    var troubles = List<Text>()
    for file in files {
      if await take_in(file, song: none) is some(trouble) { troubles.push(trouble) }
    }

    if not troubles.is_empty() { @problem = troubles.join(" ") }
  }

  fn save() {
    if choose.running or add_recordings.running { return }
    if @playlist.drafts.first_where(draft => draft.song() is none) is some(wrong) {
      @playlist.selected = wrong.id
      @problem = if @playlist.drafts.size == 1 {
        fault_of(wrong)
      } else {
        "{wrong.name()}: {fault_of(wrong)}"
      }
    } else {
      @problem = save_to_show(@playlist)
    }
  }

  <Form
    title="Music"
    problem={@problem}
    is_stale={_ => project.settled.music != @playlist.opened}
    on.save={save()}
  >
    <SongList
      playlist={edit @playlist}
      is_adding={add_recordings.running}
      on.add={add_recordings(value)}
      on.remove={@problem = none}
    />
    for position, draft in @playlist.drafts if draft.id == @playlist.selected {
      <SongFields
        draft={edit @playlist.drafts[position]}
        is_listening={choose.running_for(draft.id)}
        on.choose={choose(draft.id, value)}
      />
    }
    if add_recordings.running {
      <p role="status">"Listening for the beat…"</p>
    } else if @playlist.music() is some(chosen) {
      <p role="status">
        "The slides will fill {chosen.beats().with_noun("beat", "beats")}, which take {wording.clock(chosen.length())}."
        if @playlist.is_rearranged() { " The whole show will be stretched to fit." }
      </p>
    }
  </Form>
}

// `on.remove` hears that a song has been removed.
view SongList(edit playlist: Playlist, is_adding: Bool, on.add: List<File>, on.remove) {
  <uploads.DropZone class="listing" on.files={on.add(value)}>
    <Sortable
      class="songs"
      label="Songs"
      items={@playlist.drafts}
      id={draft => draft.id}
      name={draft => draft.name()}
      on.move={value.apply(edit @playlist.drafts, draft => draft.id)}
    >
      view row(draft) {
        <SongRow
          draft={draft}
          is_selected={draft.id == @playlist.selected}
          is_missing={@playlist.is_missing(draft, speaker.missing)}
          can_remove={@playlist.drafts.size > 1}
          on.pick={@playlist.selected = draft.id}
          on.remove={
            @playlist.remove(draft.id)
            on.remove()
          }
        />
      }
    </Sortable>
    <div class="row adding">
      <uploads.FileButton accept="audio/*" aria-busy={is_adding} on.files={on.add(value)}>
        <Icon name={icons.plus}/>"Add recordings"
      </uploads.FileButton>
      <button type="button" on.click={@playlist.add_music_box()}>
        <Icon name={icons.plus}/>"Add the music box"
      </button>
    </div>
  </uploads.DropZone>
}

view SongRow(
  draft: Draft,
  is_selected: Bool,
  is_missing: Bool,
  can_remove: Bool,
  on.pick,
  on.remove,
) {
  <button
    type="button"
    class="ghost pick"
    aria-label="Edit {draft.name()}"
    aria-pressed={is_selected}
    autofocus={is_selected}
    on.click={on.pick()}
  >
    <span class="name">{draft.name()}</span>
    if is_missing { <span class="badge warning">"Missing"</span> }
    if draft.song() is some(song) {
      <small class="muted">"{song.tempo().to_fixed(0)} bpm · {wording.clock(song.length)}"</small>
    }
  </button>
  <button
    type="button"
    class="ghost icon"
    aria-label="Remove {draft.name()}"
    disabled={not can_remove}
    on.click={on.remove()}
  >
    <Icon name={icons.x}/>
  </button>
}

view SongFields(edit draft: Draft, is_listening: Bool, on.choose: File) {
  <div class="fields">
    <div class="row">
      <strong class="source">
        if is_listening {
          "Listening for the beat…"
        } else {
          {@draft.recording?.attachment.name else "The built-in music box"}
        }
      </strong>
      <uploads.FileButton
        accept="audio/*"
        multiple={false}
        on.files={for file in value { on.choose(file) }}
      >
        <Icon name={icons.file_music}/>"Choose a recording"
      </uploads.FileButton>
    </div>
    <label>"Beats a minute" <input inputmode="decimal" value={edit @draft.tempo}/></label>
    if @draft.recording is none {
      <label>"Bars of four beats" <input inputmode="numeric" value={edit @draft.bars}/></label>
    } else {
      <label>
        "Seconds before the first beat" <input inputmode="decimal" value={edit @draft.first_beat}/>
      </label>
      <small class="muted">
        "These are guessed from the recording, for a steady beat. Correct them if the cuts feel off."
      </small>
      <button type="button" class="link" on.click={@draft.recording = none}>
        "Use the music box"
      </button>
    }
  </div>
}

// The first that's missing its recording, or else the one under the playhead.
fn song_to_begin_with() -> Size {
  songs = project.settled.music.songs
  songs.find_where(song => song.recording is some(it) and speaker.missing.has(it))
    else project.settled.music.song_at(player.beat)
}

fn listen_to(file: File) -> (Upload, Heard)? {
  (
    Upload { attachment: try await media.attachment_for(file), file },
    try await recordings.listen_to(file),
  )
}

fn fault_of(draft: Draft) -> Text {
  if draft.has_tempo() {
    "The music has to last from one beat to {music.longest_minutes} minutes."
  } else {
    "Give a tempo from {music.slowest_tempo} to {music.fastest_tempo}."
  }
}

// Saves a list whose songs are each sound, and closes the form. Returns why it can't, if it can't.
fn save_to_show(playlist: Playlist) -> Text? {
  chosen = playlist.music() else {
    length = wording.clock(playlist.songs().sum(song => song.length))
    return "The songs would last {length} in all, which is over {music.longest_minutes} minutes."
  }

  slides.retime(album => {
    if playlist.is_rearranged() {
      album.rearrange_songs(chosen)
    } else {
      album.correct_songs(chosen)
    }
  }) catch refusal {
    if refusal is CrowdedSong(crowded) and chosen.songs.size > 1 {
      song = chosen.songs[crowded.position]
      return "{crowded.slides} slides start in {song.name()} and need a beat each, but it would have only {song.beats()}."
    }

    return "That's too short for {project.settled.reel.slides.size} slides, which need a beat each."
  }

  for it in playlist.uploads {
    if chosen.recordings().has(it.attachment) { media.keep(it.attachment, it.file) }
  }

  player.seek(0)
  dialogs.close()
  none
}
