// Chooses the songs and their order. Nothing changes until it's saved.
import icons { Icon }
import uploads
import extra/sortable { Sortable }
import ../example/example { starting_song }
import ../rules/attachment { Attachment }
import ../rules/music { Music }
import ../rules/reel { CrowdedSong }
import ../sound/recordings { Heard }
import ../sound/speaker
import ../state/dialogs
import ../state/media { Upload }
import ../state/player
import ../state/project
import ../state/slides
import ./form { Form }
import ./song_draft { Draft }
import ./wording

pub view MusicForm() {
  var opened = project.settled.music
  var drafts = List.filled_by(@opened.songs.size, id => Draft(id, @opened.songs[id]))
  var next_id: Int = @drafts.size
  var selected: Int = song_to_begin_with()

  // They've just been chosen, and aren't stored yet.
  var chosen_files = List<Upload>()
  var problem: Text? = none

  live songs = @drafts.filter_map(draft => draft.song())
  live planned = if @songs.size == @drafts.size { Music.of(@songs) } else { none }
  live is_rearranged =
    @drafts.map(draft => draft.id) != List.filled_by(@opened.songs.size, id => id)

  fn is_missing(draft: Draft) -> Bool {
    attachment = draft.recording?.attachment else return false
    speaker.missing.has(attachment) and @chosen_files.all(it => it.attachment != attachment)
  }

  action choose(id: Int, file: File) {
    restart if running for id

    @problem = none
    (attachment, heard) = await listen_to(file) else {
      @problem = "This browser can't play {Files.name(file)}."
      return
    }

    position = @drafts.find_where(draft => draft.id == id) else return
    @chosen_files.push(Upload { attachment, file })
    if not @drafts[position].use(attachment, heard, @opened.songs) {
      @problem = "No beat could be found in it, so type in its tempo."
    }
  }

  fn add(song: Draft) {
    @drafts.push(song)
    (@selected, @next_id) = (song.id, song.id + 1)
  }

  // Returns false if no song is missing this recording.
  fn restore(attachment: Attachment) -> Bool {
    waiting = @drafts
      .filter(draft => is_missing(draft) and attachment.is_named_by(draft.recording?.attachment))
      .map(draft => draft.id)
    for edit draft in @drafts {
      if waiting.has(draft.id) and edit draft.recording is some(it) { it.attachment = attachment }
    }

    not waiting.is_empty()
  }

  action add_recordings(files: List<File>) {
    queue if running

    @problem = none
    var problems = List<Text>()
    for file in files {
      (attachment, heard) = await listen_to(file) else {
        problems.push("This browser can't play {Files.name(file)}.")
        continue
      }

      if not restore(attachment) {
        var draft = Draft { ..Draft(@next_id, starting_song), tempo: none }
        if not draft.use(attachment, heard, @opened.songs) {
          problems.push("No beat could be found in {draft.name()}, so type in its tempo.")
        }

        add(draft)
      }

      @chosen_files.push(Upload { attachment, file })
    }

    if not problems.is_empty() { @problem = problems.join(" ") }
  }

  fn remove(id: Int) {
    if @drafts.size == 1 { return }
    @drafts.retain(draft => draft.id != id)
    if @selected == id { @selected = @drafts[0].id }
    @problem = none
  }

  fn save() {
    if choose.running or add_recordings.running { return }
    if @drafts.first_where(draft => draft.song() is none) is some(wrong) {
      @selected = wrong.id
      @problem = if @drafts.size == 1 {
        fault_of(wrong)
      } else {
        "{wrong.name()}: {fault_of(wrong)}"
      }
    } else if @planned is some(chosen) {
      @problem = use(chosen, @is_rearranged, @chosen_files)
    } else {
      length = wording.clock(@songs.sum(song => song.length))
      @problem =
        "The songs would last {length} in all, which is over {music.longest_minutes} minutes."
    }
  }

  <Form
    title="Music"
    problem={@problem}
    is_stale={_ => project.settled.music != @opened}
    on.save={save()}
  >
    <uploads.DropZone class="listing" on.files={add_recordings(value)}>
      <Sortable
        class="songs"
        label="Songs"
        items={@drafts}
        id={draft => draft.id}
        name={draft => draft.name()}
        on.move={value.apply(edit @drafts, draft => draft.id)}
      >
        view row(draft) {
          <SongRow
            draft={draft}
            is_selected={draft.id == @selected}
            is_missing={is_missing(draft)}
            can_remove={@drafts.size > 1}
            on.pick={@selected = draft.id}
            on.remove={remove(draft.id)}
          />
        }
      </Sortable>
      <div class="row adding">
        <uploads.FileButton
          accept="audio/*"
          aria-busy={add_recordings.running}
          on.files={add_recordings(value)}
        >
          <Icon name={icons.plus}/>"Add recordings"
        </uploads.FileButton>
        <button type="button" on.click={add(Draft(@next_id, starting_song))}>
          <Icon name={icons.plus}/>"Add the music box"
        </button>
      </div>
    </uploads.DropZone>
    for position, draft in @drafts if draft.id == @selected {
      <SongFields
        draft={edit @drafts[position]}
        is_listening={choose.running_for(draft.id)}
        on.choose={choose(draft.id, value)}
      />
    }
    if add_recordings.running {
      <p role="status">"Listening for the beat…"</p>
    } else if @planned is some(chosen) {
      <p role="status">
        "The slides will fill {chosen.beats().with_noun("beat", "beats")}, which take {wording.clock(chosen.length())}."
        if @is_rearranged { " The whole show will be stretched to fit." }
      </p>
    }
  </Form>
}

view SongRow(
  draft: Draft,
  is_selected: Bool,
  is_missing: Bool,
  can_remove: Bool,
  on.pick,
  on.remove,
) {
  <button
    type="button"
    class="ghost pick"
    aria-label="Edit {draft.name()}"
    aria-pressed={is_selected}
    autofocus={is_selected}
    on.click={on.pick()}
  >
    <span class="name">{draft.name()}</span>
    if is_missing { <span class="badge warning">"Missing"</span> }
    if draft.song() is some(song) {
      <small class="muted">"{song.tempo().to_fixed(0)} bpm · {wording.clock(song.length)}"</small>
    }
  </button>
  <button
    type="button"
    class="ghost icon"
    aria-label="Remove {draft.name()}"
    disabled={not can_remove}
    on.click={on.remove()}
  >
    <Icon name={icons.x}/>
  </button>
}

view SongFields(edit draft: Draft, is_listening: Bool, on.choose: File) {
  <div class="fields">
    <div class="row">
      <strong class="source">
        if is_listening {
          "Listening for the beat…"
        } else {
          {@draft.recording?.attachment.name else "The built-in music box"}
        }
      </strong>
      <uploads.FileButton
        accept="audio/*"
        multiple={false}
        on.files={for file in value { on.choose(file) }}
      >
        <Icon name={icons.file_music}/>"Choose a recording"
      </uploads.FileButton>
    </div>
    <label>"Beats a minute" <input inputmode="decimal" value={edit @draft.tempo}/></label>
    if @draft.recording is none {
      <label>"Bars of four beats" <input inputmode="numeric" value={edit @draft.bars}/></label>
    } else {
      <label>
        "Seconds before the first beat" <input inputmode="decimal" value={edit @draft.first_beat}/>
      </label>
      <small class="muted">
        "These are guessed from the recording, for a steady beat. Correct them if the cuts feel off."
      </small>
      <button type="button" class="link" on.click={@draft.recording = none}>
        "Use the music box"
      </button>
    }
  </div>
}

// The first that's missing its recording, or else the one under the playhead.
fn song_to_begin_with() -> Size {
  songs = project.settled.music.songs
  songs.find_where(song => song.recording is some(it) and speaker.missing.has(it))
    else project.settled.music.song_at(player.beat)
}

fn listen_to(file: File) -> (Attachment, Heard)? {
  (try await media.attachment_for(file), try await recordings.listen_to(file))
}

fn fault_of(draft: Draft) -> Text {
  if draft.has_tempo() {
    "The music has to last from one beat to {music.longest_minutes} minutes."
  } else {
    "Give a tempo from {music.slowest_tempo} to {music.fastest_tempo}."
  }
}

// Returns why the music can't be used, if it can't.
fn use(chosen: Music, is_rearranged: Bool, files: [Upload]) -> Text? {
  slides.retime(album => {
    if is_rearranged { album.rearrange_songs(chosen) } else { album.correct_songs(chosen) }
  }) catch refusal {
    if refusal is CrowdedSong(crowded) and chosen.songs.size > 1 {
      song = chosen.songs[crowded.position]
      return "{crowded.slides} slides start in {song.name()} and need a beat each, but it would have only {song.beats()}."
    }

    return "That's too short for {project.settled.reel.slides.size} slides, which need a beat each."
  }

  for it in files {
    if chosen.recordings().has(it.attachment) { media.keep(it.attachment, it.file) }
  }

  player.seek(0)
  dialogs.close()
  none
}
