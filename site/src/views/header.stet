import icons { Icon }
import router
import uploads
import widgets/menus
import ../state/dialogs
import ../state/documents
import ../state/history
import ../state/kept_show
import ../state/player
import ../state/project
import ../state/replacing
import ./presentation { present }
import ./wording

pub view Header() {
  <header>
    <hgroup>
      <h1>"Everyone in the Slideshow"</h1>
      <TitleField/>
    </hgroup>
    <button class="ghost" disabled={not history.can_undo} on.click={history.undo()}>
      <Icon name={icons.undo_2}/>"Undo"
    </button>
    <button class="ghost" disabled={not history.can_redo} on.click={history.redo()}>
      <Icon name={icons.redo_2}/>"Redo"
    </button>
    <uploads.FileButton
      class="ghost"
      accept=".json"
      multiple={false}
      on.files={for file in value { replacing.open_file(file) }}
    >
      <Icon name={icons.folder_open}/>"Open"
    </uploads.FileButton>
    <FileMenu/>
    <button class="ghost icon" aria-label="Help" data-tip="Help" on.click={dialogs.open(:help)}>
      <Icon name={icons.circle_question_mark}/>
    </button>
    <button on.click={present()}><Icon name={icons.projector}/>"Present"</button>
    if project.is_unreadable {
      <p class="alert danger notice" role="alert">
        "The show that was saved in this browser can't be read, so this is the example."
      </p>
    } else if project.has_example_family {
      <p class="notice">
        "This family is made up. "
        <button class="link" on.click={player.play_from_start()}>"Watch it from the start"</button>
        ", drag its cuts and try a swap, or "
        <button class="link" on.click={replacing.start_afresh()}>"start your own"</button>
        "."
      </p>
    }
  </header>
}

// The title is saved once it's entered, so that it's one step to undo.
view TitleField() {
  var typed: Text? = none

  task ask_before_leaving {
    run while @typed is not none and @typed != project.album.title

    await router.ask_before_leaving("Leave without saving the title?")
  }

  <input
    aria-label="Title of the show"
    placeholder="Name your reunion"
    value={@typed else project.album.title}
    on.input={@typed = value}
    on.change={
      project.change(album => album.title = value.trim())
      @typed = none
    }
    on.blur={@typed = none}
  />
}

view FileMenu() {
  <menus.Menu class="ghost">
    view label() { "File" <Icon name={icons.chevron_down}/> }
    <menus.MenuItem on.click={replacing.start_afresh()}>"Start a new show"</menus.MenuItem>
    <menus.MenuItem on.click={replacing.open_example()}>"Open the example"</menus.MenuItem>
    if kept_show.album is some(kept) {
      <menus.MenuItem on.click={replacing.reopen_kept()}>
        "Bring back {wording.title(kept.value)}"
      </menus.MenuItem>
    }
    <menus.MenuItem on.click={documents.save()}>"Save to a file"</menus.MenuItem>
    <menus.MenuItem on.click={documents.save_cut_list()}>"Download the cut list"</menus.MenuItem>
    <menus.MenuItem on.click={documents.delete_unused_media()}>
      "Delete unused pictures and music"
    </menus.MenuItem>
  </menus.Menu>
}
