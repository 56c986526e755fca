import icons { Icon }
import ../state/project

pub view Header() {
  <header>
    <hgroup>
      <h1>"Everyone in the Slideshow"</h1>
      <input
        aria-label="Title of the show"
        placeholder="Name your reunion"
        value={project.album.title}
        on.change={project.change(album => album.title = value.trim())}
      />
    </hgroup>
    <button class="ghost" disabled={not project.history.can_undo()} on.click={project.undo()}>
      <Icon name={icons.undo_2}/>"Undo"
    </button>
    <button class="ghost" disabled={not project.history.can_redo()} on.click={project.redo()}>
      <Icon name={icons.redo_2}/>"Redo"
    </button>
  </header>
}
