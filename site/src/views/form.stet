// The frame that the page's forms share.
import router
import widgets/dialog
import ../state/dialogs
import ../state/project

// Removing may undo more of another tab's work than saving would.
pub type Intent = to_save | to_remove

// A click outside doesn't close it, so that a slip can't lose what has been typed. It's stale
// if what it edits has changed since it opened, and saving it would then undo that change. That's
// asked again of the newest album just before `on.save` or `on.remove`.
pub view Form(
  title: Str,
  problem: Str?,
  is_stale: fn(Intent) -> Bool,
  children: view(),
  extra_buttons: view(),
  on.save,
  on.remove,
  save_label: Str = "Save",
  remove_label: Str? = none,
  can_remove: Bool = true,
) {
  // A form that can still be saved is held back only once removing has been tried.
  var has_refused_to_remove = false
  live is_held_back = @has_refused_to_remove or is_stale(:to_save)

  fn save() {
    project.catch_up()
    if not @is_held_back { on.save() }
  }

  fn remove() {
    project.catch_up()
    if @is_held_back { return }
    if is_stale(:to_remove) { @has_refused_to_remove = true } else { on.remove() }
  }

  task ask_before_leaving { await router.ask_before_leaving("Leave without saving?") }

  <dialog.AlertDialog aria-label={title} on.close={dialogs.close()}>
    <form on.submit={save()}>
      <h2>{title}</h2>
      children()
      if @is_held_back {
        <p class="alert danger" role="alert">
          "This has been changed in another tab. Cancel, and open it again."
        </p>
      } else if problem is some(message) {
        <p class="alert danger" role="alert">{message}</p>
      }
      <footer>
        <span class="extra">
          if not @is_held_back {
            extra_buttons()
            if remove_label is some(label) {
              <button
                type="button"
                class="ghost danger"
                disabled={not can_remove}
                on.click={remove()}
              >
                {label}
              </button>
            }
          }
        </span>
        <button type="button" on.click={dialogs.close()}>"Cancel"</button>
        <button class="primary" disabled={@is_held_back}>{save_label}</button>
      </footer>
    </form>
  </dialog.AlertDialog>
}
