// The frame that the page's forms share.
import router
import widgets/dialog
import ../state/dialogs
import ../state/project

// A click outside doesn't close it, so that a slip can't lose what has been typed. It's stale
// if what it edits has changed since it opened, and saving it would then undo that change. That's
// asked again of the newest album just before `on.save` or `on.remove`.
pub view Form(
  title: Str,
  problem: Str?,
  is_stale: fn() -> Bool,
  children: view(),
  extra_buttons: view(),
  on.save,
  on.remove,
  save_label: Str = "Save",
  remove_label: Str? = none,
  can_remove: Bool = true,
) {
  fn is_held_back() -> Bool {
    project.catch_up()
    is_stale()
  }

  task ask_before_leaving { await router.ask_before_leaving("Leave without saving?") }

  <dialog.AlertDialog aria-label={title} on.close={dialogs.close()}>
    <form on.submit={if not is_held_back() { on.save() }}>
      <h2>{title}</h2>
      children()
      if is_stale() {
        <p class="alert danger" role="alert">
          "This has been changed in another tab. Cancel, and open it again."
        </p>
      } else if problem is some(message) {
        <p class="alert danger" role="alert">{message}</p>
      }
      <footer>
        <span class="extra">
          if not is_stale() {
            extra_buttons()
            if remove_label is some(label) {
              <button
                type="button"
                class="ghost danger"
                disabled={not can_remove}
                on.click={if not is_held_back() { on.remove() }}
              >
                {label}
              </button>
            }
          }
        </span>
        <button type="button" on.click={dialogs.close()}>"Cancel"</button>
        <button class="primary" disabled={is_stale()}>{save_label}</button>
      </footer>
    </form>
  </dialog.AlertDialog>
}
