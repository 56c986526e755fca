// The frame that the page's forms share.
import widgets/dialog
import ../state/dialogs

// A click outside doesn't close it, so that a slip can't lose what has been typed.
pub view Form(
  title: Str,
  problem: Str?,
  children: view(),
  extra_buttons: view(),
  on.save,
  save_label: Str = "Save",
) {
  <dialog.AlertDialog aria-label={title} on.close={dialogs.close()}>
    <form on.submit={on.save()}>
      <h2>{title}</h2>
      children()
      if problem is some(message) { <p class="alert danger" role="alert">{message}</p> }
      <footer>
        <span class="extra">extra_buttons()</span>
        <button type="button" on.click={dialogs.close()}>"Cancel"</button>
        <button class="primary">{save_label}</button>
      </footer>
    </form>
  </dialog.AlertDialog>
}
