// The keyboard shortcuts, and the help that lists them.
import widgets/dialog
import widgets/shortcuts { Command }
import ../state/dialogs
import ../state/history
import ../state/player
import ../state/slides
import ./presentation { present }

type Action = play | previous | next | pin | present | undo | redo | help

const commands: List<Command<Action>> = [
  Command { id: Action.play, label: "Play or pause", keys: "k" },
  Command { id: Action.previous, label: "Previous slide", keys: "j" },
  Command { id: Action.next, label: "Next slide", keys: "l" },
  Command { id: Action.pin, label: "Pin or unpin this slide", keys: "p" },
  Command { id: Action.present, label: "Present", keys: "f" },
  Command { id: Action.undo, label: "Undo", keys: "mod+z" },
  Command { id: Action.redo, label: "Redo", keys: "mod+shift+z" },
  Command { id: Action.help, label: "Help", keys: "?" },
]

var listener = shortcuts.Listener()

pub fn press(event: KeyEvent) {
  // Space plays too, unless it's meant for the control that has the focus.
  if event.key == " " and event.target_is_self {
    event.prevent_default()
    return player.toggle()
  }

  chosen = @listener.press(event, commands) else return
  match chosen {
    :play => player.toggle()
    :previous => player.go_to_slide(max(player.position - 1, 0))
    :next => player.go_to_slide(player.position + 1)
    :pin => slides.toggle_pin(player.slide.photo else return)
    :present => present()
    :undo => history.undo()
    :redo => history.redo()
    :help => dialogs.open(:help)
  }
}

pub view Help() {
  <dialog.Dialog aria-label="Help" on.close={dialogs.close()}>
    <h2>"How it works"</h2>
    <p>
      "Drag a card to move it, or the handle between two cards to move their cut. Cuts snap to the beat, and the slides always fill the music."
    </p>
    <p>
      "Each window in the chart is a relative. A slide's time is shared among the people in it, so a crowd lights each window only a little. Click a window or a roof to follow it."
    </p>
    <p>
      "Everything stays in this browser. A saved file names your pictures and music, but doesn't hold them."
    </p>
    <shortcuts.Sheet commands={commands}/>
    <footer><button on.click={dialogs.close()}>"Close"</button></footer>
  </dialog.Dialog>
}
