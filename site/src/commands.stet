// The keyboard's shortcuts, and the page of help that lists them.
import widgets/dialog
import widgets/shortcuts { Command }
import ./clock
import ./hand
import ./stage
import ./trials
import ./workshop

type Action = play | earlier | later | let_go | take_down | undo | redo | loads | help

const commands: List<Command<Action>> = [
  Command { id: :play, label: "Play or pause", keys: "p" },
  Command { id: :earlier, label: "Ten minutes earlier", keys: "," },
  Command { id: :later, label: "Ten minutes later", keys: "." },
  Command { id: :let_go, label: "Cancel a drag, or let go of a piece", keys: "escape" },
  Command { id: :take_down, label: "Take the selected piece down", keys: "delete" },
  Command { id: :undo, label: "Undo", keys: "mod+z" },
  Command { id: :redo, label: "Redo", keys: "mod+shift+z" },
  Command { id: :loads, label: "Show each rope's load", keys: "l" },
  Command { id: :help, label: "How it works", keys: "?" },
]

// A Mac's delete key is a backspace.
const unlisted: List<Command<Action>> = [Command { id: :take_down, label: "", keys: "backspace" }]

var listener = shortcuts.Listener()
var is_helping = false

pub fn show_help() { @is_helping = true }

pub fn press_key(event: KeyEvent) {
  chosen = @listener.press(event, commands + unlisted) else return
  match chosen {
    :play => clock.play_or_pause()
    :earlier => clock.stop_at(clock.minute - 10)
    :later => clock.stop_at(clock.minute + 10)
    :let_go => if trials.is_open { trials.drop() } else { hand.put_down() }
    :take_down => workshop.take_down()
    :undo => workshop.undo()
    :redo => workshop.redo()
    :loads => stage.switch_loads()
    :help => show_help()
  }
}

pub view Help() {
  if not @is_helping { return }
  <dialog.Dialog class="help" aria-label="How it works" on.close={@is_helping = false}>
    // A dialog opens scrolled to whatever has the focus.
    <h2 tabindex="-1" autofocus>"How it works"</h2>
    <div class="columns">
      <div class="stack">
        <p>
          <strong>"Ropes. "</strong>
          "Each carries exactly the weight below it, people included. The kite refuses any piece that it couldn't lift."
        </p>
        <p>
          <strong>"Beams. "</strong>
          "A beam leans toward the end with more leverage, so a room sinks as people gather in it."
        </p>
        <p>
          <strong>"Bridges. "</strong>
          "One forms wherever two doorways are within 4 m across and 0.6 m in height. It takes one resident at a time, and holds the mobile still rather than drop them. With no bridge, they wait."
        </p>
        <p>
          <strong>"Stones. "</strong>
          "A stone mustn't hang in a bridge's way. If it does at any hour, it counts as knocking, though the bridge is still crossed."
        </p>
        <p>
          <strong>"Copies. "</strong>
          "“Copy it” picks up a copy of the selected piece and of all that hangs from it, if the kite can lift them. Press a free hook to hang it, with the same ropes, spans and knots. Escape puts it back."
        </p>
        <p>
          <strong>"The day. "</strong>
          "It always begins at 07:00, with everyone in bed. Each change that you make replays it up to the hour on the clock. If there's no room for an office, it's spent at home."
        </p>
        <p><strong>"Harmony. "</strong>"The share of all four offices that the residents keep."</p>
      </div>
      <div class="stack">
        <shortcuts.Sheet commands={commands}/>
        <p class="muted">
          "The arrow keys move the piece that has the focus, and go further with Shift."
        </p>
        <p>
          <strong>"Troubles. "</strong>
          "This tab of the chart says who missed each office that's a goal, and why. Press a line to stop the clock at its closing bell, with a ring round each doorway. Someone who's cut off has no doorway near enough to wait at."
        </p>
        <p>
          <strong>"Suggestions. "</strong>
          "“Suggest a change” tries each rope and span by up to 2 m, and each knot by up to ten points. It offers the best change that loses no goal and no harmony, and “Try it” makes it. Suggestions can run out before a lesson is passed."
        </p>
      </div>
    </div>
    <button class="primary" on.click={@is_helping = false}>"Back to the sky"</button>
  </dialog.Dialog>
}
