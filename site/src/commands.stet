// The keyboard's shortcuts, and the help that lists them.
import widgets/dialog
import widgets/shortcuts { Command }
import ./easel
import ./holding
import ./inkstand
import ./notice { Notice }
import ./recipes { Recipe }

type Order =
  | load(Recipe)
  | blot
  | stir
  | resize(Int)
  | reshape
  | turn(Int)
  | weigh(Int)
  | undo
  | redo
  | help

const commands: List<Command<Order>> = [
  Command { id: :load(:cloud), label: "Load for a cloud", keys: "1" },
  Command { id: :load(:rain), label: "Load for rain", keys: "2" },
  Command { id: :load(:line), label: "Load for a line", keys: "3" },
  Command { id: :blot, label: "Blot half", keys: "b" },
  Command { id: :stir, label: "Stir", keys: "s" },
  Command { id: :resize(-5), label: "Smaller brush", keys: "[" },
  Command { id: :resize(5), label: "Larger brush", keys: "]" },
  Command { id: :reshape, label: "Round or flat", keys: "f" },
  Command { id: :turn(-1), label: "Turn counterclockwise", keys: "," },
  Command { id: :turn(1), label: "Turn clockwise", keys: "." },
  Command { id: :weigh(-10), label: "Less weight", keys: "-" },
  Command { id: :weigh(10), label: "More weight", keys: "=" },
  Command { id: :undo, label: "Undo", keys: "mod+z" },
  Command { id: :redo, label: "Redo", keys: "mod+shift+z" },
  Command { id: :help, label: "Help", keys: "?" },
]

var listener = shortcuts.Listener()
var shows_help = false

pub fn open_help() { @shows_help = true }

pub fn press(key: KeyEvent) {
  order = @listener.press(key, commands) else return
  match order {
    :load(recipe) => inkstand.follow(recipe)
    :blot => easel.act(:care(:blot))
    :stir => easel.act(:care(:stir))
    :resize(step) => inkstand.resize(step)
    :reshape => holding.reshape()
    :turn(steps) => holding.turn(steps)
    :weigh(change) => holding.weigh(change)
    :undo => easel.send(:undo)
    :redo => easel.send(:redo)
    :help => open_help()
  }
}

pub view Help() {
  if not @shows_help { return }
  <dialog.Dialog aria-label="How to paint a storm" on.close={@shows_help = false}>
    <h2>"How to paint a storm"</h2>
    <ol>
      <li>
        <strong>"Cloud. "</strong>
        "Roll the full brush along in loops. Ink bleeds into paper that's still wet, so go quickly "
        "from one stroke to the next, or wet the sky with water first."
      </li>
      <li>
        <strong>"Rain. "</strong>
        "Flick down from the cloud. Speed spreads the hairs, and a shallow dip runs out on the way. "
        "For a curtain, hold the brush Flat at a Turn of 0, turn on “Load it again”, and flick "
        "down side by side."
      </li>
      <li>
        <strong>"Line. "</strong>
        "Move slowly, or press a pen lightly, and the hairs stay together in a fine point. For "
        "a fine line by mouse, set Weight to 0 and go slowly, or draw a Flat brush along its edge."
      </li>
    </ol>
    <p>
      "A dip replaces only the ink below the dashed line. For a drier brush, blot it or wipe it first. "
      "For a tone between two dishes, dip in the paler, dip just the tip in the darker, and Stir."
    </p>
    <p>
      "Once a pen has touched the paper or hovered over it, fingers do nothing on the paper until "
      "you reload, so you can rest your hand there. They still work the controls, and a mouse "
      "still paints."
    </p>
    <shortcuts.Sheet commands={commands} class="wide-only"/>
    // The dialog may hide the header's warning, and keeps it from a screen reader.
    <footer>
      <Notice/><button class="primary" on.click={@shows_help = false}>"Close"</button>
    </footer>
  </dialog.Dialog>
}
