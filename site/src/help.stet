// How to write a table, and the page's keys.
import widgets/dialog
import widgets/shortcuts { Command }
import ./document
import ./forms/forms

pub type Shortcut = undo | redo | help

pub const commands: List<Command<Shortcut>> = [
  Command { id: :undo, label: "Undo", keys: "mod+z" },
  Command { id: :redo, label: "Redo", keys: "mod+shift+z" },
  Command { id: :help, label: "Help", keys: "f1" },
]

pub fn run(shortcut: Shortcut) {
  match shortcut {
    :undo => document.undo()
    :redo => document.redo()
    :help => forms.open(:help)
  }
}

const samples: List<(Text, Text)> = [
  ("To shelf", "Go to that state."),
  ("To station +loaded -low", "Go there, set one flag and clear another."),
  ("stay +low", "Set a flag without leaving."),
  ("ignore", "Do nothing, on purpose. A blank cell never means this."),
  ("if loaded and not low: To station; else To dock", "The first part that applies decides."),
]

pub view Help() {
  <dialog.Dialog aria-label="Help" class="help" on.close={forms.close()}>
    <h2 tabindex="-1" autofocus>"How it works"</h2>
    <p>
      "Each row is a state, and each column is an event. After every edit, the page tries all the events that can happen, in every order, from the start. "
      "It reports unhandled events, dead ends and broken rules, each with a shortest sequence that shows it."
    </p>
    <h3>"What to type in a cell"</h3>
    <dl class="samples">
      for (sample, meaning) in samples key sample {
        <dt><code>{sample}</code></dt>
        <dd>{meaning}</dd>
      }
    </dl>
    <h3>"Rules about what came before"</h3>
    <p>
      "Give a rule After and Until events, as in “To shelf, after Obstacle, until Path clear”, and it only forbids its combination while it's in force. "
      "An After event puts it in force, and an Until event lifts it. With no After events it's in force from the start, and with no Until events it's never lifted."
    </p>
    <p>
      "An event counts even where the cell ignores it. It counts first, and then the state and flags that it leads to are judged, so an After event can itself break the rule."
    </p>
    <h3>"Driving from a log"</h3>
    <p>
      "In a test drive, choose “Paste a log”, and give one event on each line, or several with “→” between them, as in a copied problem. "
      "Case, extra spaces and empty lines don't matter, but with an unknown name nothing runs. "
      "A new drive begins from the start, and shows its first step that has a warning, or else its last."
    </p>
    <p>
      "An event that changes neither the state nor a flag is dropped, unless it puts a rule in force or lifts it. "
      "The log stops at an unhandled event, or just before one that can't happen. "
      "Events that you send by hand are never dropped. The drive says when the table has changed since the log was run, and the form keeps its text until a reload, so you can run it again."
    </p>
    <h3>"Getting around"</h3>
    <p>
      "The arrows move between cells, Enter or typing opens one, and Delete blanks it. You can paste a block from a spreadsheet. "
      "Click a state to rename it, or an event to say where it can happen."
    </p>
    <shortcuts.Sheet commands={commands}/>
    <footer><button class="primary" on.click={forms.close()}>"Close"</button></footer>
  </dialog.Dialog>
}
