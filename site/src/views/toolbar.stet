// The buttons at the top of the page, and their keyboard shortcuts.
import icons { Icon }
import widgets/shortcuts { Command }
import ../state/address
import ../state/history
import ../state/selection
import ../state/showing
import ../state/steps
import ./guide { Guide }
import ./open_data { OpenButton }

type Action = undo | redo | find | explain

const commands = [
  Command { id: Action.undo, label: "Undo", keys: "mod+z" },
  Command { id: Action.redo, label: "Redo", keys: "mod+shift+z" },
  Command { id: Action.find, label: "Find a gene or a function", keys: "/" },
  Command { id: Action.explain, label: "How it works", keys: "?" },
]

var listener = shortcuts.Listener()
var shows_guide = false

pub fn press_shortcut(event: KeyEvent) {
  match @listener.press(event, commands) else return {
    :undo => steps.undo_step()
    :redo => steps.redo_step()
    :find => Window.focus("finder")
    :explain => @shows_guide = true
  }
}

pub view Toolbar() {
  <div class="row toolbar">
    <button
      class="ghost icon"
      aria-label="Undo"
      data-tip="Undo"
      disabled={not history.can_undo}
      on.click={steps.undo_step()}
    >
      <Icon name={icons.undo_2}/>
    </button>
    <button
      class="ghost icon"
      aria-label="Redo"
      data-tip="Redo"
      disabled={not history.can_redo}
      on.click={steps.redo_step()}
    >
      <Icon name={icons.redo_2}/>
    </button>
    if showing.experiment is not :awaited { <OpenButton/> }
    <ExperimentButton/>
    <button
      class="ghost icon"
      aria-label="Copy link"
      data-tip={
        if selection.list is none {
          "Copy a link to this selection"
        } else {
          "Copy a link, without the list"
        }
      }
      on.click={address.copy_link()}
    >
      <Icon name={icons.link}/>
    </button>
    <button
      class="ghost icon"
      aria-label="How it works"
      data-tip="How it works"
      on.click={@shows_guide = true}
    >
      <Icon name={icons.circle_question_mark}/>
    </button>
  </div>
  if @shows_guide {
    <Guide on.close={@shows_guide = false}><shortcuts.Sheet commands={commands}/></Guide>
  }
}

view ExperimentButton() {
  is_invented = showing.experiment is :invented(_)

  <button
    class="ghost"
    data-tip={
      if not is_invented {
        "Go back to experiment {showing.seed}"
      } else if selection.list is not none {
        "Invent new genes, keep any boxes and remove the list"
      } else {
        "Invent new genes, and keep the boxes"
      }
    }
    on.click={if is_invented { steps.next_experiment() } else { steps.return_to_invented() }}
  >
    <Icon name={icons.flask_conical}/>
    if is_invented { "Next experiment" } else { "Invented experiment" }
  </button>
}
