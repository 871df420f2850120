// The page's title, and the buttons that act on all of the inputs.
import icons { Icon }
import widgets/menus
import ../drill
import ../examples { Example }
import ../sheet

pub view Masthead() {
  <header class="masthead">
    <Icon name={icons.server_off}/>
    <hgroup>
      <h1>"Servers With One Zone Down"</h1>
      <p>"How many machines do you need after overhead, rolling updates and the loss of a site?"</p>
    </hgroup>
    <div class="row">
      <button
        class="ghost icon"
        aria-label="Undo"
        data-tip="Undo"
        disabled={not sheet.can_undo}
        on.click={sheet.undo_change()}
      >
        <Icon name={icons.undo_2}/>
      </button>
      <button
        class="ghost icon"
        aria-label="Redo"
        data-tip="Redo"
        disabled={not sheet.can_redo}
        on.click={sheet.redo_change()}
      >
        <Icon name={icons.redo_2}/>
      </button>
      <Examples/>
    </div>
  </header>
}

view Examples() {
  fn open(example: Example) {
    sheet.change(:everything(example.inputs()))
    drill.start_over()
  }

  <menus.Menu>
    view label() { "Examples" <Icon name={icons.chevron_down}/> }
    for example in Example.all {
      <menus.MenuItem on.click={open(example)}>{example.title}</menus.MenuItem>
    }
  </menus.Menu>
}
