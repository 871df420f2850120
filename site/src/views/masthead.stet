// The page's title, and the buttons that act on all of the inputs.
import browser
import icons { Icon }
import router
import widgets/menus
import widgets/toasts
import ../drill
import ../examples { Example }
import ../link
import ../sheet

pub view Masthead() {
  <header class="masthead">
    <Icon name={icons.server_off}/>
    <hgroup>
      <h1>"Servers With One Zone Down"</h1>
      <p>"How many machines do you need after overhead, rolling updates and the loss of a site?"</p>
    </hgroup>
    <div class="row">
      <button
        class="ghost icon"
        aria-label="Undo"
        data-tip="Undo"
        disabled={not sheet.can_undo}
        on.click={sheet.undo_change()}
      >
        <Icon name={icons.undo_2}/>
      </button>
      <button
        class="ghost icon"
        aria-label="Redo"
        data-tip="Redo"
        disabled={not sheet.can_redo}
        on.click={sheet.redo_change()}
      >
        <Icon name={icons.redo_2}/>
      </button>
      <Examples/>
      <button on.click={copy_link()}><Icon name={icons.link}/>"Copy link"</button>
    </div>
  </header>
  if sheet.is_shared { <SharedNotice/> }
}

view Examples() {
  fn open(example: Example) {
    sheet.change(:everything(example.inputs()))
    drill.start_over()
  }

  <menus.Menu>
    view label() { "Examples" <Icon name={icons.chevron_down}/> }
    for example in Example.all {
      <menus.MenuItem on.click={open(example)}>{example.title}</menus.MenuItem>
    }
  </menus.Menu>
}

action copy_link() {
  skip if running

  (path, _) = router.url.cut('#')
  if await Clipboard.write("{browser.window.origin}{path}#{link.fragment_for(sheet.inputs)}") {
    toasts.show("Copied a link to this cluster.", kind: :success)
  } else {
    toasts.show("This browser wouldn't copy the link.", kind: :error)
  }
}

view SharedNotice() {
  <aside class="shared row">
    <p>"This cluster came in a link. Changes to it aren't saved, and your own is untouched."</p>
    <button class="small primary" on.click={sheet.keep_shared()}>"Save it in place of mine"</button>
    <button class="small" on.click={sheet.leave_shared()}>"Back to mine"</button>
  </aside>
}
