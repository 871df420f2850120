// The page's title, and the buttons that act on all of the inputs.
import browser
import icons { Icon }
import router
import widgets/dialog
import widgets/menus
import widgets/toasts
import ../drill
import ../examples { Example }
import ../link
import ../linked_cluster
import ../sheet

pub view Masthead() {
  <header class="masthead">
    <Icon name={icons.server_off}/>
    <hgroup>
      <h1>"Servers With One Zone Down"</h1>
      <p>"How many machines do you need after overhead, rolling updates and the loss of a site?"</p>
    </hgroup>
    <div class="row">
      <button
        class="ghost icon"
        aria-label="Undo"
        data-tip="Undo"
        disabled={not sheet.can_undo}
        on.click={sheet.undo_change()}
      >
        <Icon name={icons.undo_2}/>
      </button>
      <button
        class="ghost icon"
        aria-label="Redo"
        data-tip="Redo"
        disabled={not sheet.can_redo}
        on.click={sheet.redo_change()}
      >
        <Icon name={icons.redo_2}/>
      </button>
      <Examples/>
      <button on.click={copy_link()}><Icon name={icons.link}/>"Copy link"</button>
    </div>
  </header>
  if linked_cluster.is_shown { <SharedNotice/> }
}

view Examples() {
  <menus.Menu>
    view label() { "Examples" <Icon name={icons.chevron_down}/> }
    for example in Example.all {
      <menus.MenuItem on.click={open_example(example)}>{example.title}</menus.MenuItem>
    }
  </menus.Menu>
}

// Undo ends with the page, so it isn't enough to protect what someone has entered.
action open_example(example: Example) {
  skip if running

  if not Example.all.any(other => other.inputs() == sheet.inputs) {
    ending = if linked_cluster.is_shown { "leave this link" } else { "leave" }
    has_agreed = await dialog.confirm(
      "Replace this cluster?",
      detail: "Its services, settings and prices will all be replaced. You can undo that until you {ending} or reload the page. To keep it for longer, copy its link first.",
      accept: "Replace",
      is_destructive: true,
    )

    if not has_agreed { return }
  }

  sheet.change(:everything(example.inputs()))
  drill.start_over()
}

action copy_link() {
  skip if running

  (path, _) = router.url.cut('#')
  if await Clipboard.write("{browser.window.origin}{path}#{link.fragment_for(sheet.inputs)}") {
    toasts.show("Copied a link to this cluster.", kind: :success)
  } else {
    toasts.show("This browser wouldn't copy the link.", kind: :error)
  }
}

view SharedNotice() {
  <aside class="shared row">
    <p>
      "This cluster came in a link. Changes to it are kept only in the address, and don't affect your own."
    </p>
    <button class="small primary" on.click={sheet.keep_link()}>"Save it in place of mine"</button>
    <button class="small" on.click={linked_cluster.leave()}>"Back to mine"</button>
  </aside>
}
