// A field for one number.
import page
import ../entry { Entry }

// An edit that's under way: what was typed, the number before it began, and the one it has sent.
data Draft { typed: Text, before: Int, sent: Int }

// It sends each number as it's typed. Text that doesn't read stays in the field with some advice,
// and the number goes back to what it was, so that a mistyped "1,5" isn't taken for its "1".
//
// Its parts are laid out by its parent's grid, so that the advice can have a line of its own.
pub view NumberField(entry: Entry, number: Int, label: Str, unit: Str = "", on.enter: Int) {
  var draft: Draft? = none
  var is_advising = false
  var advice_id: HtmlName = "advice-{page.uuid()}"

  live text = @draft?.typed else entry.write(number)
  live is_wrong = entry.read(@text) is none

  // A number that comes from elsewhere replaces whatever was being typed.
  task drop_stale_draft {
    restart on number

    if @draft?.sent != number { @draft = none }
  }

  // The advice waits for a pause, since "0.5" is wrong too until its last key.
  task advise {
    restart on @text

    if @is_wrong { await sleep(800ms) }
    @is_advising = @is_wrong
  }

  fn hear(typed: Text) {
    before = @draft?.before else number
    sent = entry.read(typed) else before
    @draft = Draft { typed, before, sent }
    on.enter(sent)
  }

  fn cancel() {
    if @draft.take() is some(dropped) { on.enter(dropped.before) }
  }

  <span class="input">
    <input
      aria-label={label}
      aria-invalid={@is_advising}
      aria-describedby={if @is_advising { @advice_id }}
      inputmode={if entry.places == 0 { "numeric" } else { "decimal" }}
      autocomplete="off"
      value={@text}
      on.input={hear(value)}
      on.blur={if not @is_wrong { @draft = none }}
      on.keydown.escape={cancel()}
    />
    if not unit.is_empty() { <span>{unit}</span> }
  </span>
  if @is_advising {
    <small class="advice" id={@advice_id}>
      "{label}: {entry.advice()} Still using {entry.write(number)}."
    </small>
  }
}
