// A field for one number.
import page
import ../entry { Entry }

// An edit that's under way: what was typed, the number before it began, and the one it has sent.
data Draft { typed: Text, before: Int?, sent: Int? }

// It sends each number as it's typed. Text that doesn't read stays in the field with some advice,
// and the number goes back to what it was, so that a mistyped "1,5" isn't taken for its "1".
//
// A field that has a `fallback` may be left empty, and that's the number that is then in use.
//
// Its parts are laid out by its parent's grid, so that the advice can have a line of its own.
pub view NumberField(
  entry: Entry,
  number: Int?,
  label: Str,
  unit: Str = "",
  fallback: Int? = none,
  on.enter: Int,
  on.clear,
) {
  var draft: Draft? = none
  var is_advising = false
  var advice_id: HtmlName = "advice-{page.uuid()}"

  live text = @draft?.typed else number.map(it => entry.write(it)) else ""
  live is_wrong = not accepts(@text)

  // A number that comes from elsewhere replaces whatever was being typed.
  task drop_stale_draft {
    restart on number

    if @draft?.sent != number { @draft = none }
  }

  // The advice waits for a pause, since "0.5" is wrong too until its last key.
  task advise {
    restart on @text

    if @is_wrong { await sleep(800ms) }
    @is_advising = @is_wrong
  }

  fn accepts(typed: Str) -> Bool {
    entry.read(typed) is not none or (typed.is_blank() and fallback is not none)
  }

  fn hear(typed: Text) {
    before = if @draft is some(draft) { draft.before } else { number }
    sent = if accepts(typed) { entry.read(typed) } else { before }
    @draft = Draft { typed, before, sent }
    send(sent)
  }

  fn send(sent: Int?) {
    if sent is some(entered) { on.enter(entered) } else { on.clear() }
  }

  fn cancel() {
    if @draft.take() is some(dropped) { send(dropped.before) }
  }

  <span class="input">
    <input
      aria-label={label}
      aria-invalid={@is_advising}
      aria-describedby={if @is_advising { @advice_id }}
      inputmode={if entry.places == 0 { "numeric" } else { "decimal" }}
      autocomplete="off"
      value={@text}
      on.input={hear(value)}
      on.blur={if not @is_wrong { @draft = none }}
      on.keydown.escape={cancel()}
    />
    if not unit.is_empty() { <span>{unit}</span> }
  </span>
  if @is_advising and (number else fallback) is some(in_use) {
    <small class="advice" id={@advice_id}>
      "{label}: {entry.advice()} Still using {entry.write(in_use)}."
    </small>
  }
}
