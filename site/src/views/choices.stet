// A labeled row of buttons, of which one is pressed.
pub view Choices<T: Equal + Owned + Copy>(
  title: Str,
  options: [T],
  chosen: T?,
  label: view(T),
  on.choose: T,
) {
  <div class="setting">
    <span aria-hidden="true">{title}</span>
    <div class="segmented" role="group" aria-label={title}>
      for i, option in options key i {
        <button aria-pressed={option == chosen} on.click={on.choose(option)}>label(option)</button>
      }
    </div>
  </div>
}
