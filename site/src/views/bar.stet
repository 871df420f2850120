// A bar that stands for an amount of one resource, and the parts that it's divided into.
import ../rules/resources { Resource }
import ../rules/usage { Use }
import ../words

pub table name_of(use: Use) -> Str {
  :overhead => "System overhead"
  :own      => "Running copies"
  :extra    => "Extra copies for updates"
  :stranded => "Stranded"
  :offcut   => "Too small for any copy"
  :free     => "Free"
  :spare    => "Spare machines"
  :down     => "Down"
}

pub view Bar(resource: Resource, children: view()) {
  <span class="gauge {resource.name}">
    <span class="caption">
      if resource == :cpu { "CPU" } else { "MEM" }
    </span>
    <span class="bar">children()</span>
  </span>
}

pub view Part(use: Use, amount: Int, whole: Int, resource: Resource) {
  if amount > 0 {
    <span
      class="part use-{use.name}"
      style.width="{percent(amount, whole)}%"
      data-tip="{name_of(use)}: {words.amount(amount, resource)}"
    ></span>
  }
}

pub fn percent(part: Int, whole: Int) -> F64 {
  (F64(part) / F64(whole) * 100_000.0).round() / 1000.0
}
