// The table that compares the sizes of machine.
import extra/data_table { column }
import ../answers
import ../comparison { SizeRow, row_for }
import ../rules/workload { asking_too_much }
import ../sheet
import ../words
import ./bar { percent }

pub view Sizes() {
  live rows = answers.quotes.map(quote => row_for(quote))
  live dearest = @rows.filter_map(row => row.cost).max() else 0
  live columns = [
    column("name", "Size"),
    column("machines", "Machines"),
    column("cost", "A month"),
    column("cpu", "Cores"),
    column("memory", "GiB"),
    column("stranded_cpu", "Stranded cores"),
    column("stranded_memory", "Stranded GiB"),
  ]
  live table = data_table.table(@rows, row => row.name, @columns, default_sort: "cost")

  <section class="sizes" aria-labelledby="sizes">
    <h2 id="sizes">"The same services on other sizes"</h2>
    <p class="muted">
      "Small machines lose more to overhead and gaps, and large ones are costlier to keep spare. Pick a size to see its packing."
    </p>
    if not asking_too_much(sheet.services, sheet.requirements.zones).is_empty() {
      <p class="danger">
        "No size is resilient, since you've asked for more copies to stay up than can. Each count keeps up the most that can."
      </p>
    }
    <data_table.Table table={@table} label="Sizes of machine" cards={false}>
      view cell(row, field) {
        match field {
          "name" => <Name row={row}/>
          "cpu" => "{words.decimal(row.cpu)}"
          "memory" => "{words.decimal(row.memory)}"
          "machines" => "{row.machines?.with_commas() else "–"}"
          "stranded_cpu" => "{amount_or_dash(row.stranded_cpu)}"
          "stranded_memory" => "{amount_or_dash(row.stranded_memory)}"
          else => <Cost row={row} dearest={@dearest}/>
        }
      }
    </data_table.Table>
  </section>
}

fn amount_or_dash(amount: Int?) -> Text { amount.map(it => words.decimal(it)) else "–" }

view Name(row: SizeRow) {
  fn pick() {
    sheet.change(:model(row.model))
    Window.scroll_to("results")
  }

  <button class="link row-link" aria-current={row.model == sheet.inputs.model} on.click={pick()}>
    {row.name}
  </button>
  if row.cost is not none and row.cost == answers.cheapest?.cost() {
    " "
    <span class="badge success">"Cheapest"</span>
  }
}

view Cost(row: SizeRow, dearest: Int) {
  if row.cost is some(cost) {
    <span class="cost">
      <span class="track"><i style.width="{percent(cost, max(dearest, 1))}%"></i></span>
      <b>{words.money(cost)}</b>
    </span>
  } else {
    <span class="misfit"><span>"Too small for {row.misfits}"</span></span>
  }
}
