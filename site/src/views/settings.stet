// The machine size, the zones, the update's surge and the overhead.
import ../answers
import ../rules/catalog { Cores, Family, Model, core_counts }
import ../rules/cluster { max_zones }
import ../sheet
import ../words
import ./choices { Choices }
import ./number_field { NumberField }

pub view MachineSettings() {
  live family = if sheet.inputs.model is :listed(listed, _) { some(listed) } else { none }
  live cores: Cores = if sheet.inputs.model is :listed(_, listed) { listed } else { 8 }
  live families = Family.all.map(it => some(it)) + [none]

  fn pick(picked: Family?) {
    sheet.change(:model(if picked is some(listed) { :listed(listed, @cores) } else { :custom }))
  }

  <section aria-labelledby="machines">
    <h2 id="machines">"Machines"</h2>
    <Choices title="Kind" options={@families} chosen={some(@family)} on.choose={pick(value)}>
      view label(option) { {option?.label else "Custom"} }
    </Choices>
    if @family is some(listed) {
      <Choices
        title="Cores"
        options={core_counts}
        chosen={@cores}
        on.choose={sheet.change(:model(:listed(listed, value)))}
      >
        view label(option) { "{option}" }
      </Choices>
    } else {
      <CustomSize/>
    }
    <ZoneSettings/>
  </section>
}

view CustomSize() {
  live by_parts = sheet.catalog.price_by_parts(sheet.catalog.custom_size)

  <div class="setting pair">
    <span>"Size"</span>
    <NumberField
      entry={:cores}
      number={sheet.catalog.custom_size.cpu}
      label="Custom cores"
      unit="cores"
      on.enter={sheet.type_in(:custom_cpu(value))}
    />
    <NumberField
      entry={:machine_gib}
      number={sheet.catalog.custom_size.memory}
      label="Custom GiB"
      unit="GiB"
      on.enter={sheet.type_in(:custom_memory(value))}
    />
  </div>
  <div class="setting pair">
    <span>"Price"</span>
    <NumberField
      entry={:dollars}
      number={sheet.catalog.custom_price}
      label="Custom price a month"
      unit="$/mo"
      fallback={@by_parts}
      on.enter={sheet.type_in(:custom_price(value))}
      on.clear={sheet.type_in(:custom_price(none))}
    />
  </div>
  <small class="indented muted custom-price">
    if sheet.catalog.custom_price is none {
      "With no price entered, it costs {words.money(@by_parts)} a machine, at {words.money(sheet.catalog.per_core)} a core and {words.money(sheet.catalog.per_gib)} a GiB. It's in the comparison only while it's picked."
    } else {
      "It stays in the comparison at this price. To take it out, empty the price and pick another size."
    }
  </small>
}

view ZoneSettings() {
  live counts = List.filled_by(max_zones, i => i + 1)

  <Choices
    title="Zones"
    options={@counts}
    chosen={Int(sheet.requirements.zones)}
    on.choose={sheet.change(:zones(value))}
  >
    view label(option) { "{option}" }
  </Choices>
  <label class="indented">
    <input
      type="checkbox"
      checked={sheet.requirements.has_even_zones}
      on.change={sheet.change(:even_zones(checked))}
    />
    "Keep every zone the same size"
  </label>
}

pub view HeadroomSettings() {
  live overhead = sheet.requirements.overhead
  live room = @overhead.room_in(answers.chosen.offer.size)

  <section aria-labelledby="headroom">
    <h2 id="headroom">"Headroom"</h2>
    <div class="setting">
      <span>"Overhead"</span>
      <NumberField
        entry={:reserved_cores}
        number={@overhead.fixed.cpu}
        label="Overhead in cores"
        unit="cores"
        on.enter={sheet.type_in(:overhead_cpu(value))}
      />
      <NumberField
        entry={:reserved_gib}
        number={@overhead.fixed.memory}
        label="Overhead in GiB"
        unit="GiB"
        on.enter={sheet.type_in(:overhead_memory(value))}
      />
      <NumberField
        entry={:percent}
        number={@overhead.share}
        label="Overhead in percent"
        unit="%"
        on.enter={sheet.type_in(:overhead_share(value))}
      />
    </div>
    <small class="indented muted">
      "The system keeps all three on each machine, which leaves {words.both(@room)} for copies."
    </small>
    <div class="setting">
      <span>"Surge"</span>
      <NumberField
        entry={:percent}
        number={sheet.requirements.surge}
        label="Surge in percent"
        unit="%"
        on.enter={sheet.type_in(:surge(value))}
      />
      <small class="beside muted">"more copies run during a rolling update, rounded up."</small>
    </div>
  </section>
}

pub view PriceSettings() {
  <section aria-labelledby="prices">
    <h2 id="prices">"Prices"</h2>
    <div class="setting pair">
      <span>"A month"</span>
      <NumberField
        entry={:dollars}
        number={sheet.catalog.per_core}
        label="Price of a core"
        unit="$/core"
        on.enter={sheet.type_in(:per_core(value))}
      />
      <NumberField
        entry={:dollars}
        number={sheet.catalog.per_gib}
        label="Price of a GiB"
        unit="$/GiB"
        on.enter={sheet.type_in(:per_gib(value))}
      />
    </div>
    <small class="indented muted">"The starting prices are only typical. Use your own."</small>
  </section>
}
