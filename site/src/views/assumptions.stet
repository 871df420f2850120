// What the answers take for granted.
pub view Assumptions() {
  <section aria-labelledby="assumptions">
    <h2 id="assumptions">"What this assumes"</h2>
    <ul>
      <li>
        <b>"The worst moment. "</b>
        "The count covers a zone going down while every service that surges is being updated."
      </li>
      <li>
        <b>"A tight packing. "</b>
        "A real scheduler places copies one at a time, and may need more machines than this."
      </li>
      <li>
        <b>"Room, not uptime. "</b>
        "A lost zone's copies restart elsewhere. Nothing here keeps a service's copies apart, or limits disks, ports or copies per machine."
      </li>
      <li>
        <b>"Stranded means unusable. "</b>
        "No further copies of your services could use it, because the machine's other resource runs out first."
      </li>
    </ul>
  </section>
}
