// What the answers take for granted.
pub view Assumptions() {
  <section aria-labelledby="assumptions">
    <h2 id="assumptions">"What this assumes"</h2>
    <ul>
      <li>
        <b>"The worst moment. "</b>
        "The count covers a zone going down while every service that surges is being updated."
      </li>
      <li>
        <b>"A tight packing. "</b>
        "A real scheduler places copies one at a time, and may need more machines than this."
      </li>
      <li>
        <b>"Uptime only where you ask. "</b>
        "A service's copies are kept apart only by its “Must stay up” and “One to a machine”, and your scheduler has to be told the same. An update's extra copies don't count as staying up."
      </li>
      <li>
        <b>"Lost copies restart anywhere. "</b>
        "They may go in any running zone, so a second loss isn't covered. No other copy moves."
      </li>
      <li>
        <b>"Only processors and memory. "</b>
        "Nothing here limits disks, ports or how many copies a machine has in all."
      </li>
      <li>
        <b>"Stranded means unusable. "</b>
        "No further copies of your services could use it, because the machine's other resource runs out first. That ignores the settings that keep copies apart."
      </li>
    </ul>
  </section>
}
