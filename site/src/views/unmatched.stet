// The place cells that match no landmark, so that the curator knows which to add.
import ../state

pub view UnmatchedPlaces() {
  live found = state.places.atlas.unmatched(state.specimens.map(it => it.places))

  if not @found.is_empty() {
    <details class="unmatched" open>
      <summary>"{@found.size.with_noun("place matches", "places match")} no landmark"</summary>
      <ul tabindex="0" aria-label="Places that match no landmark">
        for i, it in @found key i {
          <li>
            "“{it.cell.text}” matches no {it.cell.kind_in_words()}, on {it.labels.with_noun("label", "labels")}."
          </li>
        }
      </ul>
    </details>
  }
}
