// A short account of what the page reads, and of what it promises.
import icons { Icon }
import widgets/dialog

// Every example can be placed in the sample valley, which a test checks.
const phrases: List<(Text, List<Text>)> = [
  ("A place", ["Ashcombe", "near the ford", "north end of Blackmere"]),
  (
    "A distance and a direction",
    ["3 mi N of Ashcombe", "Ashcombe, half a mile S.S.W.", "about 2–3 km east of Fernley by road"],
  ),
  (
    "Only one of them",
    ["six furlongs from Cold Ford", "within a league of Fernley", "just west of Blackmere"],
  ),
  ("Two legs", ["2 mi N and 1 mi E of Ashcombe"]),
  (
    "Two landmarks",
    [
      "between Ashcombe and Fernley",
      "midway between Ashcombe and Fernley",
      "2 mi from Ashcombe toward Fernley",
    ],
  ),
  ("Several clauses, and a date", ["Wyke: near Newton", "the mill, in damp woods, 12.vi.1850"]),
]

pub view Guide() {
  var is_open = false

  <button
    class="ghost icon"
    aria-label="How it works"
    data-tip="How it works"
    on.click={@is_open = true}
  >
    <Icon name={icons.circle_question_mark}/>
  </button>
  if @is_open {
    <dialog.Dialog class="guide" aria-label="How it works" on.close={@is_open = false}>
      <h2>"How it works"</h2>
      <p>
        "Each clause of a label allows a region, as wide as your assumptions make it. The specimen is from "
        "where they overlap, and the circle encloses all of that."
      </p>
      <p>
        "Nothing is guessed. A name that matches several landmarks waits for a date, another clause or a "
        "place column to rule out all but one, and words that can't be read wait for you. The wording is "
        "never changed, and it all stays in this browser."
      </p>
      <p>
        "“Decimals in a center”, under Assumptions, rounds every center on the page and in the exports. If "
        "that moves a center, its radius grows by as much, so the circle still encloses the whole area. It "
        "changes no label's status, no landmark and none of your own columns."
      </p>
      <h3>"A whole catalogue"</h3>
      <p>
        "When you add a table, say which column is the wording, which are the number and the date, and "
        "which are places. The rest are carried along. “My table, with results” gives every heading and "
        "cell back as it was, with the results after them."
      </p>
      <p>
        "A place column, such as County, is looked up among your landmarks of that kind, whatever their "
        "years. It rules out a choice of landmarks if neither its area nor a smaller landmark of it touches "
        "the place, and it never narrows an area. A row with no locality gets the circle of its smallest place."
      </p>
      <h3>"What it reads"</h3>
      <dl>
        for (kind, examples) in phrases key kind {
          <dt>"{kind}"</dt>
          <dd class="wording">{examples.join("\n")}</dd>
        }
      </dl>
      <footer><button on.click={@is_open = false}>"Close"</button></footer>
    </dialog.Dialog>
  }
}
