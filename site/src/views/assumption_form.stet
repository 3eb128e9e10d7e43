// The controls for the assumptions. The plot follows a slider while it's being dragged.
import ../assumptions { Assumptions, BareM, Preset }
import ../geometry/globe { most_decimals }
import ../state
import ../words { length_in_words }

table Dial  | label: Str                             | least: Int | most: Int | step: Int {
  compass   | "“North” may be off by"                | 10         | 90        | 5
  heading   | "“North of”, with no distance"         | 1          | 50        | 1
  misjudged | "Any distance may be misjudged by"     | 0          | 50        | 5
  rough     | "“About” adds"                         | 0          | 100       | 5
  winding   | "A road's straight line is shorter by" | 0          | 100       | 5
  near      | "“Near” reaches"                       | 100        | 10_000    | 100
  stray     | "“Between” strays sideways by"         | 0          | 100       | 5
  lingering | "An old name lingers for"              | 0          | 100       | 5
}

// The dial's number, and that number with its unit.
fn Dial.reading(self, it: Assumptions) -> (Int, Text) {
  match self {
    :compass => (it.compass_degrees, "{it.compass_degrees}°")
    :heading => (it.heading_kilometres, "{it.heading_kilometres} km")
    :misjudged => (it.misjudged_percent, "{it.misjudged_percent}%")
    :rough => (it.rough_percent, "{it.rough_percent}%")
    :winding => (it.winding_percent, "{it.winding_percent}%")
    :near => (it.near_metres, length_in_words(F64(it.near_metres)))
    :stray => (it.stray_percent, "{it.stray_percent}%")
    :lingering => (it.lingering_years, "{it.lingering_years} years")
  }
}

fn Dial.turned(self, it: Assumptions, value: Int) -> Assumptions {
  match self {
    :compass => Assumptions { ..it, compass_degrees: value }
    :heading => Assumptions { ..it, heading_kilometres: value }
    :misjudged => Assumptions { ..it, misjudged_percent: value }
    :rough => Assumptions { ..it, rough_percent: value }
    :winding => Assumptions { ..it, winding_percent: value }
    :near => Assumptions { ..it, near_metres: value }
    :stray => Assumptions { ..it, stray_percent: value }
    :lingering => Assumptions { ..it, lingering_years: value }
  }
}

table describe(meaning: BareM) -> Str {
  :either => "Metres, or maybe miles up to 30"
  :metres => "Always metres"
  :miles  => "Always miles"
}

pub view AssumptionForm() {
  <div class="segmented" role="group" aria-label="Presets">
    for preset in Preset.all {
      <button
        aria-pressed={state.assumed == preset.assumptions()}
        on.click={state.assume(preset.assumptions())}
      >
        "{preset.label}"
      </button>
    }
  </div>
  <fieldset>
    <legend>"Directions"</legend>
    <Slider dial={:compass}/>
    <small>"Half of that for NE, and a quarter for NNE."</small>
  </fieldset>
  <fieldset>
    <legend>"Distances"</legend>
    <Slider dial={:misjudged}/>
    <Slider dial={:rough}/>
    <Slider dial={:winding}/>
    <Switch
      is_on={state.assumed.may_be_by_road}
      on.change={state.assume(Assumptions { ..state.assumed, may_be_by_road: value })}
    >
      "Any distance may be by road"
    </Switch>
    <Switch
      is_on={state.assumed.round_numbers_are_rough}
      on.change={state.assume(Assumptions { ..state.assumed, round_numbers_are_rough: value })}
    >
      "“20 miles” may be to the nearest ten"
    </Switch>
    <label>
      "A bare “m.” means"
      <select
        value={state.assumed.bare_m}
        on.change={state.assume(Assumptions { ..state.assumed, bare_m: value })}
      >
        for meaning in BareM.all {
          <option value={meaning.name}>"{describe(meaning)}"</option>
        }
      </select>
    </label>
  </fieldset>
  <fieldset>
    <legend>"Vague phrases"</legend>
    <Slider dial={:near}/>
    <Slider dial={:heading}/>
    <Slider dial={:stray}/>
  </fieldset>
  <fieldset>
    <legend>"Landmarks"</legend>
    <Slider dial={:lingering}/>
    <Switch
      is_on={state.assumed.counts_rounding}
      on.change={state.assume(Assumptions { ..state.assumed, counts_rounding: value })}
    >
      "Their coordinates were rounded"
    </Switch>
  </fieldset>
  <fieldset>
    <legend>"Results"</legend>
    <label>
      "Decimals in a center"
      <select value={state.decimals} on.change={state.choose_decimals(value)}>
        for count in 2..=most_decimals { <option value={count}>"{count}"</option> }
      </select>
    </label>
    <small>"If rounding moves a center, its radius grows by as much."</small>
  </fieldset>
}

view Slider(dial: Dial) {
  (number, words) = dial.reading(state.assumed)

  <label class="slider">
    <span>"{dial.label}"</span>
    <output>"{words}"</output>
    <input
      type="range"
      aria-label={dial.label}
      aria-valuetext={words}
      min={dial.least}
      max={dial.most}
      step={dial.step}
      value={number}
      on.input={state.try_out(dial.turned(state.assumed, value))}
      on.change={state.assume(dial.turned(state.assumed, value))}
    />
  </label>
}

view Switch(is_on: Bool, children: view(), on.change: Bool) {
  <label>
    <input type="checkbox" role="switch" checked={is_on} on.change={on.change(checked)}/>
    children()
  </label>
}
