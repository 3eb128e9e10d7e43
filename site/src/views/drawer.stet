// The side of the page where things are entered: labels, landmarks and assumptions.
import widgets/tabs
import ../state
import ./assumption_form { AssumptionForm }
import ./label_list { LabelList }
import ./landmark_list { LandmarkList }
import ./unmatched { UnmatchedPlaces }

table Tab     | label: Str {
  labels      | "Labels"
  landmarks   | "Landmarks"
  assumptions | "Assumptions"
}

pub view Drawer() {
  var shown = Tab.labels

  <section class="drawer">
    <tabs.Tabs
      id="drawer"
      aria-label="What to work on"
      items={Tab.all}
      selected={@shown}
      on.select={@shown = value}
    >
      view label(tab) { "{tab.label}" }
    </tabs.Tabs>
    <tabs.Panel id="drawer" class="drawer-panel" key={@shown}>
      match @shown {
        :labels => <LabelList/>
        :landmarks => <LandmarkList/>
        :assumptions => <AssumptionForm/>
      }
    </tabs.Panel>
    <UnmatchedPlaces/>
    if state.has_sample_landmarks or state.has_sample_labels {
      <p class="sample-note">
        <span>"The sample valley is invented."</span>
        <button class="small" on.click={state.clear_sample()}>"Clear the sample"</button>
      </p>
    }
  </section>
}
