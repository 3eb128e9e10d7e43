// The dialog for adding or changing one landmark.
import widgets/dialog
import ../landmarks { Entry }
import ../state

// `original` is none for a new landmark.
pub view LandmarkForm(original: Entry?, on.close) {
  var draft = original else Entry {}
  var fault = ""

  fn save() {
    _ = @draft.landmark() catch error {
      @fault = error.message
      return
    }

    finish(@draft)
  }

  fn finish(entry: Entry?) {
    (before, after) = (copy original, copy entry)
    state.change(it => it.replace_landmark(before, after))
    on.close()
  }

  <dialog.AlertDialog class="landmark" aria-label="Landmark" on.close={on.close()}>
    <form on.submit={save()} on.input={@fault = ""}>
      <h2>
        if original is none { "New landmark" } else { "Change landmark" }
      </h2>
      <div class="fields">
        <label>"Name" <input autofocus value={edit @draft.name}/></label>
        <label>"Kind" <input placeholder="mill, church, village…" value={edit @draft.kind}/></label>
        <label>"Latitude" <input placeholder="52.3410" value={edit @draft.latitude}/></label>
        <label>"Longitude" <input placeholder="-2.8120" value={edit @draft.longitude}/></label>
        <label>
          "Radius" <input placeholder="250 m, to its farthest edge" value={edit @draft.radius}/>
        </label>
        <label>
          "Other names" <input placeholder="with ; between them" value={edit @draft.other_names}/>
        </label>
        <label>
          "Named from"
          <input inputmode="numeric" placeholder="always" value={edit @draft.first_year}/>
        </label>
        <label>
          "Named until"
          <input inputmode="numeric" placeholder="today" value={edit @draft.last_year}/>
        </label>
      </div>
      if not @fault.is_empty() { <p class="alert danger" role="alert">{@fault}</p> }
      <footer>
        if original is not none {
          <button type="button" class="ghost danger remove" on.click={finish(none)}>
            "Remove"
          </button>
        }

        <button type="button" on.click={on.close()}>"Cancel"</button>
        <button class="primary">"Save"</button>
      </footer>
    </form>
  </dialog.AlertDialog>
}
