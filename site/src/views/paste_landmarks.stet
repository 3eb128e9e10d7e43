// The button that adds a table of landmarks, and its dialog.
import icons { Icon }
import ../drafts { Draft }
import ../landmark_sheet { FoundLandmarks, read_landmarks }
import ../state
import ./paste_dialog { PasteDialog }

const example = """
  name,latitude,longitude,radius,from,to
  Stone Mill,52.3410,-2.8120,60 m,1790,1902
  """

// These outlast the dialog, so that closing it by accident loses nothing.
var draft = Draft {}
var is_open = false

live attempt = try_reading(@draft)

fn try_reading(given: Draft) -> (FoundLandmarks, Text?) {
  nothing = FoundLandmarks { entries: [], unused: [] }
  if given.text.is_blank() { return (nothing, none) }
  found = read_landmarks(given) catch problem { return (nothing, problem.message) }

  (found, none)
}

fn add(replaces: Bool) {
  entries = copy @attempt.0.entries
  state.change(it => it.add_landmarks(entries, replaces))
  (@draft, @is_open) = (Draft {}, false)
}

pub view PasteLandmarks() {
  <button class="primary" aria-label="Paste landmarks" on.click={@is_open = true}>
    <Icon name={icons.clipboard_paste}/>"Paste"
  </button>
  if @is_open {
    // The invented landmarks would make a curator's own names ambiguous, so they go unless that
    // would take any others with them.
    <PasteDialog
      noun="landmark"
      example={example}
      draft={edit @draft}
      found={@attempt.0.entries.size}
      existing={state.entries.size}
      unused={@attempt.0.unused}
      problem={@attempt.1}
      starts_replacing={state.has_sample_landmarks and not state.has_own_landmarks}
      on.open_csv={@draft = Draft.of_file(value, is_csv: true)}
      on.submit={add(value)}
      on.close={@is_open = false}
    >
      <p class="muted">
        "Start with headings. It needs "
        <b>"name"</b> ", "
        <b>"latitude"</b> ", "
        <b>"longitude"</b>
        " and "
        <b>"radius"</b>
        ", which reaches to the landmark's farthest edge. Add "
        <b>"from"</b>
        " and " <b>"to"</b> " for the years when the name applied, and " <b>"kind"</b> " or "
        <b>"other names"</b> " if you like. "
        "A catalogue's County column only finds landmarks of the kind “county”, and so on."
      </p>
    </PasteDialog>
  }
}
