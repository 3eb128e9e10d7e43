// The dialog that adds labels.
import ../columns { Columns }
import ../drafts { Draft }
import ../label_sheet { FoundLabels, Source, from_csv_file, has_known_heading, read_source }
import ../state
import ./column_roles { ColumnRoles }
import ./paste_dialog { PasteDialog }

const example = """
  Three miles north of the mill, 1854
  Between Ashcombe and Raven Hill
  """

const most_previewed = 3

// These outlast the dialog, so that closing it by accident loses nothing.
var draft = Draft {}
var is_declared = false
var chosen: Columns? = none
var is_open = false

live attempt = try_reading(@draft, @is_declared)
live found = @attempt.0.with_roles(@chosen)
live lacks_wording = @found.columns is some(columns) and columns.find(:wording) is none
live can_declare = not @draft.text.is_blank() and not has_known_heading(@draft.text)

pub fn open_labels_dialog() { @is_open = true }

fn try_reading(given: Draft, is_table: Bool) -> (Source, Text?) {
  source = read_source(given, is_table) catch problem { return (:lines([]), problem.message) }

  (source, none)
}

fn add(replaces: Bool) {
  state.add_labels(@found.labels, @found.columns?.all, replaces)
  (@draft, @is_declared, @chosen, @is_open) = (Draft {}, false, none, false)
}

pub view LabelsDialog() {
  if @is_open {
    <PasteDialog
      noun="label"
      example={example}
      draft={edit @draft}
      found={@found.labels.size}
      existing={state.specimens.size}
      problem={if @lacks_wording { "Say which column has the wording." } else { @attempt.1 }}
      starts_replacing={false}
      on.open_csv={@draft = from_csv_file(value)}
      on.submit={add(value)}
      on.close={@is_open = false}
    >
      if @can_declare {
        <label>
          <input type="checkbox" checked={edit @is_declared}/>
          "This is a table, and its first line has the headings"
        </label>
      }

      if @found.columns is some(columns) {
        <ColumnRoles columns={columns} on.change={@chosen = value}/>
      }

      <Preview pasted={@found}/>
    </PasteDialog>
  }
}

view Preview(pasted: FoundLabels) {
  if pasted.labels.is_empty() {
    if pasted.columns is not none { return }
    <p class="muted">
      "Put one label on each line. Or paste a table with its headings, such as " <b>"number"</b>
      ", " <b>"date"</b> ", " <b>"county"</b> " and " <b>"locality"</b> "."
    </p>
  } else {
    <p class="muted">
      if pasted.columns is not none {
        "This is read as a table. It begins:"
      } else {
        "Each line is read as one label. It begins:"
      }
    </p>
    <ul class="list preview">
      for i, label in pasted.labels[..min(pasted.labels.size, most_previewed)] key i {
        <li>
          <span class="wording">{label.wording}</span>
          <small>{[label.number, label.date].filter(it => not it.is_blank()).join(" · ")}</small>
        </li>
      }
    </ul>
  }
}
