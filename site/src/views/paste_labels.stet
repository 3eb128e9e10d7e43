// The dialog that adds labels.
import ../label_sheet { Pasted, from_csv_file, read_labels }
import ../state
import ./paste_dialog { PasteDialog }

const example = """
  Three miles north of the mill, 1854
  Between Ashcombe and Raven Hill
  """

const most_previewed = 3

// These outlast the dialog, so that closing it by accident loses nothing.
var text = ""
var is_open = false

live attempt = try_reading(@text)

pub fn open_labels_dialog() { @is_open = true }

fn try_reading(pasted: Str) -> (Pasted, Text?) {
  found = read_labels(pasted) catch problem {
    return (Pasted { labels: [], is_table: false }, problem.message)
  }

  (found, none)
}

fn add(replaces: Bool) {
  state.add_labels(@attempt.0.labels, replaces)
  (@text, @is_open) = ("", false)
}

pub view LabelsDialog() {
  if @is_open {
    <PasteDialog
      noun="label"
      example={example}
      text={edit @text}
      found={@attempt.0.labels.size}
      existing={state.specimens.size}
      unused={@attempt.0.unused}
      problem={@attempt.1}
      starts_replacing={false}
      on.open_csv={@text = from_csv_file(value)}
      on.submit={add(value)}
      on.close={@is_open = false}
    >
      <Preview pasted={@attempt.0}/>
    </PasteDialog>
  }
}

view Preview(pasted: Pasted) {
  if pasted.labels.is_empty() {
    <p class="muted">
      "Put one label on each line. Or paste a table that has a " <b>"locality"</b>
      " heading, with " <b>"number"</b> " and " <b>"date"</b> " if you have them."
    </p>
  } else {
    <p class="muted">
      if pasted.is_table {
        "This is read as a table. It begins:"
      } else {
        "Each line is read as one label. It begins:"
      }
    </p>
    <ul class="list preview">
      for i, label in pasted.labels[..min(pasted.labels.size, most_previewed)] key i {
        <li>
          <span class="wording">{label.wording}</span>
          <small>{[label.number, label.date].filter(it => not it.is_blank()).join(" · ")}</small>
        </li>
      }
    </ul>
  }
}
