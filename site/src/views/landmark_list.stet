// The table of landmarks.
import fields
import icons { Icon }
import extra/data_table
import ../landmarks { Entry }
import ../state
import ../words { length_in_words }
import ./landmark_form { LandmarkForm }
import ./paste_landmarks { PasteLandmarks }

data Row { position: Size, name: Text, details: Text, years: Text, radius: F64? }
Row is fields.Fields

fn row_of(position: Size, entry: Entry) -> Row {
  landmark = entry.landmark() catch fault {
    return Row { position, name: entry.name, details: fault.message, years: "", radius: none }
  }

  details = [landmark.kind] + landmark.other_names + ["{entry.latitude}, {entry.longitude}"]
  Row {
    position,
    name: landmark.name,
    details: details.filter(it => not it.is_empty()).join(" · "),
    years: landmark.years.in_words(),
    radius: landmark.site.radius,
  }
}

const columns = [
  data_table.column("name", "Name", cell_class: "wrap", also_shows: ["details"]),
  data_table.column("years", "Years", sortable: false),
  data_table.column("radius", "Radius"),
]

type Editing = new | existing(Entry)

pub view LandmarkList() {
  var editing: Editing? = none
  live rows = List.filled_by(state.entries.size, i => row_of(i, state.entries[i]))
  live table = data_table.table(@rows, row => "{row.position}", columns)

  <div class="row list-tools">
    <data_table.Search table={@table}/>
    <button aria-label="New landmark" on.click={@editing = :new}>
      <Icon name={icons.plus}/>"New"
    </button>
    <PasteLandmarks/>
  </div>
  <data_table.Table
    table={@table}
    label="Landmarks"
    empty="There are no landmarks yet. Paste a table of them."
    cards={false}
    class="listing landmarks"
  >
    view cell(row, field) {
      match field {
        "name" => <button
          class="plain row-link"
          aria-label="Change {row.name}"
          on.click={@editing = :existing(state.entries[row.position])}
        >
          <span class="wording">{row.name}</span>
          <small>{row.details}</small>
        </button>
        "years" => <small class="years">{row.years}</small>
        else => if row.radius is some(metres) {
          <span class="size">{length_in_words(metres)}</span>
        }
      }
    }
  </data_table.Table>
  if @table.page_count > 1 { <data_table.Footer table={@table}/> }
  if @editing is some(editing) {
    <LandmarkForm
      original={if editing is :existing(entry) { entry } else { none }}
      on.close={@editing = none}
    />
  }
}
