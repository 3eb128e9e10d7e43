// The fields in which a curator says what each column of a table is, before it's added.
import ../columns { Columns, Role }

pub view ColumnRoles(columns: Columns, on.change: Columns) {
  fn set_role(at: Size, role: Role) {
    var changed = columns
    changed.set_role(at, role)
    on.change(changed)
  }

  fn set_kind(at: Size, kind: Str) {
    var changed = columns
    changed.set_kind(at, kind)
    on.change(changed)
  }

  <fieldset class="roles">
    <legend>"What the columns are"</legend>
    <ul>
      for at, column in columns.all key at {
        name = name_of(at, columns)
        <li>
          if column.heading.is_blank() {
            <span class="heading muted">"No heading"</span>
          } else {
            <span class="heading">{column.heading}</span>
          }

          <select aria-label="Role of {name}" value={column.role} on.change={set_role(at, value)}>
            for role in Role.all { <option value={role.name}>{role.label}</option> }
          </select>
          if column.role == :place {
            <input
              aria-label="Kind of {name}"
              placeholder={column.place_kind()}
              value={column.kind}
              on.input={set_kind(at, value)}
            />
          }
        </li>
      }
    </ul>
    if columns.find(:place) is not none {
      <small class="muted">
        "A place is looked up among the landmarks of the kind beside it, which you can change."
      </small>
    }
  </fieldset>
}

// Tells a column apart for a screen reader, even if its heading is blank or repeated.
fn name_of(at: Size, columns: Columns) -> Text {
  heading = columns.all[at].heading
  if heading.is_blank() { return "column {at + 1}" }
  if columns.all.count(it => it.heading == heading) == 1 {
    heading
  } else {
    "{heading}, column {at + 1}"
  }
}
