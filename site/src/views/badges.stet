// Small marks that several views share.
import ../georeference { Status }

table tone(status: Status) -> Literal {
  :placed    => "success"
  :ambiguous => "warning"
  :unread    => "hue-1"
  :no_fit    => "danger"
  :too_vague => "muted"
}

pub view StatusBadge(status: Status) { <span class="badge {tone(status)}">{status.label}</span> }

// A clause has the same ink on the label, in the plot and in the reasoning.
pub fn ink_of(clause: Size) -> Size { clause % 4 }
