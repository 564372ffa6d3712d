// Whether a quirk's workaround is still needed.

pub table QuirkStatus | label: Str        | tone: Literal {
  needed              | "Needed"          | "primary"
  unneeded            | "Ready to retire" | "warning"
  unattached          | "On no model"     | "muted"
  retired             | "Retired"         | "muted"
}

pub table status_of(is_retired: Bool, is_attached: Bool, supported_count: Int) -> QuirkStatus {
  true | _     | _ => :retired
  _    | false | _ => :unattached
  _    | _     | 0 => :unneeded
  _    | _     | _ => :needed
}

pub view StatusLabel(status: QuirkStatus) {
  <span class="status {status.tone}">{status.label}</span>
}
