// Whether a quirk's workaround is still needed.

pub table Standing | label: Str        | tone: Literal {
  needed           | "Needed"          | "primary"
  unneeded         | "Ready to retire" | "warning"
  unattached       | "On no model"     | "muted"
  retired          | "Retired"         | "muted"
}

pub table standing_of(is_retired: Bool, is_attached: Bool, supported_count: Int) -> Standing {
  true | _     | _ => :retired
  _    | false | _ => :unattached
  _    | _     | 0 => :unneeded
  _    | _     | _ => :needed
}

pub view StandingStatus(standing: Standing) {
  <span class="status {standing.tone}">{standing.label}</span>
}
