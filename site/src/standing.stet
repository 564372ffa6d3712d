// Whether a quirk's workaround is still needed.

pub table Standing | label: Str        | tone: Literal {
  needed           | "Needed"          | "primary"
  unneeded         | "Ready to retire" | "warning"
  retired          | "Retired"         | "muted"
}

pub fn standing_of(is_retired: Bool, supported_count: Int) -> Standing {
  if is_retired { :retired } else if supported_count > 0 { :needed } else { :unneeded }
}

pub view StandingStatus(standing: Standing) {
  <span class="status {standing.tone}">{standing.label}</span>
}
