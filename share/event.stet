// What the book's history records.

// A quirk or a model, by the name that it had at the time.
pub data Mention { id: Int, name: Text }

pub table Deed | verb: Str {
  added        | "added"
  edited       | "edited"
  deleted      | "deleted"
  attached     | "attached"
  detached     | "took"
  dropped      | "dropped"
  restored     | "brought back support for"
  retired      | "retired"
  brought_back | "brought back"
  ruled        | "ruled on a clash on"
  replaced     | "replaced a ruling on"
  withdrew     | "withdrew a ruling on"
  lapsed       | "caused a ruling to lapse on"
  renamed      | "renamed a setting of"
}

// `details` says what an edit changed, as in "buffer: 20 → 30".
pub data Event {
  deed: Deed,
  quirk: Mention? = none,
  model: Mention? = none,
  details: List<Text> = [],
}
