// Writes the history. It's worked out by comparing the book before and after each change, so no
// mutation can forget it.
import server/saved_state { Tx }
import ../share/event { Deed, Event, Mention }
import ../share/model { ModelDetails, ModelId }
import ../share/quirk { QuirkDetails, QuirkId }
import ./changes
import ./state { Entry, Model, Quirk, Rename, Ruling, State, ruling_key }

pub fn record(before: State, edit after: State, tx: Tx) {
  claim only_adds(old after, after, tx.user_id)

  for event in events_between(before, after) {
    invariant only_adds(old after, after, tx.user_id)

    after.history.insert(after.history.size() + 1, Entry { event, user_id: tx.user_id, at: tx.now })
  }
}

spec fn only_adds(was: State, now: State, user_id: Text) -> Bool {
  now.history.has_same_origin(was.history) and every number: Int {
    identical(now.history.row(number), was.history.row(number))
      or (was.history.row(number) is none and now.history.row(number)?.user_id == user_id)
  }
}

// `all_changes` is how a table lists its changed rows, and true has it go on to the next.
fn events_between(before: State, after: State) -> List<Event> {
  if changes.rename_between(before, after) is some(rename) {
    return rename_events(before, after, rename)
  }

  var events = List<Event>()
  _ = after.models.all_changes(before.models, (_, was, now) => {
    events.append(model_events(was, now))
    true
  })

  _ = after.quirks.all_changes(before.quirks, (_, was, now) => {
    events.append(quirk_events(was, now))
    true
  })

  _ = after.attachments.all_changes(before.attachments, (key, _, now) => {
    deed = if now is none { Deed.detached } else { Deed.attached }
    events.push(attachment_event(before, after, deed, key))
    true
  })

  _ = after.rulings.all_changes(before.rulings, (key, was, now) => {
    // A deleted model's own entry stands for the rulings that went with it.
    if after.models.get(key.0) is some(model) { events.append(ruling_events(model, was, now)) }
    true
  })

  events
}

// One change can do two things to a row, as when the sample adds a model and drops it.
fn model_events(was: Model?, now: Model?) -> List<Event> {
  model = model_mention((now else was) else return [])
  new_model = now else return [Event { deed: :deleted, model }]
  var events = List<Event>()
  match was {
    none => events.push(Event { deed: :added, model })
    some(old_model) => if old_model.details != new_model.details {
      details = model_edits(old_model.details, new_model.details)
      events.push(Event { deed: :edited, model, details })
    }
  }

  if new_model.is_supported != (was?.is_supported else true) {
    events.push(Event { deed: if new_model.is_supported { :restored } else { :dropped }, model })
  }

  events
}

fn quirk_events(was: Quirk?, now: Quirk?) -> List<Event> {
  quirk = quirk_mention((now else was) else return [])
  new_quirk = now else return [Event { deed: :deleted, quirk }]
  var events = List<Event>()
  match was {
    none => events.push(Event { deed: :added, quirk })
    some(old_quirk) => if old_quirk.details != new_quirk.details {
      details = quirk_edits(old_quirk.details, new_quirk.details)
      events.push(Event { deed: :edited, quirk, details })
    }
  }

  if new_quirk.is_retired != (was?.is_retired else false) {
    events.push(Event { deed: if new_quirk.is_retired { :retired } else { :brought_back }, quirk })
  }

  events
}

// An attachment that went with its model is still news in its quirk's history.
fn attachment_event(before: State, after: State, deed: Deed, key: (QuirkId, ModelId)) -> Event {
  model = after.models.get(key.1)
  Event {
    deed,
    quirk: after.quirks.get(key.0).map(quirk_mention),
    model: (model else before.models.get(key.1)).map(model_mention),
    details: if model is none { ["The model was deleted"] } else { [] },
  }
}

fn ruling_events(model: Model, was: Ruling?, now: Ruling?) -> List<Event> {
  ruling = (now else was) else return []
  [ruling_event(model, ruling_deed(was?.is_lapsed, now?.is_lapsed), ruling)]
}

fn ruling_event(model: Model, deed: Deed, ruling: Ruling) -> Event {
  Event {
    deed,
    model: model_mention(model),
    details: ["{ruling.setting} = {ruling.value}", "Reason: {ruling.reason}"],
  }
}

// Either is none where there's no ruling.
table ruling_deed(was_lapsed: Bool?, is_lapsed: Bool?) -> Deed {
  _           | none       => :withdrew
  _           | some(true) => :lapsed
  some(false) | _          => :replaced
  _           | _          => :ruled
}

// A rule keeps a rename from changing anything but its quirks and the rulings.
fn rename_events(before: State, after: State, rename: Rename) -> List<Event> {
  var events = before.quirk_ids_with(rename.old_name).map(id => Event {
    deed: :renamed,
    quirk: after.quirks.get(id).map(quirk_mention),
    details: [both_names(rename)],
  })

  for model in after.models.all().values() {
    events.append(rename_events_on(before, after, rename, model))
  }

  events
}

fn rename_events_on(before: State, after: State, rename: Rename, model: Model) -> List<Event> {
  (old_key, new_key) =
    (ruling_key(model.id, rename.old_name), ruling_key(model.id, rename.new_name))
  kept = after.rulings.get(new_key) else return []

  // There are two if settings were joined, and the model had a ruling for each.
  earlier = Set.of([old_key, new_key]).into_list().filter_map(key => before.rulings.get(key))
  var events = List<Event>()
  if before.rulings.has(old_key) {
    ousted = earlier.filter(ruling => ruling.number != kept.number).map(ruling => {
      Text("No longer shown: the ruling of {ruling.value} for {ruling.setting}")
    })

    events.push(Event {
      deed: :renamed,
      model: model_mention(model),
      details: [both_names(rename)] + ousted,
    })
  }

  for ruling in earlier {
    if kept.is_lapsed and not ruling.is_lapsed {
      events.push(ruling_event(model, :lapsed, Ruling { ..ruling, setting: rename.new_name }))
    }
  }

  events
}

fn both_names(rename: Rename) -> Text { "{rename.old_name} → {rename.new_name}" }

fn model_mention(model: Model) -> Mention {
  Mention { id: Int(model.id), name: model.details.full_name() }
}

fn quirk_mention(quirk: Quirk) -> Mention {
  Mention { id: Int(quirk.id), name: quirk.reference().label() }
}

fn model_edits(was: ModelDetails, now: ModelDetails) -> List<Text> {
  names = difference("Name", was.full_name(), now.full_name())
  facts = difference("Details", was.summary(), now.summary())

  // Those read the same if words only moved to the next field, as from the maker to the name.
  (if names.is_empty() { difference("Maker", was.maker, now.maker) } else { names })
    + (if facts.is_empty() { difference("Platform", was.platform, now.platform) } else { facts })
}

fn quirk_edits(was: QuirkDetails, now: QuirkDetails) -> List<Text> {
  var edits = difference("Title", was.title, now.title)
    + difference("Area", was.area.label, now.area.label)
    + difference("Ticket", was.ticket, now.ticket)
  if was.description != now.description { edits.push("Changed the description") }
  edits + setting_edits(was, now)
}

fn setting_edits(was: QuirkDetails, now: QuirkDetails) -> List<Text> {
  if was.settings == now.settings { return [] }
  var edits = List<Text>()
  for name in Set.of((was.settings + now.settings).map(setting => setting.name)) {
    edits.append(difference(name, value_in(was, name), value_in(now, name)))
  }

  if edits.is_empty() { edits.push("Retyped some settings, with the same values") }
  edits
}

fn value_in(details: QuirkDetails, name: Str) -> Text {
  details.settings.first_where(setting => setting.name == name)?.value else ""
}

fn difference(label: Str, was: Str, now: Str) -> List<Text> {
  if was == now { return [] }
  if was.is_empty() { return ["{label}: added as {now}"] }
  if now.is_empty() { return ["{label}: removed, was {was}"] }
  ["{label}: {was} → {now}"]
}
