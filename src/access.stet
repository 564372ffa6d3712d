// Who may see and do what. The whole team shares one book, so reading a row only takes a `User`,
// which the server gives to nobody but a signed-in member.
import calls
import extra/text_order
import server/backend { Tx, User }
import ../share/model { ModelId }
import ../share/quirk { QuirkId, quirk_number }
import ../share/ruling { ShownRuling }
import ../share/sheet { ShownDemand, Workaround }
import ./account
import ./meaning
import ./roles { Role }
import ./state { Model, Quirk, State, ruling_key }

// `deed` finishes the sentence "Only a lead can …".
pub fn check_lead(tx: Tx, deed: Str) {
  if tx.role < Role.lead.rank() { fail calls.forbidden("Only a lead can {deed}.") }
}

pub fn models(db: State, _user: User) -> List<Model> {
  claim every id: ModelId {
    if db.models.row(id) is some(saved) { result.has(saved) }
  }

  claim every listed in result {
    any id: ModelId { db.models.row(id) == listed }
  }

  by_name(db.models.all().values())
}

pub fn models_with(db: State, _user: User, id: QuirkId) -> List<Model> {
  claim every model_id: ModelId {
    if db.attachments.row((id, model_id)) is not none and db.models.row(model_id) is some(saved) {
      result.has(saved)
    }
  }

  by_name(db.model_ids_of(id).filter_map(model_id => db.models.get(model_id)))
}

fn by_name(take models: List<Model>) -> List<Model> {
  claim is_permutation(result, old models)

  text_order.sort_by(edit models, model => model.details.full_name())
  models
}

pub fn model(db: State, _user: User, id: ModelId) -> Model {
  db.models.get(id)
    else fail calls.not_found("That model isn't in the book. It may have been deleted.")
}

// Every quirk, oldest first.
pub fn quirks(db: State, _user: User) -> List<Quirk> {
  claim every id: QuirkId {
    if db.quirks.row(id) is some(saved) { result.has(saved) }
  }

  claim every listed in result {
    any id: QuirkId { db.quirks.row(id) == listed }
  }

  db.quirks.all().values()
}

pub fn quirks_on(db: State, _user: User, id: ModelId) -> List<Quirk> {
  claim every quirk_id: QuirkId {
    if db.attachments.row((quirk_id, id)) is not none and db.quirks.row(quirk_id) is some(saved) {
      result.has(saved)
    }
  }

  claim every listed in result {
    any quirk_id: QuirkId {
      db.attachments.row((quirk_id, id)) is not none and db.quirks.row(quirk_id) == listed
    }
  }

  db.quirk_ids_of(id).filter_map(quirk_id => db.quirks.get(quirk_id))
}

pub fn workarounds_on(db: State, user: User, id: ModelId) -> List<Workaround> {
  claim every demand: ShownDemand {
    sheet.is_asked(demand, result) == meaning.asks(db, id, demand)
  }

  quirks_on(db, user, id).map(quirk => quirk.workaround())
}

pub fn quirk(db: State, _user: User, id: QuirkId) -> Quirk {
  db.quirks.get(id)
    else fail calls.not_found("{quirk_number(id)} isn't in the book. It may have been deleted.")
}

// A quirk that may be edited or attached.
pub fn quirk_in_use(db: State, user: User, id: QuirkId) -> Quirk {
  saved = quirk(db, user, id)
  if saved.is_retired {
    fail calls.invalid(
      "{quirk_number(id)} has been retired. If it's still needed, bring it back first."
    )
  }

  saved
}

// The model's ruling for the setting, whether it stands or has lapsed.
pub fn ruling_on(db: State, _user: User, id: ModelId, setting: Str) -> ShownRuling? {
  saved = try db.rulings.get(ruling_key(id, setting))
  ShownRuling {
    reference: saved.reference(),
    value: saved.value,
    reason: saved.reason,
    author: account.name_of(db, saved.user_id),
    at: saved.at,
  }
}
