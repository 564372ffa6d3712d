// Who may see and do what. The whole team shares one book, so reading a row only takes a `User`,
// which the server gives to nobody but a signed-in member.
import calls
import extra/text_order
import server/backend { User }
import ../share/model { ModelId }
import ../share/quirk { QuirkId, quirk_number }
import ./state { Model, Quirk, State }

// Every model, in the order of their names.
pub fn models(db: State, _user: User) -> List<Model> {
  var all = db.models.all().values()
  text_order.sort_by(edit all, model => model.details.full_name())
  all
}

pub fn model(db: State, _user: User, id: ModelId) -> Model {
  db.models.get(id)
    else fail calls.not_found("That model isn't in the book. It may have been deleted.")
}

// Every quirk, oldest first.
pub fn quirks(db: State, _user: User) -> List<Quirk> { db.quirks.all().values() }

pub fn quirk(db: State, _user: User, id: QuirkId) -> Quirk {
  db.quirks.get(id)
    else fail calls.not_found("{quirk_number(id)} isn't in the book. It may have been deleted.")
}

// A quirk that may be edited or attached.
pub fn quirk_in_use(db: State, user: User, id: QuirkId) -> Quirk {
  saved = quirk(db, user, id)
  if saved.is_retired {
    fail calls.invalid(
      "{quirk_number(id)} has been retired. If it's still needed, bring it back first."
    )
  }

  saved
}
