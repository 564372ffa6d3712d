// Adding, editing and listing device models.
import calls { Edit }
import unicode
import server/backend { User }
import ../share/model { Maker, ModelDetails, ModelId, ModelName, ModelRef }
import ./access
import ./clashes
import ./meaning
import ./state { Model, State }

pub data ShownModel { reference: ModelRef, details: ModelDetails }

fn shown(model: Model) -> ShownModel {
  ShownModel { reference: model.reference(), details: model.details }
}

// `quirk_count` leaves out those that are retired, and `clash_count` those that are ruled.
pub data ListedModel { model: ShownModel, quirk_count: Int, clash_count: Int }

export query list(user: User, db: State) -> List<ListedModel> {
  access.models(db, user).map(model => ListedModel {
    model: shown(model),
    quirk_count: db.quirk_ids_of(model.id).count(id => not db.is_retired(id)),
    clash_count: clashes.count_open_on(db, user, model.id),
  })
}

export query choices(user: User, db: State) -> List<ModelRef> {
  access.models(db, user).map(model => model.reference())
}

export query one(user: User, db: State, id: ModelId) -> ShownModel {
  shown(access.model(db, user, id))
}

export mutation add(_: User, edit db: State, details: ModelDetails) -> ModelId {
  claim meaning.has_same_attachments(old db, db)

  db.last_model_id += 1
  id = ModelId(db.last_model_id)
  if not db.quirk_ids_of(id).is_empty() { panic("a model's id is never used twice") }
  db.models.insert(id, Model { id, details: accepted(db, id, details) })
  id
}

export mutation update(
  user: User,
  edit db: State,
  id: ModelId,
  change: Edit<ModelDetails>,
) -> ModelDetails {
  // `over` fails unless the form began from what's saved, so nobody else's edit is overwritten.
  claim if succeeds {
    (old db).models.row(id) is some(was)
      and change.over(was.details) returns _
      and db.models.row(id)?.details == result
  }

  claim meaning.has_same_attachments(old db, db)

  saved = access.model(db, user, id)
  details = accepted(db, id, change.over(saved.details))
  if details != saved.details {
    db.models.put(id, Model { ..saved, details, revision: saved.revision + 1 })
  }

  details
}

// Returns what was typed without stray spaces, and refuses it if another model has its name.
fn accepted(db: State, id: ModelId, typed: ModelDetails) -> ModelDetails {
  details = ModelDetails {
    ..typed,
    maker: Maker.of(Text(unicode.trim(typed.maker)))
      else fail calls.invalid("Enter a maker.", field: "maker"),
    name: ModelName.of(Text(unicode.trim(typed.name)))
      else fail calls.invalid("Enter a name.", field: "name"),
    platform: unicode.trim(typed.platform),
  }

  is_new_name = db.models.get(id)?.details.full_name() != details.full_name()
  if is_new_name and db.namesake(details, id) is some(other) {
    fail calls.invalid("{other.details.full_name()} is already in the book.", field: "name")
  }

  details
}
