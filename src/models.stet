// Listing device models.
import server/backend { User }
import ../share/model { ModelDetails, ModelId }
import ./access
import ./state { State }

pub data ListedModel { key id: ModelId, details: ModelDetails, is_supported: Bool }

export query list(user: User, db: State) -> List<ListedModel> {
  access.models(db, user).map(model => ListedModel {
    id: model.id,
    details: model.details,
    is_supported: model.is_supported,
  })
}
