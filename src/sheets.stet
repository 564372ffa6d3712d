// Each model's settings sheet. It's worked out whenever it's asked for, so it's never out of date.
import server/backend { User }
import ../share/model { ModelId }
import ../share/sheet { Line }
import ./access
import ./state { State }

export query of_model(user: User, db: State, id: ModelId) -> List<Line> {
  _ = access.model(db, user, id)
  sheet.assemble(access.workarounds_on(db, user, id))
}
