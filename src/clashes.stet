// The clashes on all of the models' sheets.
import server/backend { User }
import ../share/model { ModelId, ModelRef }
import ../share/quirk { QuirkId, QuirkRef, Setting }
import ../share/sheet { Line, Workaround }
import ./access
import ./quirks
import ./state { Model, State }

// One disagreement, and each model whose sheet has it.
pub data Clash { line: Line, models: List<ModelRef> }

// This includes the clashes on dropped models.
export query list(user: User, db: State) -> List<Clash> {
  gather(access.models(db, user), model => on_model(db, user, model.id))
}

export query count_on_supported(user: User, db: State) -> Int {
  supported = access.models(db, user).filter(model => model.is_supported)
  gather(supported, model => on_model(db, user, model.id)).size
}

export query of_quirk(user: User, db: State, id: QuirkId) -> List<Clash> {
  gather(access.models_with(db, user, id), model => on_model(db, user, model.id))
    .filter(clash => involves(clash, id))
}

// The clashes that a quirk would be in, if it had these settings on these models. `id` needn't be
// in the book yet.
export query if_saved(
  user: User,
  db: State,
  id: QuirkId,
  settings: List<Setting>,
  model_ids: List<ModelId>,
) -> List<Clash> {
  proposed = Workaround {
    quirk: QuirkRef { id, title: "", is_retired: false },
    settings: settings.map(quirks.trimmed),
  }

  models = access.models(db, user).filter(model => model_ids.has(model.id))
  gather(models, model => {
    others = access.workarounds_on(db, user, model.id).filter(other => other.quirk.id != id)
    clashes_among([copy proposed] + others)
  }).filter(clash => involves(clash, id))
}

pub fn on_model(db: State, user: User, id: ModelId) -> List<Line> {
  clashes_among(access.workarounds_on(db, user, id))
}

fn clashes_among(workarounds: [Workaround]) -> List<Line> {
  sheet.assemble(workarounds).filter(line => line.is_clash())
}

fn involves(clash: Clash, id: QuirkId) -> Bool {
  clash.line.demands.any(demand => demand.quirk.id == id)
}

// Models share a Clash if the same quirks disagree about the same setting on them.
fn gather(models: [Model], clashes_on: fn(Model) -> List<Line>) -> List<Clash> {
  var found = Map<(Text, List<QuirkId>), Clash>()
  for model in models {
    for line in clashes_on(model) {
      key = (copy line.setting, line.demands.map(demand => demand.quirk.id))
      found.get_or_insert(key, Clash { line, models: [] }).models.push(model.reference())
    }
  }

  found.values().sorted_by(clash => clash.line.setting[..])
}
