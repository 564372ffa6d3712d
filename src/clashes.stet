// The clashes on all of the models' sheets.
import unicode
import server/backend { User }
import ../share/clash { Clash }
import ../share/model { ModelId, ModelRef }
import ../share/quirk { QuirkId, QuirkRef, Setting, max_settings }
import ../share/ruling { ShownRuling }
import ../share/sheet { Line, ShownDemand, Workaround }
import ./access
import ./meaning
import ./quirks
import ./state { Model, State, ruling_key }

// This includes ruled clashes, and those on dropped models.
export query list(user: User, db: State) -> List<Clash> {
  claim succeeds and every id: ModelId {
    if db.models.row(id) is some(model) { has_all_on(db, model.reference(), result) }
  }

  claim succeeds and are_real(db, result)

  on_models(db, user, access.models(db, user))
}

export query count_on_supported(user: User, db: State) -> Int {
  // The count is only tested, apart from this: it isn't 0 while a supported model has an open
  // clash.
  claim succeeds and every id: ModelId {
    every setting: Text {
      if db.models.row(id) is some(model)
          and model.is_supported
          and meaning.has_clash(db, model.id, setting)
          and meaning.ruled_value(db, model.id, setting) is none {
        result > 0
      }
    }
  }

  supported = access.models(db, user).filter(model => model.is_supported)
  on_models(db, user, supported).count(clash => clash.is_pressing())
}

export query of_quirk(user: User, db: State, id: QuirkId) -> List<Clash> {
  claim succeeds and are_real(db, result) and every clash in result { clash.line.involves(id) }

  // It has each clash that this quirk is in, on each model that it's attached to.
  claim succeeds and every model_id: ModelId {
    every demand: ShownDemand {
      if db.attachments.row((id, model_id)) is not none
          and db.models.row(model_id) is some(model)
          and demand.quirk.id == id
          and meaning.asks(db, model.id, demand)
          and meaning.has_clash(db, model.id, demand.setting) {
        any clash in result {
          clash.line.demands.has(demand) and clash.models.has(model.reference())
        }
      }
    }
  }

  on_models(db, user, access.models_with(db, user, id)).filter(clash => clash.line.involves(id))
}

// The open clashes that a quirk would be in, if it had these settings on these models. `id` needn't
// be in the book yet.
export query if_saved(
  user: User,
  db: State,
  id: QuirkId,
  settings: List<Setting>,
  model_ids: List<ModelId>,
) -> List<Clash> {
  // Any setting that goes against another quirk on any of the models is warned of, with that quirk,
  // unless a ruling would still stand.
  claim if succeeds {
    every model_id: ModelId {
      every demand: ShownDemand {
        if db.models.row(model_id) is some(model)
            and model_ids.has(model.id)
            and meaning.asks(db, model.id, demand)
            and demand.quirk.id != id
            and any setting in settings {
              setting.name == demand.setting
                and unicode.trim(setting.value) != demand.value
                and not meaning.was_ruled_on(
                  db,
                  model.id,
                  setting.name,
                  id,
                  unicode.trim(setting.value),
                )
            } {
          any clash in result {
            clash.line.demands.has(demand) and clash.models.has(model.reference())
          }
        }
      }
    }
  }

  if settings.size > max_settings { fail quirks.wrong_setting_count() }
  proposed = Workaround {
    quirk: QuirkRef { id, title: "", is_retired: false },
    settings: settings.map(quirks.trimmed),
  }

  models = access.models(db, user).filter(model => model_ids.has(model.id))
  with_proposal(db, user, models, proposed)
}

fn with_proposal(db: State, user: User, models: [Model], proposed: Workaround) -> List<Clash> {
  claim every model in models {
    every demand: ShownDemand {
      if is_opposed(db, model.id, demand, proposed) {
        any clash in result {
          clash.line.demands.has(demand) and clash.models.has(model.reference())
        }
      }
    }
  }

  var found = Gathered {}
  for done, model in models {
    invariant every i in 0..done {
      every demand: ShownDemand {
        if is_opposed(db, models[i].id, demand, proposed) {
          any line: Line {
            line.demands.has(demand) and found.has(line, models[i].reference())
          }
        }
      }
    }

    found.add(model.reference(), proposed_on(db, user, model.id, proposed))
  }

  found.clashes()
}

// The open clashes that the workaround would be in on this model, in place of its quirk's saved
// one.
fn proposed_on(db: State, user: User, id: ModelId, proposed: Workaround) -> List<Line> {
  claim every demand: ShownDemand {
    if is_opposed(db, id, demand, proposed) {
      any line in result { line.demands.has(demand) }
    }
  }

  others = access.workarounds_on(db, user, id).filter(other => other.quirk.id != proposed.quirk.id)
  all = [copy proposed] + others

  // The proposal is one side of each such clash.
  prove every setting in proposed.settings {
    proposed.quirk.is_retired
      or sheet.is_asked(
        ShownDemand { quirk: proposed.quirk, setting: setting.name, value: setting.value },
        all,
      )
  }

  clashes_among(all).filter(
    line => line.involves(proposed.quirk.id) and not stays_ruled(db, id, line.setting, proposed)
  )
}

fn stays_ruled(db: State, id: ModelId, setting: Str, proposed: Workaround) -> Bool {
  claim every asked in proposed.settings {
    if result and asked.name == setting {
      meaning.was_ruled_on(db, id, setting, proposed.quirk.id, asked.value)
    }
  }

  db.rulings.get(ruling_key(id, setting)) is some(ruling)
    and ruling.setting == setting
    and not ruling.is_lapsed
    and not ruling.is_upset_by(proposed.quirk.id, proposed.settings)
}

// Whether another of the model's quirks makes this demand, and the workaround goes against it
// with a value that no standing ruling took into account.
spec fn is_opposed(db: State, id: ModelId, demand: ShownDemand, proposed: Workaround) -> Bool {
  meaning.asks(db, id, demand)
    and demand.quirk.id != proposed.quirk.id
    and not proposed.quirk.is_retired
    and any setting in proposed.settings {
      setting.name == demand.setting
        and setting.value != demand.value
        and not meaning.was_ruled_on(db, id, setting.name, proposed.quirk.id, setting.value)
    }
}

// Whether each of the model's clashes is listed under that model.
spec fn has_all_on(db: State, model: ModelRef, clashes: [Clash]) -> Bool {
  every setting: Text {
    if meaning.has_clash(db, model.id, setting) {
      any clash in clashes { clash.line.setting == setting and clash.models.has(model) }
    }
  }
}

// Whether each is a clash on all of its models, with every quirk that asks for its setting there,
// and is called ruled on just those where a ruling stands.
spec fn are_real(db: State, clashes: [Clash]) -> Bool {
  every clash in clashes {
    not clash.models.is_empty()
      and says_where_ruled(db, clash)
      and every model in clash.models { meaning.is_clash_on(db, model.id, clash.line) }
  }
}

fn on_models(db: State, user: User, models: [Model]) -> List<Clash> {
  claim every model in models { has_all_on(db, model.reference(), result) }
  claim are_real(db, result)

  var found = Gathered {}
  for done, model in models {
    invariant every i in 0..done {
      every setting: Text {
        if meaning.has_clash(db, models[i].id, setting) {
          any line: Line {
            line.setting == setting and found.has(line, models[i].reference())
          }
        }
      }
    }

    invariant every line: Line {
      every seen: ModelRef {
        if found.has(line, seen) { meaning.is_clash_on(db, seen.id, line) }
      }
    }

    found.add(model.reference(), on_model(db, user, model.id))
  }

  with_rulings(db, user, found.clashes())
}

fn with_rulings(db: State, user: User, clashes: [Clash]) -> List<Clash> {
  claim result.size == clashes.size
    and every i in 0..clashes.size { is_filled_in(db, clashes[i], result[i]) }

  var filled = List<Clash>()
  for done, clash in clashes {
    invariant filled.size == done and every i in 0..done { is_filled_in(db, clashes[i], filled[i]) }

    filled.push(Clash { ..clash, rulings: rulings_for(db, user, clash) })
  }

  filled
}

spec fn is_filled_in(db: State, bare: Clash, clash: Clash) -> Bool {
  identical(clash.line, bare.line)
    and identical(clash.models, bare.models)
    and says_where_ruled(db, clash)
}

// Whether the clash is called ruled on just those of its models where a ruling stands.
spec fn says_where_ruled(db: State, clash: Clash) -> Bool {
  every model in clash.models {
    clash.is_ruled_on(model.id)
      == (meaning.ruled_value(db, model.id, clash.line.setting) is not none)
  }
}

fn rulings_for(db: State, user: User, clash: Clash) -> Map<ModelId, ShownRuling> {
  claim says_where_ruled(db, Clash { ..clash, rulings: result })

  var rulings = Map<ModelId, ShownRuling>()
  for done, model in clash.models {
    invariant every id: ModelId {
      (rulings.get(id)?.stands() == true)
        == (meaning.ruled_value(db, id, clash.line.setting) is not none
          and any i in 0..done { clash.models[i].id == id })
    }

    if access.ruling_on(db, user, model.id, clash.line.setting) is some(ruling) {
      rulings[model.id] = ruling
    }
  }

  rulings
}

pub fn count_open_on(db: State, user: User, id: ModelId) -> Int {
  on_model(db, user, id)
    .count(line => access.ruling_on(db, user, id, line.setting)?.stands() != true)
}

// The model's clashes, as though nobody had ruled.
fn on_model(db: State, user: User, id: ModelId) -> List<Line> {
  claim every line in result { meaning.is_clash_on(db, id, line) }
  claim every setting: Text {
    if meaning.has_clash(db, id, setting) {
      any line in result { line.setting == setting }
    }
  }

  clashes_among(access.workarounds_on(db, user, id))
}

fn clashes_among(workarounds: [Workaround]) -> List<Line> {
  claim every line in result {
    line.is_clash() and sheet.disagree(line.demands) and every demand: ShownDemand {
      line.demands.has(demand)
        == (demand.setting == line.setting and sheet.is_asked(demand, workarounds))
    }
  }

  claim every one: ShownDemand {
    every other: ShownDemand {
      if sheet.is_asked(one, workarounds)
          and sheet.is_asked(other, workarounds)
          and one.setting == other.setting
          and one.value != other.value {
        any line in result { line.demands.has(one) and line.demands.has(other) }
      }
    }
  }

  sheet.assemble(workarounds).filter(line => line.is_clash())
}

// Models share a Clash only if their sheets have the very same line.
type Gathered { models: Map<Line, List<ModelRef>> = Map() }
  claim every _, listed in @models { not listed.is_empty() }

spec fn Gathered.has(self, line: Line, model: ModelRef) -> Bool {
  @models.get(line) is some(listed) and listed.has(model)
}

fn Gathered.add(edit self, model: ModelRef, lines: [Line]) {
  claim every line: Line {
    every other: ModelRef {
      @has(line, other) == ((old self).has(line, other) or (other == model and lines.has(line)))
    }
  }

  for line in lines { @models.get_or_insert(line, []).push(model) }
}

fn Gathered.clashes(self) -> List<Clash> {
  claim every clash in result {
    not clash.models.is_empty() and every model in clash.models { @has(clash.line, model) }
  }

  claim every line: Line {
    every model: ModelRef {
      if @has(line, model) {
        any clash in result { clash.line == line and clash.models.has(model) }
      }
    }
  }

  @models.map((line, models) => Clash { line, models }).sorted_by(clash => clash.line.setting[..])
}
