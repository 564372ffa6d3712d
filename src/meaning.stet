// What the saved rows mean, for the claims about queries and mutations. These read the rows
// themselves, so that a mistake in how the code finds its rows can't be in the claims too.
import server/backend { Tx }
import ../share/model { ModelId, ModelRef }
import ../share/quirk { QuirkDetails, QuirkId, QuirkRef, Setting, spelling_key }
import ../share/ruling { Demand }
import ../share/sheet { Line, ShownDemand }
import ../share/value { is_misleading }
import ./roles { Role }
import ./state { State }

// Whether a quirk that's in use, and attached to the model, makes this demand.
pub spec fn asks(db: State, model_id: ModelId, demand: ShownDemand) -> Bool {
  any quirk_id: QuirkId {
    db.attachments.row((quirk_id, model_id)) is not none
      and db.quirks.row(quirk_id) is some(quirk)
      and not quirk.is_retired
      and demand.quirk == quirk.reference()
      and any setting in quirk.details.settings {
        setting.name == demand.setting and setting.value == demand.value
      }
  }
}

// Whether the line has just the demands that the model's quirks make of its setting.
pub spec fn is_whole(db: State, model_id: ModelId, line: Line) -> Bool {
  every demand: ShownDemand {
    line.demands.has(demand) == (demand.setting == line.setting and asks(db, model_id, demand))
  }
}

// Whether a supported model is attached to the quirk.
pub spec fn needs(db: State, model_id: ModelId, quirk_id: QuirkId) -> Bool {
  db.attachments.row((quirk_id, model_id)) is not none
    and db.models.row(model_id)?.is_supported == true
}

// Whether any model has the quirk, even one that has been dropped.
pub spec fn is_attached(db: State, quirk_id: QuirkId) -> Bool {
  any model_id: ModelId { db.attachments.row((quirk_id, model_id)) is not none }
}

// Whether no attachment has come or gone. A lost one would let a needed workaround be retired.
pub spec fn has_same_attachments(was: State, now: State) -> Bool {
  every key: (QuirkId, ModelId) { now.attachments.row(key) == was.attachments.row(key) }
}

// Whether the model's quirks disagree about the line's setting, and the line has all their demands.
pub spec fn is_clash_on(db: State, model_id: ModelId, line: Line) -> Bool {
  line.is_clash() and sheet.disagree(line.demands) and is_whole(db, model_id, line)
}

// Whether two of the model's quirks want different values for the setting.
pub spec fn has_clash(db: State, model_id: ModelId, setting: Text) -> Bool {
  any one: ShownDemand {
    any other: ShownDemand {
      asks(db, model_id, one)
        and asks(db, model_id, other)
        and one.setting == setting
        and other.setting == setting
        and one.value != other.value
    }
  }
}

// Whether these are just the quirks in use on the model that ask for the setting, with their
// values.
pub spec fn are_demands(db: State, model_id: ModelId, setting: Str, demands: [Demand]) -> Bool {
  every demand: Demand {
    demands.has(demand) == is_demand(db, model_id, setting, demand)
  }
}

pub spec fn is_demand(db: State, model_id: ModelId, setting: Str, demand: Demand) -> Bool {
  db.attachments.row((demand.quirk_id, model_id)) is not none
    and db.quirks.row(demand.quirk_id) is some(quirk)
    and not quirk.is_retired
    and has_setting(quirk.details.settings, setting, demand.value)
}

// Whether any quirk in use on the model asks for the setting.
pub spec fn asks_for(db: State, model_id: ModelId, setting: Str) -> Bool {
  any demand: Demand { is_demand(db, model_id, setting, demand) }
}

pub spec fn has_setting(settings: [Setting], name: Str, value: Str) -> Bool {
  any setting in settings { setting.name == name and setting.value == value }
}

// Whether the quirk has the setting, even if it's retired.
pub spec fn has_name(db: State, id: QuirkId, name: Str) -> Bool {
  db.quirks.row(id) is some(quirk)
    and any setting in quirk.details.settings { setting.name == name }
}

// The value of the model's ruling for the setting, unless there's none or it has lapsed.
pub spec fn ruled_value(db: State, model_id: ModelId, setting: Text) -> Text? {
  ruling = try db.rulings.row((model_id, spelling_key(setting)))
  if ruling.is_lapsed { none } else { ruling.value }
}

// Whether the model has a standing ruling for the setting, which was made seeing this demand.
pub spec fn was_ruled_on(
  db: State,
  model_id: ModelId,
  setting: Str,
  quirk_id: QuirkId,
  value: Str,
) -> Bool {
  db.rulings.row((model_id, spelling_key(setting))) is some(ruling)
    and not ruling.is_lapsed
    and any demand in ruling.demands { demand.quirk_id == quirk_id and demand.value == value }
}

// Whether the model is saved just as a screen showed it. A change raises its revision (rules.stet).
pub spec fn is_model_as_seen(db: State, seen: ModelRef) -> Bool {
  db.models.row(seen.id) is some(model)
    and model.id == seen.id
    and model.revision == seen.revision
    and model.is_supported == seen.is_supported
    and model.details.full_name() == seen.name
}

pub spec fn is_quirk_as_seen(db: State, seen: QuirkRef) -> Bool {
  db.quirks.row(seen.id) is some(quirk)
    and quirk.id == seen.id
    and quirk.revision == seen.revision
    and quirk.is_retired == seen.is_retired
    and quirk.details.title == seen.title
}

// Whether none of the workaround's values could mislead a player.
pub spec fn is_clear(details: QuirkDetails) -> Bool {
  every setting in details.settings { not is_misleading(setting.value) }
}

// Whether none of the names was renamed away, in any spelling.
pub spec fn has_no_former_name(db: State, settings: [Setting]) -> Bool {
  every setting in settings { db.former_names.row(spelling_key(setting.name)) is none }
}

pub spec fn is_lead(tx: Tx) -> Bool { tx.role >= Role.lead.rank() }
