// Assembles a settings sheet from some quirks' workarounds. Nothing here knows when a quirk was
// saved, and the claims hold for any order, so no value can win by coming last.
import ./quirk { QuirkId, QuirkRef, Setting }
import ./ruling { Demand, ShownRuling }

pub data Workaround { quirk: QuirkRef, settings: List<Setting> }

// A demand as a sheet or a clash shows it, which also names its quirk and its setting.
pub data ShownDemand { quirk: QuirkRef, setting: Text, value: Text }

pub fn ShownDemand.bare(self) -> Demand { Demand { quirk_id: @quirk.id, value: @value } }

// `value` is none if the demands clash, unless a ruling stands. Only a clash has a `ruling`, which
// may have lapsed.
pub data Line {
  key setting: Text,
  value: Text?,
  demands: List<ShownDemand>,
  ruling: ShownRuling? = none,
}

pub fn Line.is_clash(self) -> Bool { @is_open() or @ruling is not none }

pub fn Line.is_open(self) -> Bool { @value is none }

pub fn Line.standing_ruling(self) -> ShownRuling? {
  ruling = try @ruling
  if ruling.stands() { ruling } else { none }
}

// An assembled line, as it is on a model that has this ruling for its setting.
pub fn Line.under(take self, ruling: ShownRuling?) -> Line {
  if @is_open() and ruling is some(made) {
    return Line { ..self, value: if made.stands() { some(made.value) } else { none }, ruling }
  }

  self
}

pub fn Line.involves(self, id: QuirkId) -> Bool { @demands.any(demand => demand.quirk.id == id) }

// The sheet has one line for each setting, in the order of their names.
pub fn assemble(workarounds: [Workaround]) -> List<Line> {
  // Every quirk that's in use is shown, with its value, under each setting that it asks for.
  claim every asker in workarounds {
    every setting in asker.settings {
      asker.quirk.is_retired or any line in result {
        line.setting == setting.name and line.demands.has(ShownDemand {
          quirk: asker.quirk,
          setting: setting.name,
          value: setting.value,
        })
      }
    }
  }

  // Nothing else is shown, and no setting has two lines.
  claim every line in result {
    not line.demands.is_empty() and every demand in line.demands {
      demand.setting == line.setting and is_asked(demand, workarounds)
    }
  }

  claim every i in 0..result.size {
    every j in 0..i { result[i].setting != result[j].setting }
  }

  // A line is a clash exactly when two of its demands differ.
  claim every line in result { line.is_clash() == disagree(line.demands) }

  // The harm to rule out is a sheet whose value goes against one of the model's quirks.
  claim every line in result {
    every asker in workarounds {
      every setting in asker.settings {
        if line.value is some(value)
            and setting.name == line.setting
            and not asker.quirk.is_retired {
          setting.value == value
        }
      }
    }
  }

  demands = demands_in(workarounds)
  settings_in(demands).map(setting => line_for(setting, demands))
}

pub spec fn disagree(demands: [ShownDemand]) -> Bool {
  any one in demands {
    any other in demands { one.value != other.value }
  }
}

pub spec fn is_asked(demand: ShownDemand, workarounds: [Workaround]) -> Bool {
  any asker in workarounds {
    asker.quirk == demand.quirk and not asker.quirk.is_retired and any setting in asker.settings {
      setting.name == demand.setting and setting.value == demand.value
    }
  }
}

fn demands_in(workarounds: [Workaround]) -> List<ShownDemand> {
  claim every demand in result { is_asked(demand, workarounds) }
  claim every asker in workarounds {
    every setting in asker.settings {
      asker.quirk.is_retired or result.has(ShownDemand {
        quirk: asker.quirk,
        setting: setting.name,
        value: setting.value,
      })
    }
  }

  workarounds.filter(asker => not asker.quirk.is_retired).flat_map(asker => {
    asker.settings.map(setting => ShownDemand {
      quirk: asker.quirk,
      setting: setting.name,
      value: setting.value,
    })
  })
}

fn settings_in(demands: [ShownDemand]) -> List<Text> {
  claim every demand in demands { result.has(demand.setting) }
  claim every name in result {
    any demand in demands { demand.setting == name }
  }

  claim every i in 0..result.size {
    every j in 0..i { result[i] != result[j] }
  }

  var names = Set.of(demands.map(demand => demand.setting)).into_list()
  names.sort()
  names
}

fn line_for(setting: Str, all: [ShownDemand]) -> Line {
  demands = all.filter(demand => demand.setting == setting)
  Line { setting, value: agreed_value(demands), demands }
}

fn agreed_value(demands: [ShownDemand]) -> Text? {
  first = try demands.first()
  if demands.all(demand => demand.value == first.value) { first.value } else { none }
}
