// Each model's settings sheet. It's worked out whenever it's asked for, so it's never out of date.
import server/backend { User }
import ../share/model { ModelId }
import ../share/sheet { Line, ShownDemand }
import ./access
import ./meaning
import ./state { State }

export query of_model(user: User, db: State, id: ModelId) -> List<Line> {
  claim succeeds == (db.models.row(id) is not none)

  // Each thing that one of the model's quirks asks for is on the sheet, and nothing else is.
  claim if succeeds {
    every demand: ShownDemand {
      if meaning.asks(db, id, demand) {
        any line in result { line.setting == demand.setting }
      }
    }
  }

  claim if succeeds {
    every line in result {
      not line.demands.is_empty() and meaning.is_whole(db, id, line)
    }
  }

  // No setting has two lines, and a line is a clash exactly when two of its quirks disagree.
  claim if succeeds {
    every i in 0..result.size {
      every j in 0..i { result[i].setting != result[j].setting }
    }
  }

  claim if succeeds {
    every line in result { line.is_clash() == sheet.disagree(line.demands) }
  }

  // A clash has the value of this model's standing ruling for that setting, or else none.
  claim if succeeds {
    every line in result {
      if line.is_clash() { line.value == meaning.ruled_value(db, id, line.setting) }
    }
  }

  // The harm to rule out is a value that goes against one of the model's quirks, and wasn't ruled.
  claim if succeeds {
    every line in result {
      every demand: ShownDemand {
        if line.value is some(value)
            and demand.setting == line.setting
            and meaning.asks(db, id, demand) {
          demand.value == value
            or (line.is_clash() and meaning.ruled_value(db, id, line.setting) == value)
        }
      }
    }
  }

  _ = access.model(db, user, id)
  lines = sheet.assemble(access.workarounds_on(db, user, id))
  lines.map(line => line.under(access.ruling_on(db, user, id, line.setting)))
}
