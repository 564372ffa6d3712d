// Works out which workarounds would become unnecessary if some models were dropped.
import ./model { ModelId }
import ./quirk { QuirkRef }

// A workaround that's in use, and the supported models that need it. `is_attached` counts dropped
// models too.
pub data Need { quirk: QuirkRef, model_ids: List<ModelId>, is_attached: Bool }

// The models that would go on needing the workaround.
pub fn Need.left_after(self, dropping: [ModelId]) -> List<ModelId> {
  claim every id: ModelId {
    result.has(id) == (@model_ids.has(id) and not dropping.has(id))
  }

  @model_ids.filter(id => not dropping.has(id))
}

pub data Plan {
  // These are on no model, perhaps because they've only just been described.
  unattached: List<Need>,
  ready: List<Need>,  // Only models that have already been dropped have these.
  freed: List<Need>,  // Only the models that would be dropped need these.
  held: List<Need>,   // Another model needs these. Those with the fewest such models come first.
}

pub fn Plan.new(needs: [Need], dropping: [ModelId]) -> Plan {
  claim result.unattached == needs.filter(need => not need.is_attached)
  claim result.ready == needs.filter(need => need.is_attached and need.model_ids.is_empty())
  claim every need: Need {
    result.freed.has(need)
      == (needs.has(need)
        and need.model_ids.size > 0
        and every id in need.model_ids { dropping.has(id) })
  }

  // The harm to rule out is telling a lead that a workaround can go, when a model that stays needs
  // it.
  claim every need in needs {
    every id in need.model_ids {
      dropping.has(id)
        or (result.held.has(need) and not result.freed.has(need) and not result.ready.has(need))
    }
  }

  held = needs.filter(need => need.model_ids.any(id => not dropping.has(id)))
  Plan {
    unattached: needs.filter(need => not need.is_attached),
    ready: needs.filter(need => need.is_attached and need.model_ids.is_empty()),
    freed: needs.filter(
      need => not need.model_ids.is_empty() and need.model_ids.all(id => dropping.has(id))
    ),
    held: held.sorted_by(need => need.left_after(dropping).size),
  }
}

// For each model, how many more workarounds would be freed by dropping it as well.
pub fn Plan.gains(self, dropping: [ModelId]) -> Map<ModelId, Int> {
  var gains = Map<ModelId, Int>()
  for need in @held {
    if need.left_after(dropping) is [last] { gains.get_or_insert(last, 0) += 1 }
  }

  gains
}
