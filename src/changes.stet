// What one change to the book has touched, for the lapsing of rulings and the rule that checks it.
import server/store
import ../share/model { ModelId }
import ../share/quirk { QuirkId }
import ./state { Rename, State }

// Returns none unless the change is the renaming of a setting.
pub fn rename_between(before: State, after: State) -> Rename? {
  if after.last_rename == before.last_rename { none } else { after.last_rename }
}

// Each quirk that may now ask something else of a model, with that model.
pub fn touched_pairs(before: State, after: State) -> List<(QuirkId, ModelId)> {
  claim if is_one_change(before, after) {
    every pair: (QuirkId, ModelId) { result.has(pair) or is_untouched(before, after, pair) }
  }

  var pairs = changed_keys(before.attachments, after.attachments)
  var quirk_ids = changed_keys(before.quirks, after.quirks)

  // A ruling that's moved to another name meets the quirks that had that name already.
  if rename_between(before, after) is some(rename) {
    quirk_ids = Set.of(quirk_ids + after.quirk_ids_with(rename.new_name)).into_list()
  }

  spec relinked = pairs
  for done, id in quirk_ids {
    invariant every pair: (QuirkId, ModelId) {
      if relinked.has(pair)
          or (quirk_ids[..done].has(pair.0) and after.attachments.row(pair) is not none) {
        pairs.has(pair)
      }
    }

    for model_id in after.model_ids_of(id) { pairs.push((id, model_id)) }
  }

  pairs
}

// Tables can only be compared within one change.
pub spec fn is_one_change(before: State, after: State) -> Bool {
  after.rulings.has_same_origin(before.rulings)
    and after.quirks.has_same_origin(before.quirks)
    and after.attachments.has_same_origin(before.attachments)
}

spec fn is_untouched(before: State, after: State, pair: (QuirkId, ModelId)) -> Bool {
  after.attachments.row(pair) == before.attachments.row(pair)
    and (after.attachments.row(pair) is none
      or after.quirks.row(pair.0) == before.quirks.row(pair.0))
}

pub fn changed_keys<K: store.SavedKey, V: Copy + Owned + Equal, By: store.Indexes<K, V>>(
  before: store.Table<K, V, store.InMemory, By>,
  after: store.Table<K, V, store.InMemory, By>,
) -> List<K> {
  claim if after.has_same_origin(before) {
    every key: K { result.has(key) or after.row(key) == before.row(key) }
  }

  var keys = Set<K>()
  _ = after.all_changes(before, (key, _, _) => {
    keys.add(key)
    true
  })

  // A proof can't follow the closure above, since it edits, so this checks what it found.
  if not after.all_changes(before, (key, _, _) => keys.has(key)) { panic("a change was missed") }
  keys.into_list()
}
