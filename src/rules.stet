// The rules about saved data. The server tests them after every change, whichever mutation made
// it, and saves nothing if one is broken. Those with a `proved require` are also proved of every
// mutation, including any that's added later.
part of state

pub State is saved_state.Stored {
  keeps_members = true
  keeps_jobs = true
  staff_role = Role.lead.rank()  // The lowest rank for an export that takes `Staff`.

  fn add_to_change(before: State, edit after: State, edit tx: saved_state.Tx) {
    lapsing.lapse(before, edit after)
    recording.record(before, edit after, tx)
  }

  // Who may make which changes. Each subject has its section below.
  fn rules(before: State, after: State, edit tx: saved_state.Tx) {
    // A new table won't compile until it's listed here.
    State {
      names: _,
      senders: _,
      models: _,
      quirks: _,
      attachments: _,
      rulings: _,
      former_names: _,
      history: _,
      last_model_id: _,
      last_quirk_id: _,
      last_ruling_number: _,
      last_rename: _,
    } = after

    account_rules(before, after, edit tx)
    model_rules(before, after, edit tx)
    quirk_rules(before, after, edit tx)
    deletion_rules(before, after, edit tx)
    rename_rules(before, after, edit tx)
    ruling_rules(before, after, edit tx)
    revision_rules(before, after, edit tx)

    // The history's rules stay here, since the sections' `proved require` lines are only passed on
    // to the mutations by a function that has one of its own.
    is_only_added_to = after.history.all_changes(before.history, (_, old_entry, entry) => {
      old_entry is none and entry?.user_id == tx.user_id
    })

    kept_history =
      tx.keeps_rule("the history is only added to, in the caller's name", is_only_added_to)
    proved require kept_history

    tx.guard_rule("every change is in the history", is_all_recorded(before, after))
  }

  // What's true of all the rows. A new release also tests this on the rows that it starts with.
  fn invariants(before: State, after: State, edit checks: saved_state.Checks) {
    // A new row's number is above all that were ever given out, so none is given out again.
    are_numbered = after.last_model_id >= before.last_model_id
      and after.last_quirk_id >= before.last_quirk_id
      and after.models.all_changes(before.models, (id, old_model, new_model) => {
        now = new_model else return true
        if old_model is some(was) { return now.id == was.id }
        now.id == id and before.last_model_id < Int(id) <= after.last_model_id
      })
      and after.quirks.all_changes(before.quirks, (id, old_quirk, new_quirk) => {
        now = new_quirk else return true
        if old_quirk is some(was) { return now.id == was.id }
        now.id == id and before.last_quirk_id < Int(id) <= after.last_quirk_id
      })

    kept_numbers = checks.keeps_rule("a number is given out once, and kept", are_numbered)
    proved require kept_numbers

    // A retired workaround and a supported model can meet in three ways, so that takes three rules.
    attached_soundly = after.attachments.all_changes(before.attachments, (key, _, attachment) => {
      attachment is none or is_sound(after, key.0, key.1)
    })

    kept_attaching = checks.keeps_rule("a retired workaround isn't attached", attached_soundly)
    proved require kept_attaching

    retired_soundly = after.quirks.all_changes(before.quirks, (id, old_quirk, quirk) => {
      quirk?.is_retired != true
        or old_quirk?.is_retired == true
        or after.model_ids_of(id).all(model => not after.is_supported(model))
    })

    kept_retiring = checks.keeps_rule("a workaround that's needed isn't retired", retired_soundly)
    proved require kept_retiring

    supported_soundly = after.models.all_changes(before.models, (id, old_model, model) => {
      model?.is_supported != true
        or old_model?.is_supported == true
        or after.quirk_ids_of(id).all(quirk => not after.is_retired(quirk))
    })

    kept_supporting =
      checks.keeps_rule("a model isn't supported without its workarounds", supported_soundly)
    proved require kept_supporting

    // Those three add up to the whole rule. The steps say what the last two mean for each pair.
    prove every quirk_id: QuirkId {
      every model_id: ModelId {
        if checks.have_passed() and before.quirks.row(quirk_id)?.is_retired != true {
          after.is_valid_at(quirk_id, model_id)
        }
      }
    }

    prove every quirk_id: QuirkId {
      every model_id: ModelId {
        if checks.have_passed() and before.models.row(model_id)?.is_supported != true {
          after.is_valid_at(quirk_id, model_id)
        }
      }
    }

    proved require if before.is_valid() and checks.have_passed() { after.is_valid() }

    checks.guard_rule("an attachment has a quirk and a model", has_no_loose_ends(before, after))

    are_current = are_rulings_current(before, after)
    checks.guard_rule("a ruling only stands on the clash that it was made for", are_current)

    have_models = after.rulings.all_changes(before.rulings, (key, _, ruling) => {
      ruling is none or after.models.has(key.0)
    })
      and after.models.all_changes(before.models, (id, _, model) => {
        model is not none or after.rulings.count_under(id) == 0
      })

    checks.guard_rule("a ruling has a model", have_models)

    are_well_named = after.quirks.all_changes(before.quirks, (_, _, changed) => {
      has_good_settings(after, changed else return true)
    })

    checks.guard_rule("a workaround has settings, each named once and one way", are_well_named)
  }
}

// ## Accounts

fn account_rules(before: State, after: State, edit tx: saved_state.Tx) {
  only_own_name = after.names.all_changes(before.names, (id, _, _) => id == tx.user_id)
  tx.guard_rule("only a lead can set someone else's name", only_own_name or is_lead(tx))

  // Accepting an invitation is a change by whoever was invited.
  is_welcome = before.senders.get(tx.user_id).map(sender => {
    tx.members.get(sender.id) is some(now) and not now.disabled and now.role >= sender.rank
  }) else true

  tx.guard_rule("nobody joins by the invitation of someone disabled or demoted", is_welcome)
}

fn is_lead(tx: saved_state.Tx) -> Bool { tx.role >= Role.lead.rank() }

// ## Models

fn model_rules(before: State, after: State, edit tx: saved_state.Tx) {
  same_support = after.models.all_changes(before.models, (_, old_model, new_model) => {
    new_model?.is_supported == (old_model?.is_supported else true)
  })

  kept_support =
    tx.keeps_rule("only a lead says which models are supported", same_support or is_lead(tx))
  proved require kept_support

  are_distinct = after.models.all_changes(before.models, (id, old_model, new_model) => {
    now = new_model else return true
    old_model?.details.full_name() == now.details.full_name()
      or after.namesake(now.details, id) is none
  })

  tx.guard_rule("a model isn't given another's name", are_distinct)
}

// ## Quirks

fn quirk_rules(before: State, after: State, edit tx: saved_state.Tx) {
  none_retired =
    after.quirks.all_changes(before.quirks, (_, _, quirk) => quirk?.is_retired == false)
  kept_retiring =
    tx.keeps_rule("only a lead retires or deletes a quirk", none_retired or is_lead(tx))
  proved require kept_retiring

  is_rename = changes.rename_between(before, after) is not none
  retired_left_alone = after.quirks.all_changes(before.quirks, (_, old_quirk, new_quirk) => {
    (was, now) = (old_quirk else return true, new_quirk else return true)
    not (was.is_retired and now.is_retired) or was.details == now.details or is_rename
  })
    and after.attachments.all_changes(before.attachments, (key, _, attachment) => {
      attachment is none or not (before.is_retired(key.0) and after.is_retired(key.0))
    })

  kept_left_alone =
    tx.keeps_rule("a retired quirk isn't edited, or attached to anything", retired_left_alone)
  proved require kept_left_alone

  are_legible = all_typed_settings(before, after, setting => is_legible(setting.value))
  tx.guard_rule("all of a value can be seen", are_legible)

  are_clear = all_typed_settings(before, after, setting => not is_misleading(setting.value))
  kept_clear = tx.keeps_rule("no misleading value is saved", are_clear)
  proved require kept_clear
}

// Whether each setting is allowed, in every quirk that this change adds or edits. A quirk that was
// saved before a rule came in may break it, and can still be retired, brought back or reached by
// a rename. That's also why a rule that uses this isn't an invariant.
fn all_typed_settings(before: State, after: State, is_allowed: fn(Setting) -> Bool) -> Bool {
  changes.rename_between(before, after) is not none
    or after.quirks.all_changes(before.quirks, (_, old_quirk, new_quirk) => {
      now = new_quirk else return true
      old_quirk?.details == now.details or now.details.settings.all(is_allowed)
    })
}

// ## Deleting

fn deletion_rules(before: State, after: State, edit tx: saved_state.Tx) {
  none_in_use_deleted = after.models.all_changes(before.models, (_, old_model, new_model) => {
    new_model is not none or old_model?.is_supported != true
  })
    and after.quirks.all_changes(before.quirks, (_, old_quirk, new_quirk) => {
      new_quirk is not none or old_quirk?.is_retired != false
    })

  kept_in_use = tx.keeps_rule("nothing that's in use is deleted", none_in_use_deleted)
  proved require kept_in_use

  // A dropped model may be supported again, and then needs all of its workarounds.
  none_taken = after.quirks.all_changes(before.quirks, (id, _, quirk) => {
    quirk is not none or before.model_ids_of(id).is_empty()
  })

  kept_on_models = tx.keeps_rule("a quirk isn't deleted while a model has it", none_taken)
  proved require kept_on_models
}

// ## Renames

fn rename_rules(before: State, after: State, edit tx: saved_state.Tx) {
  // The rules for quirks and rulings let a rename do what an edit can't, so these say what it is.
  renaming = changes.rename_between(before, after)
  kept_renaming = tx.keeps_rule("only a lead renames a setting", renaming is none or is_lead(tx))
  proved require kept_renaming

  is_whole = renaming.map(rename => is_whole_rename(before, after, rename)) else true
  kept_whole = tx.keeps_rule("a rename reaches every quirk, and changes only the name", is_whole)
  proved require kept_whole

  // An old name would hide a clash with the new one. These two rules keep it out of the book.
  are_remembered = (renaming.map(rename => is_remembered(after, rename)) else true)
    and after.former_names.all_changes(before.former_names, (key, _, today) => {
      renaming is some(rename) and (today is not none or key == spelling_key(rename.new_name))
    })

  kept_former =
    tx.keeps_rule("an old name is remembered until a setting is renamed to it", are_remembered)
  proved require kept_former

  none_back = all_typed_settings(before, after, setting => {
    not after.former_names.has(spelling_key(setting.name))
  })

  kept_away = tx.keeps_rule("only a rename brings back a name that was renamed away", none_back)
  proved require kept_away
}

fn is_whole_rename(before: State, after: State, rename: Rename) -> Bool {
  after.quirk_ids_with(rename.old_name).is_empty()
    and after.quirks.all_changes(before.quirks, (_, was, now) => {
      was is some(quirk) and now == quirk.renamed(rename)
    })
    and after.models.all_changes(before.models, (_, _, _) => false)
    and after.attachments.all_changes(before.attachments, (_, _, _) => false)
}

// Whether the new name is free, and the old one isn't, unless it has only been respelled.
fn is_remembered(after: State, rename: Rename) -> Bool {
  (old_key, new_key) = (spelling_key(rename.old_name), spelling_key(rename.new_name))
  not after.former_names.has(new_key)
    and (old_key == new_key or after.former_names.get(old_key) == rename.new_name)
}

// ## Rulings

fn ruling_rules(before: State, after: State, edit tx: saved_state.Tx) {
  none_ruled = after.rulings.all_changes(before.rulings, (_, was, now) => is_lapse(was, now))
  kept_ruling = tx.keeps_rule("only a lead makes or removes a ruling", none_ruled or is_lead(tx))
  proved require kept_ruling

  // A decision sends the number that was on the screen, so a changed ruling needs a new one.
  // One that goes with its renamed setting is still the same ruling.
  renaming = changes.rename_between(before, after)
  are_new = after.last_ruling_number >= before.last_ruling_number
    and after.rulings.all_changes(before.rulings, (key, old_ruling, new_ruling) => {
      if is_lapse(old_ruling, new_ruling) { return true }
      now = new_ruling else return true
      moved = moved_to(before, renaming, key)
      if moved == now or is_lapse(moved, now) { return true }
      before.last_ruling_number < now.number <= after.last_ruling_number
        and now.user_id == tx.user_id
        and can_be_saved(now.value)
    })

  kept_new = tx.keeps_rule("a ruling has a new number, its maker's name and a clear value", are_new)
  proved require kept_new

  had_cause = after.rulings.all_changes(before.rulings, (key, _, new_ruling) => {
    now = new_ruling else return true
    not now.is_lapsed
      or moved_to(before, renaming, key) == now
      or now.demands != after.demands_on(key.0, now.setting)
  })

  tx.guard_rule("a ruling only lapses if its demands have changed", had_cause)
}

// The ruling that a rename would bring to this key, as it was but for its setting's name.
fn moved_to(before: State, renaming: Rename?, key: (ModelId, Text)) -> Ruling? {
  rename = try renaming
  if key != ruling_key(key.0, rename.new_name) { return none }
  ruling = try before.rulings.get(ruling_key(key.0, rename.old_name))
  Ruling { ..ruling, setting: rename.new_name }
}

// Whether a ruling has lapsed, and is otherwise as it was.
fn is_lapse(was: Ruling?, now: Ruling?) -> Bool {
  was is some(ruling) and now == Ruling { ..ruling, is_lapsed: true }
}

// ## Revisions

fn revision_rules(before: State, after: State, edit tx: saved_state.Tx) {
  // A decision sends the revision that was on the screen, so this is what shows that it's old.
  are_revised = after.models.all_changes(before.models, (_, old_model, new_model) => {
    (was, now) = (old_model else return true, new_model else return true)
    now.revision > was.revision
  })
    and after.quirks.all_changes(before.quirks, (_, old_quirk, new_quirk) => {
      (was, now) = (old_quirk else return true, new_quirk else return true)
      now.revision > was.revision
    })

  kept_revising = tx.keeps_rule("each change raises a revision", are_revised)
  proved require kept_revising
}

// ## The history

// Whether the history has a new entry about each model and quirk that changed, or that gained or
// lost an attachment, or whose rulings changed.
fn is_all_recorded(before: State, after: State) -> Bool {
  after.models.all_changes(before.models, (id, _, _) => is_model_recorded(before, after, id))
    and after.quirks.all_changes(before.quirks, (id, _, _) => is_quirk_recorded(before, after, id))
    and after.attachments.all_changes(before.attachments, (key, _, _) => {
      (not after.quirks.has(key.0) or is_quirk_recorded(before, after, key.0))
        and (not after.models.has(key.1) or is_model_recorded(before, after, key.1))
    })
    and after.rulings.all_changes(before.rulings, (key, _, _) => {
      not after.models.has(key.0) or is_model_recorded(before, after, key.0)
    })
}

fn is_model_recorded(before: State, after: State, id: ModelId) -> Bool {
  after.history.count_by(it => it.model, Int(id)) > before.history.count_by(it => it.model, Int(id))
}

fn is_quirk_recorded(before: State, after: State, id: QuirkId) -> Bool {
  after.history.count_by(it => it.quirk, Int(id)) > before.history.count_by(it => it.quirk, Int(id))
}

// ## What the invariants use

// No supported model is attached to a retired workaround. This reads the rows itself, so that it
// can't share a mistake with the helpers that the mutations use.
spec fn State.is_valid(self) -> Bool {
  every quirk_id: QuirkId {
    every model_id: ModelId { @is_valid_at(quirk_id, model_id) }
  }
}

spec fn State.is_valid_at(self, quirk_id: QuirkId, model_id: ModelId) -> Bool {
  @attachments.row((quirk_id, model_id)) is none
    or @quirks.row(quirk_id)?.is_retired != true
    or @models.row(model_id)?.is_supported != true
}

pub proof fn new_state_is_valid() { claim State {}.is_valid() }

fn is_sound(db: State, quirk_id: QuirkId, model_id: ModelId) -> Bool {
  not (db.is_retired(quirk_id) and db.is_supported(model_id))
}

// Whether each standing ruling was made for the demands that there are now.
spec fn State.has_current_rulings(self) -> Bool {
  every key: (ModelId, Text) {
    if @rulings.row(key) is some(ruling) and not ruling.is_lapsed {
      meaning.are_demands(self, key.0, ruling.setting, ruling.demands)
    }
  }
}

// A ruling and its demands can part in three ways: by a change to it, a quirk or an attachment.
fn are_rulings_current(before: State, after: State) -> Bool {
  claim if result and changes.is_one_change(before, after) and before.has_current_rulings() {
    after.has_current_rulings()
  }

  for key in changes.changed_keys(before.rulings, after.rulings) {
    if after.rulings.get(key) is some(ruling)
        and not ruling.is_lapsed
        and not is_for_clash(after, key, ruling) {
      return false
    }
  }

  for (quirk_id, model_id) in changes.touched_pairs(before, after) {
    if not upsets_none(after, quirk_id, model_id) { return false }
  }

  true
}

fn is_for_clash(db: State, key: (ModelId, Text), ruling: Ruling) -> Bool {
  claim if result {
    meaning.are_demands(db, key.0, ruling.setting, ruling.demands)
  }

  key == ruling_key(key.0, ruling.setting)
    and differ(ruling.demands)
    and ruling.demands == db.demands_on(key.0, ruling.setting)
}

// Whether each of the model's standing rulings has just what the quirk asks of its setting.
spec fn fits_rulings(db: State, quirk_id: QuirkId, model_id: ModelId) -> Bool {
  every key: (ModelId, Text) {
    every demand: Demand {
      if key.0 == model_id
          and demand.quirk_id == quirk_id
          and db.rulings.row(key) is some(ruling)
          and not ruling.is_lapsed {
        ruling.demands.has(demand) == meaning.is_demand(db, model_id, ruling.setting, demand)
      }
    }
  }
}

fn upsets_none(db: State, quirk_id: QuirkId, model_id: ModelId) -> Bool {
  claim if result { fits_rulings(db, quirk_id, model_id) }

  rulings = db.rulings_on(model_id)
  if rulings.is_empty() { return true }
  settings = db.settings_on(quirk_id, model_id)
  rulings.all(ruling => not ruling.is_upset_by(quirk_id, settings))
}

fn has_no_loose_ends(before: State, after: State) -> Bool {
  State { models, quirks, attachments, .. } = after
  attachments.all_changes(before.attachments, (key, _, attachment) => {
    attachment is none or (quirks.has(key.0) and models.has(key.1))
  })
    and quirks.all_changes(before.quirks, (id, _, _) => {
      quirks.has(id) or after.model_ids_of(id).is_empty()
    })
    and models.all_changes(before.models, (id, _, _) => {
      models.has(id) or after.quirk_ids_of(id).is_empty()
    })
}

fn has_good_settings(db: State, quirk: Quirk) -> Bool {
  settings = quirk.details.settings
  1 <= settings.size <= max_settings
    and Set.of(settings.map(setting => spelling_key(setting.name))).size == settings.size
    and settings.all(setting => db.other_spelling(setting.name, except: quirk.id) is none)
}
