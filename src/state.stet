// What the server saves. rules.stet says what has to be true of it. Rows are held in memory, and
// each change is synced to a log on disk before the reply is sent.
part rules

import unicode
import server/members
import server/saved_state
import server/store
import ../share/event { Event }
import ../share/model { ModelDetails, ModelId, ModelRef }
import ../share/quirk {
  QuirkDetails, QuirkId, QuirkRef, Setting, SettingName, SettingValue, max_settings, spelling_key,
}
import ../share/ruling { Demand, Reason, RulingRef, differ }
import ../share/sheet { Workaround }
import ../share/value { can_be_saved, is_legible, is_misleading }
import ./changes
import ./lapsing
import ./meaning
import ./recording
import ./roles { Role }

pub type UserName = Text
  where not it.is_blank() and it.char_count() <= 100, "Enter a name of up to 100 characters."

// Who sent an invitation last, and the rank that they had then.
pub data Sender { id: Text, rank: Int }

// `revision` goes up with each change, so that a decision from an old screen can be refused.
pub data Model { id: ModelId, details: ModelDetails, is_supported: Bool = true, revision: Int = 1 }

pub fn Model.reference(self) -> ModelRef {
  ModelRef { id: @id, name: @details.full_name(), is_supported: @is_supported, revision: @revision }
}

pub data ModelIndexes { name: store.Index<Text> }

// This isn't a unique index, since a book that already has namesakes then wouldn't start. A rule
// stops new ones.
pub ModelIndexes is store.Indexes<ModelId, Model> {
  fn add_keys(edit self, _id: ModelId, model: Model) { @name.add(name_key(model.details)) }
}

// Names have the same key if they differ only in capitals, spacing or what can't be seen.
fn name_key(details: ModelDetails) -> Text {
  var shown = ""
  for letter in details.full_name().chars {
    is_unseen = unicode.is_default_ignorable(letter)
      or not (letter.is_space() or unicode.is_printable(letter))
    if not is_unseen { shown.push_char(letter) }
  }

  unicode.name_key(unicode.words(shown).join(" "))
}

pub data Quirk { id: QuirkId, details: QuirkDetails, is_retired: Bool = false, revision: Int = 1 }

pub fn Quirk.reference(self) -> QuirkRef {
  QuirkRef { id: @id, title: @details.title, is_retired: @is_retired, revision: @revision }
}

pub fn Quirk.workaround(self) -> Workaround {
  Workaround { quirk: @reference(), settings: @details.settings }
}

// A lead's renaming of a setting across the book. `number` tells it from an earlier one like it.
pub data Rename { number: Int, old_name: SettingName, new_name: SettingName }

pub fn Quirk.renamed(self, rename: Rename) -> Quirk {
  settings = @details.settings.map(setting => Setting {
    ..setting,
    name: if setting.name == rename.old_name { rename.new_name } else { setting.name },
  })

  Quirk { ..self, details: QuirkDetails { ..@details, settings }, revision: @revision + 1 }
}

pub data QuirkIndexes { setting: store.Index<Text> }

pub QuirkIndexes is store.Indexes<QuirkId, Quirk> {
  fn add_keys(edit self, _id: QuirkId, quirk: Quirk) {
    claim every setting in quirk.details.settings { @setting.has(spelling_key(setting.name)) }

    for setting in quirk.details.settings { @setting.add(spelling_key(setting.name)) }
  }
}

// Says that a model has a quirk. Its key has the ids of both.
pub data Attachment { user_id: Text, at: Moment }

pub data AttachmentIndexes { model: store.Index<ModelId> }

pub AttachmentIndexes is store.Indexes<(QuirkId, ModelId), Attachment> {
  fn add_keys(edit self, key: (QuirkId, ModelId), _attachment: Attachment) { @model.add(key.1) }
}

// The value that a lead chose for one clash on one model. `demands` are those that they saw.
pub data Ruling {
  number: Int,
  setting: Text,
  demands: List<Demand>,
  value: SettingValue,
  reason: Reason,
  user_id: Text,
  at: Moment,
  is_lapsed: Bool = false,
}

// Saved books have the field under its first name.
pub Ruling is store.Row { demands as "wishes" }

pub fn Ruling.reference(self) -> RulingRef { RulingRef { number: @number, is_lapsed: @is_lapsed } }

// Whether the ruling stands, and would lapse if the quirk asked just these settings of its model.
pub fn Ruling.is_upset_by(self, quirk_id: QuirkId, settings: [Setting]) -> Bool {
  claim result
    == (not @is_lapsed and any demand: Demand {
      demand.quirk_id == quirk_id
        and @demands.has(demand) != meaning.has_setting(settings, @setting, demand.value)
    })

  is_one_lost = @demands.any(
    demand => demand.quirk_id == quirk_id
      and not settings.any(it => it.name == @setting and it.value == demand.value)
  )
  is_one_new = settings.any(
    it => it.name == @setting and not @demands.has(Demand { quirk_id, value: it.value })
  )
  not @is_lapsed and (is_one_lost or is_one_new)
}

// This ignores the spelling, so that a lapsed ruling is still found once that has been corrected.
pub fn ruling_key(id: ModelId, setting: Str) -> (ModelId, Text) { (id, spelling_key(setting)) }

// One line of the history.
pub data Entry { event: Event, user_id: Text, at: Moment }

pub data EntryIndexes { quirk: store.Index<Int>, model: store.Index<Int> }

pub EntryIndexes is store.Indexes<Int, Entry> {
  fn add_keys(edit self, _number: Int, entry: Entry) {
    if entry.event.quirk is some(quirk) { @quirk.add(quirk.id) }
    if entry.event.model is some(model) { @model.add(model.id) }
  }
}

// The whole team may read all of these rows.
pub type State {
  // By user id. Show these to others, and not email addresses.
  pub names: store.Table<Text, UserName> = store.Table(),
  // By the id of someone who is invited, until they accept.
  pub senders: store.Table<Text, Sender> = store.Table(),
  pub models: store.Table<ModelId, Model, store.InMemory, ModelIndexes> = store.Table(),
  pub quirks: store.Table<QuirkId, Quirk, store.InMemory, QuirkIndexes> = store.Table(),
  pub attachments: store.Table<(QuirkId, ModelId), Attachment, store.InMemory, AttachmentIndexes> =
    store.Table(),
  pub rulings: store.Table<(ModelId, Text), Ruling> = store.Table(),  // by `ruling_key`
  // By the `spelling_key` of a name that was renamed away: what its setting was last renamed to.
  pub former_names: store.Table<Text, SettingName> = store.Table(),
  // numbered from 1
  pub history: store.Table<Int, Entry, store.InMemory, EntryIndexes> = store.Table(),
  pub last_model_id: Int = 0,
  pub last_quirk_id: Int = 0,
  pub last_ruling_number: Int = 0,
  // A change that sets this is a rename, which is how the rules and the history tell it from edits.
  pub last_rename: Rename? = none,
}

pub State is store.Tables

pub const database = saved_state.Database<State>.new()

// Users sign in with an email address that they've shown is theirs. Their session is in a cookie.
pub const store_options: saved_state.Options = saved_state.Options {
  members: members.Options {
    token_transport: :cookie,
    names: :confirmed_emails,
    top_role: Role.admin.rank(),  // So that an admin who leaves can be removed by another.
  },
}

pub fn State.is_supported(self, id: ModelId) -> Bool {
  claim result == (@models.row(id)?.is_supported == true)

  @models.get(id)?.is_supported == true
}

pub fn State.is_retired(self, id: QuirkId) -> Bool {
  claim result == (@quirks.row(id)?.is_retired == true)

  @quirks.get(id)?.is_retired == true
}

pub fn State.model_ids_of(self, id: QuirkId) -> List<ModelId> {
  claim every model_id: ModelId {
    result.has(model_id) == (@attachments.row((id, model_id)) is not none)
  }

  @attachments.all().under(id).keys().map(key => key.1)
}

pub fn State.quirk_ids_of(self, id: ModelId) -> List<QuirkId> {
  claim every quirk_id: QuirkId {
    result.has(quirk_id) == (@attachments.row((quirk_id, id)) is not none)
  }

  @attachments.all_with_key(it => it.model, id).keys().map(key => key.0)
}

// The quirks that have the setting, spelled just so, whether they're retired or not.
pub fn State.quirk_ids_with(self, name: Str) -> List<QuirkId> {
  claim every id: QuirkId { result.has(id) == meaning.has_name(self, id, name) }

  ids = @quirks.all_with_key(it => it.setting, spelling_key(name)).keys()
  ids.filter(
    id => @quirks.get(id) is some(quirk) and quirk.details.settings.any(it => it.name == name)
  )
}

// What the quirk asks of the model, which is nothing unless it's attached and in use.
pub fn State.settings_on(self, quirk_id: QuirkId, model_id: ModelId) -> List<Setting> {
  if not @attachments.has((quirk_id, model_id)) { return [] }
  quirk = @quirks.get(quirk_id) else return []
  if quirk.is_retired { [] } else { quirk.details.settings }
}

// A setting's demands on a model, in the order of their quirks.
pub fn State.demands_on(self, id: ModelId, setting: Str) -> List<Demand> {
  claim meaning.are_demands(self, id, setting, result)

  var demands = List<Demand>()
  quirk_ids = @quirk_ids_of(id)
  for done, quirk_id in quirk_ids {
    invariant every demand: Demand {
      demands.has(demand)
        == (quirk_ids[..done].has(demand.quirk_id) and meaning.is_demand(self, id, setting, demand))
    }

    demands.append(demands_in(quirk_id, @settings_on(quirk_id, id), setting))
  }

  demands
}

fn demands_in(quirk_id: QuirkId, settings: [Setting], name: Str) -> List<Demand> {
  claim every demand: Demand {
    result.has(demand)
      == (demand.quirk_id == quirk_id and meaning.has_setting(settings, name, demand.value))
  }

  settings.filter(it => it.name == name).map(it => Demand { quirk_id, value: it.value })
}

// This includes those that have lapsed.
pub fn State.rulings_on(self, id: ModelId) -> List<Ruling> {
  claim every key: (ModelId, Text) {
    if key.0 == id and @rulings.row(key) is some(ruling) { result.has(ruling) }
  }

  @rulings.all().under(id).values()
}

// A model other than `except` whose name reads the same as this one's.
pub fn State.namesake(self, details: ModelDetails, except: ModelId) -> Model? {
  ids = @models.all_with_key(it => it.name, name_key(details)).keys()
  @models.get(try ids.first_where(id => id != except))
}

// How a quirk other than `except` spells this setting, if any spells it differently.
pub fn State.other_spelling(self, name: Str, except: QuirkId? = none) -> Text? {
  // The mutations and the rule both call this, so only this claim would notice a mistake in it.
  claim (result is none) == every id: QuirkId {
    if @quirks.row(id) is some(quirk) { quirk.id == except or quirk.agrees_with_spelling(name) }
  }

  key = spelling_key(name)
  users = @quirks.all_with_key(it => it.setting, key).values()
  prove every id: QuirkId {
    if @quirks.row(id) is some(quirk) { quirk.agrees_with_spelling(name) or users.has(quirk) }
  }

  for done, quirk in users {
    invariant every i in 0..done { users[i].id == except or users[i].agrees_with_spelling(name) }

    if quirk.id == except { continue }
    for setting in quirk.details.settings {
      if setting.name != name and spelling_key(setting.name) == key { return setting.name }
    }
  }

  none
}

spec fn Quirk.agrees_with_spelling(self, name: Str) -> Bool {
  every setting in @details.settings {
    setting.name == name or spelling_key(setting.name) != spelling_key(name)
  }
}
