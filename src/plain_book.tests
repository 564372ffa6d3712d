// A slow, plain model of the book, for book.tests. It's written from NOTES.md, and shares no code
// with the server.
import json

pub type Person = ann | lee | max  // Ann is an engineer, and the others are leads.

// `changes` counts what has happened to it, so an old screen's copy never equals a newer one.
pub data PlainModel { name: Text, year: Int? = none, is_supported: Bool = true, changes: Int = 0 }

// `workaround` is written as in "buffer=20 hdr=off".
pub data PlainQuirk { workaround: Text, is_retired: Bool = false, changes: Int = 0 }

// `made` is its place in the history, to tell it from a later one with the same value.
pub data PlainRuling { value: Text, by: Person, made: Int, is_lapsed: Bool = false }

// Each Int is the number of a quirk or a model, and the quirks come first.
pub type Action =
  | add_model(Text)
  | edit_model(Int, name: Text, year: Int?)
  | add_quirk(Text, List<Int>)
  | edit_quirk(Int, Text)
  | attach(List<Int>, List<Int>)
  | detach(Int, Int)
  | drop(List<Int>)
  | restore(Int)
  | retire(List<Int>)
  | bring_back(Int)
  | delete_model(Int)
  | delete_quirk(Int)
  | rule(List<Int>, setting: Text, value: Text)
  | withdraw(List<Int>, Text)
  | rename(old_name: Text, new_name: Text)

pub type Refusal = not_a_lead | gone | changed | not_allowed

pub data PlainBook {
  models: Map<Int, PlainModel> = Map(),
  quirks: Map<Int, PlainQuirk> = Map(),
  // Each has its place in the history, to tell it from a later.
  pairs: Map<(Int, Int), Int> = Map(),
  rulings: Map<(Int, Text), PlainRuling> = Map(),  // by model and setting
  renames: List<(Text, Text)> = [],                // each old name and new name, oldest first
  models_added: Int = 0,
  quirks_added: Int = 0,
  history: List<Text> = [],
}

// ## What's refused

// Every reason to refuse the action, of someone whose screen shows `seen`.
pub fn PlainBook.refusals(self, who: Person, seen: PlainBook, action: Action) -> List<Refusal> {
  (quirks, models) = named_by(action)
  var reasons = List<Refusal>()
  if who is :ann
      and action is :drop(_)
        | :restore(_)
        | :retire(_)
        | :delete_model(_)
        | :delete_quirk(_)
        | :rule(_, _, _)
        | :withdraw(_, _)
        | :rename(_, _) {
    reasons.push(:not_a_lead)
  }

  if not (quirks.all(id => @quirks.has(id)) and models.all(id => @models.has(id))) {
    reasons.push(:gone)
  }

  if @has_changed(seen, action) { reasons.push(:changed) }
  if not @allows(action) { reasons.push(:not_allowed) }
  reasons
}

// The quirks and the models that have to be in the book.
fn named_by(action: Action) -> (List<Int>, List<Int>) {
  match action {
    :add_model(_) | :detach(_, _) | :rename(_, _) => ([], [])
    :edit_model(id, _, _) | :restore(id) | :delete_model(id) => ([], [id])
    :edit_quirk(id, _) | :bring_back(id) | :delete_quirk(id) => ([id], [])
    :add_quirk(_, models) | :drop(models) | :rule(models, _, _) | :withdraw(models, _) =>
      ([], models)
    :attach(quirks, models) => (quirks, models)
    :retire(quirks) => (quirks, [])
  }
}

fn PlainBook.has_changed(self, seen: PlainBook, action: Action) -> Bool {
  (quirks, models) = named_by(action)
  differs = quirks.any(id => @quirks.get(id) != seen.quirks.get(id))
    or models.any(id => @models.get(id) != seen.models.get(id))
  match action {
    :add_model(_) | :add_quirk(_, _) | :attach(_, _) => false
    :edit_model(id, _, _) => @models.get(id).map(described) != seen.models.get(id).map(described)
    :edit_quirk(id, _) => @quirks.get(id)?.workaround != seen.quirks.get(id)?.workaround
    :detach(quirk, model) =>
      @pairs.has((quirk, model)) and @pairs.get((quirk, model)) != seen.pairs.get((quirk, model))
    :restore(id) => differs or @retired_on(id) != seen.retired_on(id)
    :delete_model(id) =>
      differs or @quirks_on(id) != seen.quirks_on(id) or @standing_on(id) != seen.standing_on(id)
    :rule(_, setting, _) | :withdraw(_, setting) => models.any(id => {
      @demands(id, setting) != seen.demands(id, setting)
        or @ruling(id, setting) != seen.ruling(id, setting)
    })
    :rename(name, new_name) => @quirks_with(name) != seen.quirks_with(name)
      or (@has_setting(new_name) and not seen.has_setting(new_name))
      or not @lapsed_by_renaming(name, new_name)
        .all(it => seen.lapsed_by_renaming(name, new_name).has(it))
    :drop(_) | :retire(_) | :bring_back(_) | :delete_quirk(_) => differs
  }
}

fn PlainBook.allows(self, action: Action) -> Bool {
  match action {
    :add_model(name) => @is_free(name, except: 0)
    :edit_model(id, name, _) => @is_free(name, except: id)
    :add_quirk(workaround, _) => @can_save(workaround, except: 0)
    :edit_quirk(id, workaround) => not @is_retired(id) and @can_save(workaround, except: id)
    :attach(quirks, _) => not quirks.any(id => @is_retired(id))
    :retire(quirks) => quirks.all(id => @needing(id).is_empty())
    :delete_model(id) => not @is_supported(id)
    :delete_quirk(id) => @is_retired(id) and not @is_attached(id)
    :rule(models, setting, value) =>
      fate_of(value) is not :refused and models.all(id => disagree(@demands(id, setting)))
    :withdraw(models, setting) => models.all(id => @is_ruled(id, setting))
    :rename(old_name, new_name) => new_name != old_name
      and @settings().all(
        name => name == old_name or name == new_name or name.lower_ascii() != new_name.lower_ascii()
      )
      and not @quirks_with(old_name).any(id => @quirks_with(new_name).has(id))
    :detach(_, _) | :drop(_) | :restore(_) | :bring_back(_) => true
  }
}

fn PlainBook.is_free(self, name: Str, except: Int) -> Bool {
  @models.all((id, model) => id == except or model.name.lower_ascii() != name.lower_ascii())
}

fn PlainBook.can_save(self, workaround: Str, except: Int) -> Bool {
  @is_well_named(workaround, except)
    and values_in(workaround).all((name, _) => @renamed_to(name) is none)
    and values_in(workaround).all((_, value) => fate_of(value) is not :refused)
}

// What the setting was last renamed to, if this name was renamed away and hasn't been freed.
pub fn PlainBook.renamed_to(self, name: Str) -> Text? {
  var today: Text? = none
  for (old_name, new_name) in @renames {
    if new_name.lower_ascii() == name.lower_ascii() {
      today = none
    } else if [name.lower_ascii(), (today else "").lower_ascii()].has(old_name.lower_ascii()) {
      today = new_name
    }
  }

  today
}

fn PlainBook.is_well_named(self, workaround: Str, except: Int) -> Bool {
  names = values_in(workaround).keys()
  var in_book = List<Text>()
  for id, quirk in @quirks {
    if id != except { in_book.append(values_in(quirk.workaround).keys()) }
  }

  names.size == workaround.words().list().size and names.all(name => {
    (in_book + names).all(other => other == name or other.lower_ascii() != name.lower_ascii())
  })
}

// What becomes of a value that's typed: it's refused, or downloaded without quotes, or as a string.
pub type Fate = refused | bare | string(Text)

pub fn fate_of(value: Str) -> Fate {
  if value.split('"').list() is ["", inside, ""] {
    return if inside == "" or looks_typed(inside) { :string(inside) } else { :refused }
  }

  if not looks_typed(value) { return :string(value) }
  if value is "true" | "false" { return :bare }

  // A plain number is short, is a number in JSON, and has no zero after its point to lose.
  is_plain = value.size <= 15
    and json.parse(value) succeeds
    and not (value.contains(".") and value.ends_with("0"))
  if is_plain { :bare } else { :refused }
}

// Whether it's what NOTES.md calls a lookalike.
pub fn looks_typed(value: Str) -> Bool {
  digits = value.bytes.count(byte => byte.is_digit())
  signs = if value.starts_with("+") or value.starts_with("-") { 1 } else { 0 }
  value.upper_ascii() is "TRUE" | "FALSE"
    or (digits > 0 and value.count(".") <= 1 and signs + digits + value.count(".") == value.size)
}

// ## What's saved

pub fn PlainBook.apply(edit self, who: Person, action: Action) {
  was = copy self
  @carry_out(who, action)

  // This has seen to its own lapses, since a new name doesn't change the demands.
  if action is :rename(_, _) { return }
  for (model, setting) in @lapsed_since(was) {
    if edit @rulings.get((model, setting.lower_ascii())) is some(ruling) { ruling.is_lapsed = true }
    @note(who, "lapsed M-{model}")
  }
}

// The models and settings that had a standing ruling, and now have other demands.
pub fn PlainBook.lapsed_since(self, was: PlainBook) -> List<(Int, Text)> {
  var found = List<(Int, Text)>()
  for model in @models.keys() {
    for line in was.sheet(model) {
      if line.ruling?.2 == false and @demands(model, line.setting) != line.demands {
        found.push((model, line.setting))
      }
    }
  }

  found
}

// Each ruling that stands, and wouldn't after the rename, with its model and its setting.
pub fn PlainBook.lapsed_by_renaming(
  self,
  old_name: Str,
  new_name: Str,
) -> List<(Int, Text, PlainRuling)> {
  var after = copy self, found = List<(Int, Text, PlainRuling)>()
  after.carry_out(:lee, :rename(old_name, new_name))
  for model in @models.keys() {
    for line in @sheet(model) {
      ruling = @ruling(model, line.setting) else continue
      if not ruling.is_lapsed
          and not after.rulings.any((place, it) => place.0 == model and it == ruling) {
        found.push((model, line.setting, ruling))
      }
    }
  }

  found
}

fn PlainBook.carry_out(edit self, who: Person, action: Action) {
  match action {
    :add_model(name) => {
      @models_added += 1
      @models[@models_added] = PlainModel { name }
      @note(who, "added M-{@models_added}")
    }
    :edit_model(id, name, year) =>
      @put_model(who, "edited", id, PlainModel { ..@model(id), name, year })
    :add_quirk(workaround, models) => {
      @quirks_added += 1
      @quirks[@quirks_added] = PlainQuirk { workaround }
      @note(who, "added Q-{@quirks_added}")
      @carry_out(who, :attach([@quirks_added], models))
    }
    :edit_quirk(id, workaround) =>
      @put_quirk(who, "edited", id, PlainQuirk { ..@quirk(id), workaround })
    :attach(quirks, models) => for quirk in quirks {
      for model in models {
        if @pairs.has((quirk, model)) { continue }
        @pairs[(quirk, model)] = @history.size
        @note(who, "attached Q-{quirk} M-{model}")
      }
    }
    :detach(quirk, model) => if @pairs.swap_remove((quirk, model)) is not none {
      @note(who, "detached Q-{quirk} M-{model}")
    }
    :drop(models) => for id in models {
      @put_model(who, "dropped", id, PlainModel { ..@model(id), is_supported: false })
    }
    :restore(id) => {
      @put_model(who, "restored", id, PlainModel { ..@model(id), is_supported: true })
      for quirk in @quirks_on(id) { @carry_out(who, :bring_back(quirk)) }
    }
    :retire(quirks) => for id in quirks {
      @put_quirk(who, "retired", id, PlainQuirk { ..@quirk(id), is_retired: true })
    }
    :bring_back(id) =>
      @put_quirk(who, "brought_back", id, PlainQuirk { ..@quirk(id), is_retired: false })
    :delete_model(id) => {
      for quirk in @quirks.keys() { @carry_out(who, :detach(quirk, id)) }
      @models.retain((other, _) => other != id)
      @rulings.retain((place, _) => place.0 != id)
      @note(who, "deleted M-{id}")
    }
    :delete_quirk(id) => {
      @quirks.retain((other, _) => other != id)
      @note(who, "deleted Q-{id}")
    }
    :rule(models, setting, value) => for id in models {
      deed = if @is_ruled(id, setting) { "replaced" } else { "ruled" }
      @rulings[(id, setting.lower_ascii())] = PlainRuling { value, by: who, made: @history.size }
      @note(who, "{deed} M-{id}")
    }
    :withdraw(models, setting) => for id in models {
      _ = @rulings.swap_remove((id, setting.lower_ascii()))
      @note(who, "withdrew M-{id}")
    }
    :rename(old_name, new_name) => {
      @renames.push((old_name, new_name))
      for id in @models.keys() { @rename_rulings(who, id, old_name, new_name) }
      for id in @quirks_with(old_name) {
        workaround = " {@quirk(id).workaround}".replace(" {old_name}=", " {new_name}=")
        @put_quirk(who, "renamed", id, PlainQuirk { ..@quirk(id), workaround: workaround.trim() })
      }
    }
  }
}

// The quirks still have the old name.
fn PlainBook.rename_rulings(edit self, who: Person, model: Int, old_name: Str, new_name: Str) {
  if @ruling(model, old_name) is not none { @note(who, "renamed M-{model}") }
  has_both = [old_name, new_name].all(name => not @demands(model, name).is_empty())
  found = [old_name, new_name].filter_map(name => @rulings.swap_remove((model, name.lower_ascii())))
  kept = (found.first_where(it => not it.is_lapsed) else found.first()) else return
  @rulings[(model, new_name.lower_ascii())] = PlainRuling {
    ..kept,
    is_lapsed: kept.is_lapsed or has_both,
  }

  for ruling in found {
    if has_both and not ruling.is_lapsed { @note(who, "lapsed M-{model}") }
  }
}

fn PlainBook.put_model(edit self, who: Person, deed: Str, id: Int, take model: PlainModel) {
  if model == @model(id) { return }
  @models[id] = PlainModel { ..model, changes: model.changes + 1 }
  @note(who, "{deed} M-{id}")
}

fn PlainBook.put_quirk(edit self, who: Person, deed: Str, id: Int, take quirk: PlainQuirk) {
  if quirk == @quirk(id) { return }
  @quirks[id] = PlainQuirk { ..quirk, changes: quirk.changes + 1 }
  @note(who, "{deed} Q-{id}")
}

fn PlainBook.note(edit self, who: Person, deed: Str) { @history.push("{who.name} {deed}") }

// ## What's shown

pub fn PlainBook.model(self, id: Int) -> PlainModel { @models.get(id) else panic("no such model") }
pub fn PlainBook.quirk(self, id: Int) -> PlainQuirk { @quirks.get(id) else panic("no such quirk") }
pub fn PlainBook.is_supported(self, id: Int) -> Bool { @models.get(id)?.is_supported == true }
pub fn PlainBook.is_retired(self, id: Int) -> Bool { @quirks.get(id)?.is_retired == true }
fn described(model: PlainModel) -> (Text, Int?) { (model.name, model.year) }

pub fn PlainBook.quirks_on(self, model: Int) -> List<Int> {
  @quirks.keys().filter(quirk => @pairs.has((quirk, model)))
}

fn PlainBook.retired_on(self, model: Int) -> List<(Int, PlainQuirk)> {
  @quirks_on(model).filter(id => @is_retired(id)).map(id => (id, @quirk(id)))
}

pub fn PlainBook.is_attached(self, quirk: Int) -> Bool { @pairs.any((pair, _) => pair.0 == quirk) }

// The supported models that have the quirk.
pub fn PlainBook.needing(self, quirk: Int) -> List<Int> {
  @models.keys().filter(model => @is_supported(model) and @pairs.has((quirk, model)))
}

fn values_in(workaround: Str) -> Map<Text, Text> {
  Map.of(workaround.words().list(), word => (Text(word.cut('=').0), Text(word.cut('=').1 else "")))
}

pub fn PlainBook.settings(self) -> List<Text> {
  @quirks.values().flat_map(quirk => values_in(quirk.workaround).keys())
}

pub fn PlainBook.has_setting(self, name: Text) -> Bool { @settings().has(name) }

fn PlainBook.quirks_with(self, setting: Str) -> List<Int> {
  @quirks.keys().filter(id => values_in(@quirk(id).workaround).has(setting))
}

pub fn PlainBook.ruling(self, model: Int, setting: Str) -> PlainRuling? {
  @rulings.get((model, setting.lower_ascii()))
}

fn PlainBook.standing_on(self, model: Int) -> List<PlainRuling> {
  rulings = @sheet(model).filter_map(line => @ruling(model, line.setting))
  rulings.filter(it => not it.is_lapsed).sorted_by(it => it.made)
}

pub fn PlainBook.is_ruled(self, model: Int, setting: Str) -> Bool {
  @ruling(model, setting)?.is_lapsed == false
}

fn PlainBook.demands(self, model: Int, setting: Str) -> List<(Int, Text)> {
  @sheet(model).first_where(line => line.setting == setting)?.demands else []
}

fn disagree(demands: [(Int, Text)]) -> Bool { Set.of(demands.map(demand => demand.1)).size > 1 }

// `value` is none for an open clash, and `demands` has each quirk that asks, with its value.
// `ruling` has its value, who made it, and whether it has lapsed.
pub data PlainLine {
  setting: Text,
  value: Text?,
  demands: List<(Int, Text)>,
  ruling: (Text, Text, Bool)? = none,
}

pub fn PlainBook.sheet(self, model: Int) -> List<PlainLine> {
  var wanted = Map<Text, List<(Int, Text)>>()
  for id in @quirks_on(model) {
    if @is_retired(id) { continue }
    for name, value in values_in(@quirk(id).workaround) {
      wanted.get_or_insert(name, []).push((id, value))
    }
  }

  lines = wanted.map((setting, demands) => {
    if not disagree(demands) { return PlainLine { setting, value: demands[0].1, demands } }
    ruling = @ruling(model, setting) else return PlainLine { setting, value: none, demands }
    PlainLine {
      setting,
      value: if ruling.is_lapsed { none } else { some(ruling.value) },
      demands,
      ruling: (ruling.value, Text(ruling.by.name), ruling.is_lapsed),
    }
  })

  lines.sorted_by(line => line.setting[..])
}

// The models whose quirks ask for both settings, and not all with one value.
pub fn PlainBook.torn_by_joining(self, one: Str, other: Str) -> List<Int> {
  @models.keys().filter(model => {
    lines = @sheet(model).filter(line => line.setting == one or line.setting == other)
    lines.size == 2 and disagree(lines[0].demands + lines[1].demands)
  })
}

// Each clash, ruled or open, and the models that have it.
pub fn PlainBook.clashes(self) -> Map<PlainLine, Set<Int>> {
  var found = Map<PlainLine, Set<Int>>()
  for model in @models.keys() {
    for line in @sheet(model) {
      if not disagree(line.demands) { continue }
      found.get_or_insert(PlainLine { ..line, value: none, ruling: none }, Set()).add(model)
    }
  }

  found
}
