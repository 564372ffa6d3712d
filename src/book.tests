// Runs a team through made-up steps, and compares the server with plain_book.tests after each. Each
// person acts on what their screen last showed, which the others may have changed since.
import calls { CallError, Edit, Seen }
import random { Rng }
import server/scenarios { TestClient, kill, start, wait }
import ../share/clash { Clash }
import ../share/model { ModelDetails, ModelId, Year }
import ../share/quirk { QuirkDetails, QuirkId, QuirkRef, Setting }
import ../share/sheet { Line }
import ./attachments { ShownAttachment }
import ./clashes
import ./deleting { ModelDeletion }
import ./helpers {
  add_model, add_quirk, comeback_now, drop_now, invited, is_retired, retire_now, settings_from,
}
import ./history { ShownEntry }
import ./joins { SeenJoin }
import ./lapsing { Lapse }
import ./main { play }
import ./models { ShownModel }
import ./plain_book { Action, Person, PlainBook, PlainLine, Refusal }
import ./quirks { ShownQuirk }
import ./renaming { SharedSetting }
import ./retiring
import ./rulings { TickedClash, TickedModel }
import ./sheets
import ./support { Comeback }

with scenarios

// ## Making up steps

// These are few and alike, so that they often agree, clash, or differ only in their capitals.
const model_names: List<Text> = ["TV", "Box", "Stick", "tv"]

const workarounds: List<Text> = [
  "buffer=1",
  "buffer=2",
  "hdr=on",
  "hdr=On buffer=1",
  "buffer=2 hdr=on",
  "abr=off hdr=on buffer=3",
  "HDR=on",
  "abr=off abr=off",
  `buffer="1"`,
  "hdr=on buffer=1.0",
]

const ruled_values: List<Text> = ["1", "5", "on", `"1"`, "1.0"]

const new_names: List<Text> = ["buffer", "Buffer", "hdr", "HDR", "abr"]

const most_quirks = 6

type Kind =
  | add_model
  | edit_model
  | add_quirk
  | edit_quirk
  | attach
  | detach
  | drop
  | restore
  | retire
  | bring_back
  | delete_model
  | delete_quirk
  | rule
  | withdraw
  | rename

// Returns none if the screen has nothing to do that to.
fn made_up(edit rng: Rng, kind: Kind, seen: PlainBook) -> Action? {
  name = try rng.choice(model_names)
  words = (try rng.choice(workarounds)).words().list()
  workaround = words
    .map(word => {
      (setting, value) = word.cut('=')
      Text("{mostly_free(edit rng, seen, setting)}={value else ""}")
    })
    .join(" ")
  (quirks, models) =
    (one_or_two(edit rng, seen.quirks.keys()), one_or_two(edit rng, seen.models.keys()))

  // These are mostly ones that the page would have a button for.
  retired = rng.choice(seen.quirks.keys().filter(id => seen.is_retired(id))) else quirks.first()
  dropped =
    rng.choice(seen.models.keys().filter(id => not seen.is_supported(id))) else models.first()
  match kind {
    :add_model => :add_model(name)
    :edit_model => {
      id = try models.first()
      :edit_model(id, if rng.chance(0.5) { name } else { seen.model(id).name }, 2018 + rng.below(2))
    }
    :add_quirk => if seen.quirks.size < most_quirks { :add_quirk(workaround, models) } else { none }
    :edit_quirk => :edit_quirk(try quirks.first(), workaround)
    :attach => if quirks.is_empty() { none } else { :attach(quirks, models) }
    :detach => {
      (quirk, model) = try pick(edit rng, seen.pairs.keys().sorted())
      :detach(quirk, model)
    }
    :drop => :drop(models)
    :restore => :restore(try dropped)
    :retire => :retire(quirks)
    :bring_back => :bring_back(try retired)
    :delete_model => :delete_model(try dropped)
    :delete_quirk => :delete_quirk(try retired)
    :rule => {
      (ticked, setting) = try pick_clash(edit rng, seen, only_ruled: false)
      :rule(ticked, setting, try rng.choice(ruled_values))
    }
    :withdraw => {
      (ticked, setting) = try pick_clash(edit rng, seen, only_ruled: true)
      :withdraw(ticked, setting)
    }
    :rename => {
      new_name = try rng.choice(new_names)
      :rename(try rng.choice(seen.settings()), mostly_free(edit rng, seen, new_name))
    }
  }
}

// This usually lengthens a name that was renamed away, or a walk would soon have none left to use.
fn mostly_free(edit rng: Rng, seen: PlainBook, name: Str) -> Text {
  var free = Text(name)
  while seen.renamed_to(free) is not none and rng.chance(0.8) { free.add("x") }
  free
}

// One or two of a clash's models, and its setting.
fn pick_clash(edit rng: Rng, seen: PlainBook, only_ruled: Bool = false) -> (List<Int>, Text)? {
  var clashes = seen.clashes()
  clashes.retain((line, ids) => not only_ruled or ids.any(id => seen.is_ruled(id, line.setting)))
  (ids, setting) =
    try pick(edit rng, clashes.map((line, on) => (on.into_list(), copy line.setting)))
  (Set.of(one_or_two(edit rng, ids)).into_list(), setting)
}

// This favors the first, so that people often work on the same thing.
fn pick<T: Copy>(edit rng: Rng, choices: [T]) -> T? {
  if rng.chance(0.4) { choices.first() } else { rng.choice(choices) }
}

// The two may be the same, and there are none if `ids` is empty.
fn one_or_two(edit rng: Rng, ids: [Int]) -> List<Int> {
  List.filled_by(1 + rng.below(2), _ => pick(edit rng, ids)).filter_map(id => id)
}

// ## Taking a step on the server

// What the server last showed someone, and the plain book as it was then.
data Screen {
  plain: PlainBook = PlainBook {},
  models: List<ShownModel> = [],
  quirks: List<ShownQuirk> = [],
  attached: List<ShownAttachment> = [],
  sheets: Map<Int, List<Line>> = Map(),
}

fn Screen.model(self, id: Int) -> ShownModel {
  @models.first_where(it => Int(it.reference.id) == id) else panic("it isn't shown")
}

fn Screen.quirk(self, id: Int) -> ShownQuirk {
  @quirks.first_where(it => Int(it.reference.id) == id) else panic("it isn't shown")
}

fn Screen.quirks_on(self, id: Int) -> List<QuirkRef> {
  @attached.filter(it => Int(it.model.id) == id).map(it => it.quirk)
}

fn Screen.sheet(self, id: Int) -> List<Line> { @sheets.get(id) else panic("it isn't shown") }

fn Screen.line(self, id: Int, setting: Str) -> Line {
  @sheet(id).first_where(line => line.setting == setting) else panic("it isn't shown")
}

fn Screen.clash(self, ids: [Int], setting: Str) -> Seen<TickedClash> {
  Seen.of(TickedClash {
    setting,
    demands: @line(ids[0], setting).demands.map(shown => shown.bare()),
    models: ids.map(id => TickedModel {
      id: ModelId(id),
      name: @model(id).reference.name,
      ruling: @line(id, setting).ruling?.reference,
    }),
  })
}

fn Screen.join(self, old_name: Str, new_name: Text) -> SeenJoin? {
  if not @plain.has_setting(new_name) { return none }
  rulings = @plain.lapsed_by_renaming(old_name, new_name).map(((id, setting, _)) => {
    (ModelId(id), @line(id, setting).ruling?.reference.number else panic("it isn't shown"))
  })

  SeenJoin { name: new_name, rulings }
}

fn send(member: TestClient, screen: Screen, action: Action) {
  match action {
    :add_model(name) => _ = add_model(member, name)
    :edit_model(id, name, year) => {
      was = screen.model(id).details
      now = ModelDetails { ..was, name, year: year.map(it => Year(it)) }
      _ = member.send(Server.models.update(ModelId(id), Edit.of(was, now)))
    }
    :add_quirk(workaround, models) =>
      _ = add_quirk(member, "Odd", workaround, on: models.map(id => ModelId(id)))
    :edit_quirk(id, workaround) => {
      was = screen.quirk(id).details
      now = QuirkDetails { ..was, settings: settings_from(workaround) }
      _ = member.send(Server.quirks.update(QuirkId(id), Edit.of(was, now)))
    }
    :attach(quirks, models) => member.send(
      Server.attachments.add(quirks.map(id => QuirkId(id)), models.map(id => ModelId(id)))
    )
    :detach(quirk, model) => {
      shown =
        screen.attached.first_where(it => pair_of(it) == (quirk, model)) else panic("not shown")
      member.send(Server.attachments.remove(Seen.of(shown.link)))
    }
    :drop(models) =>
      member.send(Server.support.drop(Seen.of(models.map(id => screen.model(id).reference))))
    :restore(id) => member.send(Server.support.restore(Seen.of(Comeback {
      model: screen.model(id).reference,
      retired: screen.quirks_on(id).filter(quirk => quirk.is_retired),
    })))
    :retire(quirks) =>
      member.send(Server.retiring.retire(Seen.of(quirks.map(id => screen.quirk(id).reference))))
    :bring_back(id) => member.send(Server.retiring.bring_back(Seen.of(screen.quirk(id).reference)))
    :delete_model(id) => member.send(Server.deleting.delete_model(Seen.of(ModelDeletion {
      model: screen.model(id).reference,
      quirk_ids: screen.quirks_on(id).map(quirk => quirk.id),
      ruling_numbers: screen.sheet(id)
        .filter_map(line => line.standing_ruling()?.reference.number)
        .sorted(),
    })))
    :delete_quirk(id) =>
      member.send(Server.deleting.delete_quirk(Seen.of(screen.quirk(id).reference)))
    :rule(ids, setting, value) =>
      member.send(Server.rulings.rule(screen.clash(ids, setting), value, "It works"))
    :withdraw(ids, setting) => member.send(Server.rulings.withdraw(screen.clash(ids, setting)))
    :rename(name, new_name) => {
      shown = screen.quirks.filter(quirk => quirk.details.settings.any(it => it.name == name))
      seen = Seen.of(SharedSetting {
        name,
        quirk_ids: shown.map(quirk => quirk.reference.id),
        join: screen.join(name, new_name),
      })

      member.send(Server.renaming.rename(seen, new_name))
    }
  }
}

fn refusal_in(error: CallError) -> Refusal {
  if error.code == "changed_elsewhere" { return :changed }
  match error.kind {
    :forbidden => :not_a_lead
    :not_found => :gone
    :invalid => :not_allowed
    else => panic("the server failed: {error.message}")
  }
}

// ## Comparing

fn pair_of(shown: ShownAttachment) -> (Int, Int) { (Int(shown.quirk.id), Int(shown.model.id)) }

fn plain_line(line: Line) -> PlainLine {
  demands = line.demands.map(demand => (Int(demand.quirk.id), copy demand.value))
  ruling = line.ruling.map(it => (copy it.value, copy it.author, it.reference.is_lapsed))
  PlainLine { setting: line.setting, value: line.value, demands, ruling }
}

fn plain_clashes(listed: [Clash]) -> Map<PlainLine, Set<Int>> {
  found =
    Map.of(listed, clash => (plain_line(clash.line), Set.of(clash.models.map(it => Int(it.id)))))
  expect found.size == listed.size
  found
}

fn plain_entry(entry: ShownEntry) -> Text {
  var text: Text = "{entry.author} {entry.event.deed.name}"
  if entry.event.quirk is some(quirk) { text.add(" Q-{quirk.id}") }
  if entry.event.model is some(model) { text.add(" M-{model.id}") }
  text
}

// Reads the whole book, and expects it to be the plain one.
fn look(member: TestClient, plain: PlainBook) -> Screen {
  (models, quirks) = (member.send(Server.models.list()), member.send(Server.quirks.list()))
  expect models.map(it => Int(it.model.reference.id)).sorted() == plain.models.keys()
  expect quirks.map(it => Int(it.quirk.reference.id)) == plain.quirks.keys()

  var attached = List<ShownAttachment>(), sheets = Map<Int, List<Line>>()
  for listed in models {
    ShownModel { reference, details } = listed.model
    id = Int(reference.id)
    expect details.name == plain.model(id).name
      and details.year.map(it => Int(it)) == plain.model(id).year
    expect reference.is_supported == plain.is_supported(id)
    expect listed.quirk_count == plain.quirks_on(id).count(quirk => not plain.is_retired(quirk))
    expect listed.clash_count == plain.sheet(id).count(line => line.value is none)
    lines = member.send(Server.sheets.of_model(reference.id))
    expect lines.map(plain_line) == plain.sheet(id)
    sheets[id] = lines
    attached.append(member.send(Server.attachments.of_model(reference.id)))
  }

  expect attached.map(pair_of).sorted() == plain.pairs.keys().sorted()
  for listed in quirks {
    ShownQuirk { reference, details } = listed.quirk
    id = Int(reference.id)
    expect details.settings == settings_from(plain.quirk(id).workaround)
    expect reference.is_retired == plain.is_retired(id)
    expect listed.supported_count == plain.needing(id).size
    expect listed.is_attached == plain.is_attached(id)
  }

  expect_same_advice(member, plain)
  Screen {
    plain,
    models: models.map(it => it.model),
    quirks: quirks.map(it => it.quirk),
    attached,
    sheets,
  }
}

fn expect_same_advice(member: TestClient, plain: PlainBook) {
  clashes = plain.clashes()
  listed = member.send(Server.clashes.list())
  expect plain_clashes(listed) == clashes
  for clash in listed {
    for model in clash.models {
      expect clash.rulings.get(model.id)?.value
        == plain.ruling(Int(model.id), clash.line.setting)?.value
      expect clash.is_ruled_on(model.id) == plain.is_ruled(Int(model.id), clash.line.setting)
    }
  }

  expect member.send(Server.clashes.count_on_supported()) == clashes.count(
    (line, models) => models.any(
      id => plain.is_supported(id) and not plain.is_ruled(id, line.setting)
    )
  )

  outlook = member.send(Server.retiring.outlook())
  expect outlook.supported.map(it => Int(it.id)).sorted()
    == plain.models.keys().filter(id => plain.is_supported(id))
  expect outlook.needs.map(need => (Int(need.quirk.id), need.model_ids.map(id => Int(id))))
    == plain.quirks.keys().filter(id => not plain.is_retired(id)).map(id => (id, plain.needing(id)))
  expect outlook.needs.all(need => need.is_attached == plain.is_attached(Int(need.quirk.id)))
}

// The entries of one change may come in any order.
fn expect_same_history(member: TestClient, plain: PlainBook, since: Int) {
  var page = member.send(Server.history.page(:everything, ""))
  var newest = copy page.entries
  while newest.all(entry => entry.number > since) {
    page = member.send(Server.history.page(:everything, page.next else break))
    newest.extend(page.entries)
  }

  expect newest.filter(entry => entry.number > since).map(plain_entry).sorted()
    == plain.history[since..].sorted()
}

// A quirk's screen has just its own clashes, and its editor would have warned of the open ones.
fn expect_same_clashes_of(member: TestClient, plain: PlainBook, id: Int, warned: [Clash]) {
  var own = plain.clashes()
  own.retain((line, _) => line.demands.any(demand => demand.0 == id))
  expect plain_clashes(member.send(Server.clashes.of_quirk(QuirkId(id)))) == own

  // The warning lists this quirk first.
  in_order = warned.map(clash => Clash {
    ..clash,
    line: Line { ..clash.line, demands: clash.line.demands.sorted_by(it => Int(it.quirk.id)) },
  })

  var open = Map<PlainLine, Set<Int>>()
  for line, models in own {
    for model in models {
      if not plain.is_ruled(model, line.setting) { open.get_or_insert(line, Set()).add(model) }
    }
  }

  expect plain_clashes(in_order) == open
}

// Each name that was renamed away is refused, with the name that the book has for it today.
fn expect_same_former_names(member: TestClient, plain: PlainBook) {
  for name in Set.of(plain.renames.map(rename => rename.0.upper_ascii())) {
    last = plain.renamed_to(name) else continue
    today = plain.settings().first_where(it => it.lower_ascii() == last.lower_ascii()) else last
    expect add_quirk(member, "Odd", "{name}=1") fails e
      and e.message.starts_with("{name} has been renamed to {today}.")
  }
}

fn expect_same_preview(member: TestClient, plain: PlainBook, old_name: Str, new_name: Text) {
  shown = member.send(Server.renaming.preview(old_name, new_name))
  expect shown.is_join == plain.has_setting(new_name)
  expect shown.lapsing.map(it => (Int(it.model.id), copy it.setting, copy it.value)).sorted()
    == plain.lapsed_by_renaming(old_name, new_name)
      .map(((id, name, it)) => (id, copy name, copy it.value))
      .sorted()
  expect shown.disagreeing.map(it => Int(it.id)).sorted()
    == plain.torn_by_joining(old_name, new_name)
}

// What the editor holds while this is being typed, with the number that the quirk will have.
fn typed_for(plain: PlainBook, action: Action) -> (QuirkId, List<Setting>, List<ModelId>)? {
  (id, workaround, models) = match action {
    :add_quirk(workaround, models) => (plain.quirks_added + 1, workaround, copy models)
    :edit_quirk(id, workaround) =>
      (id, workaround, plain.models.keys().filter(model => plain.pairs.has((id, model))))
    else => return none
  }

  (QuirkId(id), settings_from(workaround), models.map(model => ModelId(model)))
}

fn warning_for(member: TestClient, plain: PlainBook, action: Action) -> (Int, List<Clash>)? {
  (id, settings, model_ids) = try typed_for(plain, action)
  (Int(id), member.send(Server.clashes.if_saved(id, settings, model_ids)))
}

// Returns none if the page doesn't warn of lapses before such an action.
fn lapses_for(member: TestClient, plain: PlainBook, action: Action) -> List<Lapse>? {
  match action {
    :attach(quirks, models) => member.send(
      Server.lapsing.if_attached(quirks.map(id => QuirkId(id)), models.map(id => ModelId(id)))
    )
    :detach(quirk, model) =>
      member.send(Server.lapsing.if_asking(QuirkId(quirk), [], [ModelId(model)]))
    else => {
      (id, settings, model_ids) = try typed_for(plain, action)
      member.send(Server.lapsing.if_asking(id, settings, model_ids))
    }
  }
}

fn places_in(lapses: [Lapse]) -> List<(Int, Text)> {
  lapses.flat_map(lapse => lapse.settings.map(name => (Int(lapse.model.id), copy name))).sorted()
}

// ## The walk

type Team { members: List<TestClient>, screens: List<Screen>, latest: Screen = Screen {} }

fn Team.new() -> Team {
  members = Person.all.map(who => invited(who.name, if who is :ann { :engineer } else { :lead }).0)
  Team { members, screens: members.map(_ => Screen {}) }
}

// Returns why the server refused the action, if it did.
fn Team.take_step(edit self, who: Person, action: Action) -> Refusal? {
  (member, screen) = (copy @members[Int(who)], copy @screens[Int(who)])
  var plain = copy @latest.plain
  (reasons, since) = (plain.refusals(who, screen.plain, action), plain.history.size)
  warning = warning_for(member, plain, action)
  lapses = if reasons.is_empty() { lapses_for(member, plain, action) } else { none }
  if reasons.is_empty() and action is :rename(old_name, new_name) {
    expect_same_preview(member, plain, old_name, new_name)
  }

  var refused: Refusal? = none
  _ = send(member, screen, action) catch error { refused = refusal_in(error) }
  if refused is some(reason) {
    expect reasons.has(reason)
  } else {
    expect reasons == []
    plain.apply(who, action)
    if lapses is some(named) { expect places_in(named) == plain.lapsed_since(@latest.plain) }
    if warning is some((id, warned)) { expect_same_clashes_of(member, plain, id, warned) }
    if action is :rename(_, _) { expect_same_former_names(member, plain) }
  }

  expect_same_history(member, plain, since)
  @latest = look(member, plain)
  refused
}

// How often each person looks at the book again before they act.
table chance_of_looking(who: Person) -> F64 {
  :ann => 0.5
  :lee => 0.8
  :max => 0.15
}

// Returns each kind of step that was taken, with each way that it ended.
fn walk(seed: Int, length: Int, kinds: [Kind]) -> Set<(Kind, Refusal?)> {
  var rng = random.new(seed), team = Team(), outcomes = Set<(Kind, Refusal?)>()
  for _ in 0..length {
    who = rng.choice(Person.all) else panic("there are three")
    if rng.chance(chance_of_looking(who)) { team.screens[Int(who)] = team.latest }
    kind = rng.choice(kinds) else panic("there are some")
    action = made_up(edit rng, kind, team.screens[Int(who)].plain) else continue
    outcomes.add((kind, team.take_step(who, action)))
    wait(1s)
    if rng.chance(0.02) {
      kill()
      start([])
    }
  }

  outcomes
}

test "the server does what the plain model does" (seed: Int) {
  set_time_limit(5m)
  play(() => { _ = walk(seed, 100, Kind.all) })
}

// With every kind of step as likely, few clashes last long enough to be ruled on.
const busy_kinds: List<Kind> = [
  :add_quirk, :edit_quirk, :attach, :attach, :rule, :rule, :rule, :rule, :withdraw,
]

test "the server does what the plain model does, among many rulings" (seed: Int) {
  set_time_limit(5m)
  play(() => { _ = walk(seed, 150, busy_kinds + Kind.all) })
}

test "the server does what the plain model does, among many rulings and renames" (seed: Int) {
  set_time_limit(5m)
  play(() => {
    _ = walk(seed, 150, busy_kinds + [:add_model, :rename, :rename, :rename, :detach])
  })
}

// A walk in which everything was refused, or no screen was ever out of date, would show little.
test "a long walk has every kind of step accepted, and every decision refused as out of date" {
  set_time_limit(5m)
  play(() => {
    outcomes = walk(1, 2_000, Kind.all + [:attach, :attach, :detach, :rule, :rule, :withdraw])
    expect Kind.all.filter(kind => not outcomes.has((kind, none))) == []
    expect Kind.all.filter(kind => not outcomes.has((kind, some(:changed))))
      == [:add_model, :add_quirk, :attach]
  })
}

test "a model and its workarounds come back together or not at all, even in a crash" {
  set_time_limit(5m)
  play(() => {
    (lee, _) = invited("lee", :lead)
    tv = add_model(lee, "TV")
    stall = add_quirk(lee, "Stall", "buffer=20", on: [tv])
    drop_now(lee, tv)
    retire_now(lee, stall)
    restoring = Server.support.restore(comeback_now(lee, tv))
    was_confirmed = simulate(() => not (lee.send(restoring) fails _))
    is_back = lee.send(Server.models.one(tv)).reference.is_supported
    expect is_back != is_retired(lee, stall)
    expect is_back or not was_confirmed
  })
}
