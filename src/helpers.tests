// The steps that scenes share. One whose name ends in `_now` first looks at the book, as a screen
// that has just been opened would.
//
// `Server.FILE.NAME(…)` makes the call that the page would. A client's `send` sends it and returns
// the result, or fails as it would on the page. `post_call` returns the whole reply.
import calls { Edit, Seen }
import json
import test_tabs { BrowserTab, css, role }
import server/scenarios {
  Checkpoint, TestClient, anonymous, as_user, becomes_true, checkpoint, last_as_reply,
}
import ../share/model { ModelDetails, ModelId, ModelRef, Year }
import ../share/quirk { QuirkDetails, QuirkId, QuirkRef, Setting }
import ../share/sheet { Line }
import ../share/sheet_file
import ./account
import ./attachments { Link }
import ./history { ShownEntry, Topic }
import ./joins { SeenJoin }
import ./models
import ./people
import ./quirks { NewQuirk }
import ./renaming { SharedSetting }
import ./reset
import ./retiring
import ./roles { Role }
import ./rulings { TickedClash, TickedModel }
import ./sheets
import ./support { Comeback }

// ## People

// The settings in `play` add an admin, who is `signed_in("admin")`.
pub fn signed_in(name: Str) -> TestClient {
  signing_in = Server.account.sign_in("{name}@example.com", "a-password")
  as_user(name).with_login(anonymous().post_call(signing_in))
}

// Returns someone whom the admin has invited, and their account's id.
pub fn invited(name: Str, role: Role = :engineer) -> (TestClient, Text) {
  (admin, since) = (signed_in("admin"), checkpoint())
  admin.send(Server.people.invite(name, "{name}@example.com", role))
  anonymous().send(Server.reset.set_password(mailed_code(name, since), "a-password"))
  (signed_in(name), id_of(admin, name))
}

// Returns an engineer whom the admin has invited.
pub fn joined(name: Str) -> TestClient { invited(name).0 }

pub fn id_of(staff: TestClient, name: Str) -> Text {
  everyone = staff.send(Server.people.list())
  copy (everyone.first_where(it => it.email == "{name}@example.com") else panic("not listed")).id
}

// Returns the code that ends the link in the newest mail to them.
pub fn mailed_code(name: Str, since: Checkpoint) -> Text {
  to_them: Text = "MAIL {name.lower_ascii()}@example.com"
  expect becomes_true(20s, () => not since.outgoing_calls(to_them).is_empty())
  line = copy last_as_reply(since.outgoing_calls(to_them)).body.lines()[0]
  Text(line.cut('#').1 else panic("the mail has no link"))
}

// ## Models

pub fn add_model(member: TestClient, name: Str) -> ModelId {
  member.send(Server.models.add(ModelDetails { maker: "Acme", name }))
}

// Edits something that a ModelRef doesn't show, so only its revision tells that it has changed.
pub fn set_year(member: TestClient, id: ModelId, year: Year) {
  was = member.send(Server.models.one(id)).details
  _ = member.send(Server.models.update(id, Edit.of(was, ModelDetails { ..was, year })))
}

pub fn model_now(member: TestClient, id: ModelId) -> ModelRef {
  member.send(Server.models.one(id)).reference
}

pub fn drop_now(member: TestClient, id: ModelId) {
  member.send(Server.support.drop(Seen.of([model_now(member, id)])))
}

pub fn comeback_now(member: TestClient, id: ModelId) -> Seen<Comeback> {
  attached = member.send(Server.attachments.of_model(id)).map(it => it.quirk)
  Seen.of(Comeback { model: model_now(member, id), retired: attached.filter(it => it.is_retired) })
}

// ## Quirks

// Reads settings such as "buffer=20 hdr=off".
pub fn settings_from(text: Str) -> List<Setting> {
  var settings = List<Setting>()
  for word in text.words() {
    (name, value) = word.cut('=')
    settings.push(Setting { row: settings.size, name, value: value else panic("no value") })
  }

  settings
}

pub fn add_quirk(member: TestClient, title: Str, settings: Str, on: List<ModelId> = []) -> QuirkId {
  add_described(member, QuirkDetails { title, settings: settings_from(settings) }, on: on)
}

pub fn add_described(member: TestClient, details: QuirkDetails, on: List<ModelId> = []) -> QuirkId {
  member.send(Server.quirks.add(NewQuirk { details, model_ids: on }))
}

pub fn set_workaround(member: TestClient, id: QuirkId, settings: Str) {
  was = member.send(Server.quirks.one(id)).details
  now = QuirkDetails { ..was, settings: settings_from(settings) }
  _ = member.send(Server.quirks.update(id, Edit.of(was, now)))
}

// Every quirk's workaround, oldest first.
pub fn workarounds(member: TestClient) -> List<Text> {
  member.send(Server.quirks.list()).map(listed => {
    listed.quirk.details.settings.map(it => Text("{it.name}={it.value}")).join(" ")
  })
}

pub fn link_between(member: TestClient, quirk_id: QuirkId, model_id: ModelId) -> Link {
  attached = member.send(Server.attachments.of_quirk(quirk_id))
  attached.first_where(it => it.model.id == model_id)?.link else panic("it isn't attached")
}

pub fn quirk_now(member: TestClient, id: QuirkId) -> QuirkRef {
  member.send(Server.quirks.one(id)).reference
}

pub fn is_retired(member: TestClient, id: QuirkId) -> Bool { quirk_now(member, id).is_retired }

pub fn retire_now(member: TestClient, id: QuirkId) {
  member.send(Server.retiring.retire(Seen.of([quirk_now(member, id)])))
}

// ## Sheets and rulings

// A model's sheet, as in "buffer=? hdr=off", where ? is a clash.
pub fn sheet_text(member: TestClient, id: ModelId) -> Text {
  lines = member.send(Server.sheets.of_model(id))
  lines.map(line => "{line.setting}={line.value else "?"}").join(" ")
}

pub fn file_of(member: TestClient, id: ModelId) -> Text {
  sheet_file.to_json(model_now(member, id).name, member.send(Server.sheets.of_model(id)))
}

pub fn line_now(member: TestClient, id: ModelId, setting: Str = "buffer") -> Line {
  lines = member.send(Server.sheets.of_model(id))
  lines.first_where(line => line.setting == setting) else panic("it isn't on the sheet")
}

pub fn clash_now(member: TestClient, ids: [ModelId], setting: Str = "buffer") -> Seen<TickedClash> {
  Seen.of(TickedClash {
    setting,
    demands: line_now(member, ids[0], setting: setting).demands.map(shown => shown.bare()),
    models: ids.map(id => TickedModel {
      id,
      name: model_now(member, id).name,
      ruling: line_now(member, id, setting: setting).ruling?.reference,
    }),
  })
}

pub fn rule_now(member: TestClient, ids: [ModelId], value: Str, setting: Str = "buffer") {
  member.send(
    Server.rulings.rule(clash_now(member, ids, setting: setting), value, "Soak test passed")
  )
}

pub fn withdraw_now(member: TestClient, ids: [ModelId]) {
  member.send(Server.rulings.withdraw(clash_now(member, ids)))
}

// ## Renames

pub fn setting_now(member: TestClient, name: Str) -> Seen<SharedSetting> {
  shown = member.send(Server.renaming.quirks_with(name))
  Seen.of(SharedSetting { name, quirk_ids: shown.map(quirk => quirk.id) })
}

// What the dialog would send, once the new name has been typed.
pub fn previewed_now(member: TestClient, old_name: Str, new_name: Str) -> Seen<SharedSetting> {
  shown = member.send(Server.renaming.preview(old_name, new_name))
  join = SeenJoin { name: new_name, rulings: shown.lapsing.map(it => (it.model.id, it.number)) }
  Seen.of(SharedSetting {
    ..setting_now(member, old_name).value,
    join: if shown.is_join { some(join) } else { none },
  })
}

pub fn rename_now(member: TestClient, old_name: Str, new_name: Str) {
  member.send(Server.renaming.rename(previewed_now(member, old_name, new_name), new_name))
}

// ## The history

// The latest page of a history, oldest first, as in "lee renamed retyr → retry".
pub fn history_of(member: TestClient, topic: Topic) -> List<Text> {
  entries_of(member, topic).map(entry_text)
}

// Just what a model's history says of rulings.
pub fn ruling_history(member: TestClient, id: ModelId) -> List<Text> {
  entries_of(member, :model(id))
    .filter(entry => entry.event.deed is :ruled | :replaced | :withdrew | :lapsed)
    .map(entry_text)
}

fn entries_of(member: TestClient, topic: Topic) -> List<ShownEntry> {
  member.send(Server.history.page(topic, "")).entries.reversed()
}

fn entry_text(entry: ShownEntry) -> Text {
  "{entry.author} {entry.event.deed.name} {entry.event.details.join(", ")}"
}

// ## The page

pub fn sign_in_by_form(tab: BrowserTab, name: Str, password: Str) {
  tab.type("Email", "{name}@example.com")
  tab.type("Password", password)
  tab.click("Sign in")
}

pub fn pick(tab: BrowserTab, field: Str, option: Str) {
  tab.type(field, option)
  tab.click(role(:option, name: option))
}

// Downloads the sheet that's on the screen, and returns one part of the file without its spaces.
pub fn downloaded(tab: BrowserTab, part: Str) -> Text {
  tab.click("Download")
  file = json.parse((tab.downloads().last() else panic("nothing came")).text())
  file.at(part).json().utf8_lossy().words().list().join("")
}

pub fn cards(tab: BrowserTab) -> List<Text> { tab.texts(css(".clash")) }

pub fn open_cards(tab: BrowserTab) -> List<Text> { tab.texts(css(".clash:not(.ruled)")) }

// Leaves out when each ruling was made.
pub fn ruled_cards(tab: BrowserTab) -> List<Text> {
  var texts = tab.texts(css(".clash.ruled"))
  for when in tab.texts(css(".ruled time")) {
    texts = texts.map(text => text.replace(", {when}", ""))
  }

  texts
}
