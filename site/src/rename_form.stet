// The dialog in which a lead renames a setting across the book.
import calls { Seen }
import widgets/dialog
import widgets/toasts
import ../../share/quirk { QuirkRef, SettingName }
import ../../src/joins { Preview, SeenJoin }
import ../../src/renaming { SharedSetting }
import ./attaching { model_option }
import ./layout { Field }
import ./parts { QuirkLink }

pub view RenameDialog(setting: SettingName, on.close) {
  live current = Server.renaming.quirks_with(setting)

  <dialog.Dialog aria-label="Rename a setting" on.close={on.close()}>
    <h2>"Rename " <code>{setting}</code></h2>
    if @current is some(found) {
      <RenameForm setting={setting} current={found} on.close={on.close()}/>
    }
  </dialog.Dialog>
}

// This keeps the quirks that it first showed, and its first preview of the typed name, and sends
// those. So the server refuses a rename that a colleague's change has made do more, until the lead
// has looked again.
view RenameForm(setting: SettingName, current: List<QuirkRef>, on.close) {
  var shown = current
  var typed = ""
  var previewed = Preview { new_name: "" }
  live latest = Server.renaming.preview(setting, @typed)
  live quirk_ids = @shown.map(quirk => quirk.id)
  live is_joining = @previewed.is_join and @previewed.new_name == @typed
  live have_quirks_changed = current.map(quirk => quirk.id) != @quirk_ids
  live has_preview_changed =
    @latest is some(now) and now.new_name == @previewed.new_name and now != @previewed

  task keep_first_preview {
    restart on @latest

    if @latest is some(found) and found.new_name != @previewed.new_name { @previewed = found }
  }

  fn look_again() {
    if current.is_empty() { return on.close() }
    @shown = current
    if @latest is some(found) { @previewed = found }
  }

  action send(new_name: SettingName) {
    skip if running

    join = if @is_joining { some(seen_join(@previewed)) } else { none }

    // allow(unchecked-edit): `shown` is the form's own copy, which no refresh changes.
    await Server.renaming.rename(
      Seen.of(SharedSetting { name: setting, quirk_ids: @quirk_ids, join }),
      new_name,
    )
    toasts.show("Renamed {setting} to {new_name}.", kind: :success)
    await on.close()
  }

  <form key={setting} on.submit={send(form)}>
    <Field
      label="New name"
      name="new_name"
      on.input={@typed = value}
      autocomplete="off"
      autocapitalize="off"
      spellcheck="false"
      required
      autofocus
    />
    // This is beside the warning that it renews, which then can't be out of view.
    if @have_quirks_changed or @has_preview_changed {
      <p class="alert warning" role="status">
        if @have_quirks_changed {
          "The quirks that have this setting have changed. "
        } else {
          "What this rename would do has changed. "
        }
        <button type="button" class="link" on.click={look_again()}>"Look again"</button>
      </p>
    }
    if @is_joining { <JoinWarning preview={@previewed}/> }
    <div>
      <p>
        "It will be renamed in {@shown.size.with_noun("quirk", "quirks")}, and its rulings go with it."
      </p>
      <ul class="affected">
        for quirk in @shown { <li><QuirkLink quirk={quirk}/></li> }
      </ul>
    </div>
    <footer>
      <button type="button" on.click={on.close()}>"Cancel"</button>
      <button class="primary">"Rename"</button>
    </footer>
  </form>
}

fn seen_join(preview: Preview) -> SeenJoin {
  SeenJoin { name: preview.new_name, rulings: preview.lapsing.map(it => (it.model.id, it.number)) }
}

view JoinWarning(preview: Preview) {
  <div class="alert warning join" role="status">
    <p>
      "The book already has {preview.new_name}, so the two will be one setting. That can't be undone."
    </p>
    if not preview.lapsing.is_empty() {
      <p>"{preview.lapsing.size.with_noun("ruling", "rulings")} would lapse:"</p>
      <ul class="lapsing">
        for i, ruling in preview.lapsing key i {
          <li>"{ruling.setting} on {model_option(ruling.model).label}, ruled {ruling.value}"</li>
        }
      </ul>
    }
    if not preview.disagreeing.is_empty() {
      <p>"The quirks would disagree on {preview.disagreeing.size.with_noun("model", "models")}:"</p>
      <ul class="disagreeing">
        for model in preview.disagreeing { <li>{model_option(model).label}</li> }
      </ul>
    }
  </div>
}
