// The dialog in which a lead renames a setting across the book.
import calls { Seen }
import widgets/dialog
import widgets/toasts
import ../../share/quirk { QuirkRef, SettingName }
import ../../src/quirks
import ../../src/renaming { SharedSetting }
import ./layout { Field }
import ./parts { QuirkLink }

pub view RenameDialog(setting: SettingName, on.close) {
  live current = Server.renaming.quirks_with(setting)

  <dialog.Dialog aria-label="Rename a setting" on.close={on.close()}>
    <h2>"Rename " <code>{setting}</code></h2>
    if @current is some(found) {
      <RenameForm setting={setting} current={found} on.close={on.close()}/>
    }
  </dialog.Dialog>
}

// This keeps the quirks that it first showed, and sends those. So the server refuses the rename if
// a colleague has changed which quirks have the setting, until the lead has looked again.
view RenameForm(setting: SettingName, current: List<QuirkRef>, on.close) {
  var shown = current
  var typed = ""
  live known = Server.quirks.setting_names()
  live quirk_ids = @shown.map(quirk => quirk.id)

  action send(new_name: SettingName) {
    skip if running

    // allow(unchecked-edit): `shown` is the form's own copy, which no refresh changes.
    await Server.renaming.rename(
      Seen.of(SharedSetting { name: setting, quirk_ids: @quirk_ids }),
      new_name,
    )
    toasts.show("Renamed {setting} to {new_name}.", kind: :success)
    await on.close()
  }

  <form key={setting} on.submit={send(form)}>
    <Field
      label="New name"
      name="new_name"
      on.input={@typed = value}
      autocomplete="off"
      autocapitalize="off"
      spellcheck="false"
      required
      autofocus
    />
    if @typed != setting and (@known else []).has(@typed) {
      <p class="alert warning" role="status">
        "The book already has {@typed}, so the two will be one setting. On a model that has both, a ruling on either will lapse."
      </p>
    }
    <div>
      <p>
        "It will be renamed in {@shown.size.with_noun("quirk", "quirks")}, and its rulings go with it."
      </p>
      <ul class="affected">
        for quirk in @shown { <li><QuirkLink quirk={quirk}/></li> }
      </ul>
    </div>
    if current.map(quirk => quirk.id) != @quirk_ids {
      <p class="alert warning" role="status">
        "The quirks that have this setting have changed. "
        <button
          type="button"
          class="link"
          on.click={if current.is_empty() { on.close() } else { @shown = current }}
        >
          "Look again"
        </button>
      </p>
    }
    <footer>
      <button type="button" on.click={on.close()}>"Cancel"</button>
      <button class="primary">"Rename"</button>
    </footer>
  </form>
}
