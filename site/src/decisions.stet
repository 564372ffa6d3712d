// The buttons that drop, retire and delete things. Each asks first, and sends what the person was
// shown, so that the server can refuse if that has changed.
import calls
import router
import widgets/dialog
import widgets/toasts
import ../../share/model { ModelRef }
import ../../share/quirk { QuirkRef, quirk_number }
import ../../src/deleting { ModelDeletion }
import ../../src/retiring
import ../../src/support { Comeback }

pub view RetireButton(quirks: List<QuirkRef>, children: view(), ...button) {
  live decision = calls.deciding_on(quirks)

  <button
    on.click={
      (seen, numbers) =
        (copy @decision.seen, quirks.map(quirk => quirk_number(quirk.id)).join(", "))
      titles = quirks.map(quirk => "“{quirk.title}”").join(", ")
      detail = "{titles} will leave every sheet. Anyone can bring a workaround back."
      if not await dialog.confirm("Retire {numbers}?", detail: detail, accept: "Retire") { return }
      await Server.retiring.retire(seen)
      toasts.show("Retired {numbers}.", kind: :success)
    }
    ...
  >
    children()
  </button>
}

pub view BringBackButton(quirk: QuirkRef) {
  live decision = calls.deciding_on(quirk)

  <button on.click={await Server.retiring.bring_back(@decision.seen)}>"Bring it back"</button>
}

pub view DropButton(models: List<ModelRef>, on.dropped, children: view(), ...button) {
  live decision = calls.deciding_on(models)

  <button
    on.click={
      (seen, names) = (copy @decision.seen, models.map(model => model.name).join(", "))
      detail = "Nothing is retired yet, and you can support a model again later."
      if not await dialog.confirm(
        "Drop {names}?",
        detail: detail,
        accept: "Drop",
        is_destructive: true,
      ) {
        return
      }
      await Server.support.drop(seen)
      await on.dropped()
    }
    ...
  >
    children()
  </button>
}

pub view RestoreButton(comeback: Comeback) {
  live decision = calls.deciding_on(comeback)

  <button
    on.click={
      seen = copy @decision.seen
      if await dialog.confirm(
        "Support {comeback.model.name} again?",
        detail: consequences(comeback),
        accept: "Support it",
      ) {
        await Server.support.restore(seen)
      }
    }
  >
    "Support again"
  </button>
}

fn consequences(comeback: Comeback) -> Text {
  // An older book may have had a quirk deleted while this model still had it.
  caution = "Any that was deleted won't come back, and is named in this model's history."
  if comeback.retired.is_empty() {
    return "It has no retired workaround to bring back. {caution}"
  }

  labels = comeback.retired.map(quirk => quirk.label()).join("; ")
  "These retired workarounds will come back into use, so check that the player still has them: {labels}. {caution}"
}

pub view DeleteModelButton(deletion: ModelDeletion) {
  live decision = calls.deciding_on(deletion)

  <button
    class="ghost danger"
    on.click={
      seen = copy @decision.seen
      detail = "Its attachments and rulings go too, and only the history will mention it."
      if not await confirm_deleting(deletion.model.name, detail) { return }
      await Server.deleting.delete_model(seen)
      router.replace("/models")
    }
  >
    "Delete…"
  </button>
}

pub view DeleteQuirkButton(quirk: QuirkRef) {
  live decision = calls.deciding_on(quirk)

  <button
    class="ghost danger"
    on.click={
      seen = copy @decision.seen
      detail = "Only the history will mention it."
      if not await confirm_deleting(quirk_number(quirk.id), detail) { return }
      await Server.deleting.delete_quirk(seen)
      router.replace("/quirks")
    }
  >
    "Delete…"
  </button>
}

fn confirm_deleting(name: Str, detail: Str) -> Bool {
  await dialog.confirm(
    "Delete {name}?",
    detail: "This can't be undone. {detail}",
    accept: "Delete for good",
    is_destructive: true,
  )
}
