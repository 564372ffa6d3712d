// The dialog in which a lead rules on a clash, or withdraws its rulings.
import calls { Seen }
import editing { Draft }
import widgets/dialog
import ../../share/clash { Clash }
import ../../share/model { ModelId, ModelRef }
import ../../share/quirk { SettingValue }
import ../../share/ruling { Reason }
import ../../src/rulings { TickedClash, TickedModel }
import ./attaching { model_option }
import ./layout { Field }
import ./sheet_view { Demands, RulingNote }

pub table Purpose | label: Str {
  rule            | "Rule"
  replace         | "Replace"
  withdraw        | "Withdraw"
}

// What a lead has opened the dialog for.
pub data Intent { purpose: Purpose, clash: Clash }

// The models that the pressed button was beside.
fn Intent.models(self) -> List<ModelRef> {
  if @purpose is :rule { @clash.open_models() } else { @clash.ruled_models() }
}

// A model starts out ticked only if there was no choice.
fn Intent.first_ticks(self) -> List<ModelId> {
  if @models() is [only] { [only.id] } else { [] }
}

pub view RulingButtons(clash: Clash, is_ruled: Bool, on.open: Intent) {
  <div class="row ruling-buttons" tabindex="-1">
    for purpose in Purpose.all if (purpose is :rule) != is_ruled {
      <button
        class="small"
        aria-label="{purpose.label} {if is_ruled { "the ruling " } else { "" }}on {clash.line.setting}"
        on.click={on.open(Intent { purpose, clash })}
      >
        "{purpose.label}…"
      </button>
    }
  </div>
}

// This keeps the clash as it was when the dialog opened, and sends that. So the server refuses the
// decision if a colleague has changed it since, even once the screen behind has their change.
pub view RulingDialog(intent: Intent, current: [Clash], on.close) {
  var shown = intent.clash
  live is_current = current.any(
    clash => ticked_in(clash, @shown.models) == ticked_in(@shown, @shown.models)
      and @shown.models.all(model => clash.has_model(model.id))
  )

  // The clash may have split, so this follows the first of its models that still has one.
  fn look_again() {
    alike = current.filter(clash => clash.line.setting == @shown.line.setting)
    for model in intent.models() {
      if alike.first_where(clash => clash.has_model(model.id)) is some(found) {
        @shown = found
        return
      }
    }

    on.close()
  }

  <dialog.Dialog aria-label="Ruling" on.close={on.close()}>
    <h2>
      if intent.purpose is :withdraw { "Withdraw the ruling on " } else { "Rule on " }
      <code>{@shown.line.setting}</code>
    </h2>
    <div class="stack" tabindex="-1">
      <Demands demands={@shown.line.demands}/>
      if not @is_current {
        <p class="alert warning" role="status">
          "This clash has changed since you opened it. "
          <button type="button" class="link" on.click={look_again()}>"Look again"</button>
        </p>
      }
      if intent.purpose is :withdraw {
        <WithdrawForm clash={@shown} first_ticks={intent.first_ticks()} on.close={on.close()}/>
      } else {
        <RuleForm clash={@shown} intent={intent} on.close={on.close()}/>
      }
    </div>
  </dialog.Dialog>
}

fn ticked_in(clash: Clash, models: [ModelRef]) -> TickedClash {
  TickedClash {
    setting: clash.line.setting,
    demands: clash.line.demands.map(shown => shown.bare()),
    models: models.map(model => TickedModel {
      id: model.id,
      name: model.name,
      ruling: clash.rulings.get(model.id)?.reference,
    }),
  }
}

data Verdict { value: SettingValue, reason: Reason, model_ids: List<ModelId> = [] }

view RuleForm(clash: Clash, intent: Intent, on.close) {
  var draft = Draft<Verdict>.blank().preset((edit new) => {
    new.model_ids.set(intent.first_ticks())
    if intent.first_ticks() is [id] and intent.clash.rulings.get(id) is some(earlier) {
      new.value.set(earlier.value)
      new.reason.set(earlier.reason)
    }
  })

  action send(verdict: Verdict) {
    skip if running

    ticked = clash.models.filter(model => verdict.model_ids.has(model.id))

    // allow(unchecked-edit): `clash` is the dialog's own copy, which no refresh changes.
    await Server.rulings.rule(Seen.of(ticked_in(clash, ticked)), verdict.value, verdict.reason)
    await on.close()
  }

  <form edits={edit @draft} key={clash.line.setting} on.submit={send(form)}>
    <Field
      label="Value"
      value={edit @draft.value}
      autocapitalize="off"
      spellcheck="false"
      required
      autofocus
    />
    <div>
      <label>
        "Reason"
        <textarea
          value={edit @draft.reason}
          placeholder="Why this value suits these models"
          required
        ></textarea>
      </label>
    </div>
    <ModelTicks
      clash={clash}
      models={clash.models}
      ticked={@draft.model_ids.value() else []}
      on.change={@draft.model_ids.set(value)}
    />
    <footer>
      <button type="button" on.click={on.close()}>"Cancel"</button>
      <button class="primary">"Save the ruling"</button>
    </footer>
  </form>
}

view WithdrawForm(clash: Clash, first_ticks: List<ModelId>, on.close) {
  var model_ids = first_ticks

  <form
    on.submit={
      ticked = clash.ruled_models().filter(model => @model_ids.has(model.id))
      // allow(unchecked-edit): `clash` is the dialog's own copy, which no refresh changes.
      await Server.rulings.withdraw(Seen.of(ticked_in(clash, ticked)))
      on.close()
    }
  >
    <ModelTicks
      clash={clash}
      models={clash.ruled_models()}
      ticked={@model_ids}
      on.change={@model_ids = value}
    />
    <p class="muted">"The clash will be open again, and the setting will have no value."</p>
    <footer>
      <button type="button" on.click={on.close()}>"Cancel"</button>
      <button class="danger">"Withdraw"</button>
    </footer>
  </form>
}

// Each model is shown with its ruling, which is what would be replaced or withdrawn.
view ModelTicks(clash: Clash, models: [ModelRef], ticked: List<ModelId>, on.change: List<ModelId>) {
  <fieldset class="ticks">
    <legend>"Models"</legend>
    for model in models {
      <label>
        <input
          type="checkbox"
          checked={ticked.has(model.id)}
          on.change={on.change(
            if checked { ticked + [model.id] } else { ticked.filter(id => id != model.id) }
          )}
        />
        {model_option(model).label}
      </label>
      if clash.rulings.get(model.id) is some(ruling) { <RulingNote ruling={ruling}/> }
    }
  </fieldset>
}
