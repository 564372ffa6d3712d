// The screens that describe a new quirk, and edit one.
import drafts
import editing { Draft }
import router
import widgets/combobox { Option }
import ../../share/model { ModelId, ModelRef }
import ../../share/quirk { QuirkId, quirk_number }
import ../../src/attachments
import ../../src/models
import ../../src/quirks { NewQuirk }
import ./attaching { Picker, ids_in, model_option }
import ./layout { Shell }
import ./parts { quirk_path }
import ./quirk_fields { QuirkFields }
import ./warnings { EditorWarnings, declines_lapses }

// Quirks are numbered from 1, so this stands for the one that's being described.
const unsaved_id = QuirkId(0)

// A model's screen passes its id as `model`, so that the quirk starts out attached to it.
view NewQuirkScreen(model: Int? = none) at "/quirks/new" in Shell {
  live all = await Server.models.choices()
  var draft = Draft<NewQuirk>.blank().preset((edit new) => {
    new.details.settings.add().row.set(0)
    new.model_ids.set(@all.map(it => it.id).filter(id => model == Int(id)))
  })

  live model_ids = @draft.model_ids.value() else []

  <title>"New quirk"</title>
  <main class="flow narrow">
    <h1>"New quirk"</h1>
    <form
      edits={edit @draft}
      key={0}
      on.submit={
        if await declines_lapses(unsaved_id, @draft.details, @model_ids) { return }
        id = await Server.quirks.add(form)
        router.push(quirk_path(id))
      }
    >
      <QuirkFields quirk={edit @draft.details}/>
      <fieldset>
        <legend>"Models that have it"</legend>
        <Picker
          label="Find models"
          options={@all.map(model_option)}
          chosen={@model_ids.map(id => chosen_option(@all, id))}
          on.change={@draft.model_ids.set(ids_in(value).map(id => ModelId(id)))}
        />
      </fieldset>
      <EditorWarnings id={unsaved_id} quirk={@draft.details} model_ids={@model_ids}/>
      <drafts.Autosave name="new quirk"/>
      <footer>
        <button
          type="button"
          on.click={
            form.reset()
            router.push("/quirks")
          }
        >
          "Cancel"
        </button>
        <button class="primary">"Add to the book"</button>
      </footer>
    </form>
  </main>
}

// A draft can outlast one of its models, which then has to be shown so that it can be removed.
fn chosen_option(all: [ModelRef], id: ModelId) -> Option {
  all.first_where(model => model.id == id).map(model_option)
    else Option { value: "{Int(id)}", label: "A deleted model" }
}

view EditQuirkScreen(id: Int) at "/quirks/{id}/edit" in Shell {
  live quirk = await Server.quirks.one(QuirkId(id))
  live attached = await Server.attachments.of_quirk(QuirkId(id))
  live quirk_id = QuirkId(id)
  var draft = Draft.of(@quirk.details)
  live model_ids = @attached.map(it => it.model.id)

  <title>"Edit {quirk_number(@quirk_id)}"</title>
  <main class="flow narrow">
    <h1>"Edit {quirk_number(@quirk_id)}"</h1>
    <form
      edits={edit @draft}
      key={id}
      on.submit={
        // The screen may not have heard yet of a model that a colleague has attached.
        latest = await Server.attachments.of_quirk(@quirk_id)
        if await declines_lapses(@quirk_id, @draft, latest.map(it => it.model.id)) { return }
        await Server.quirks.update(@quirk_id, form)
        router.push(quirk_path(@quirk_id))
      }
    >
      <QuirkFields quirk={edit @draft}/>
      <EditorWarnings id={@quirk_id} quirk={@draft} model_ids={@model_ids}/>
      <drafts.Autosave name="quirk"/>
      <footer>
        <button
          type="button"
          on.click={
            form.reset()
            router.push(quirk_path(@quirk_id))
          }
        >
          "Cancel"
        </button>
        <button class="primary">"Save"</button>
      </footer>
    </form>
  </main>
}
