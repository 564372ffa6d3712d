// The screens that describe a new quirk, and edit one.
import calls
import drafts
import editing { Draft }
import icons { Icon }
import router
import widgets/combobox { Option }
import ../../share/model { ModelId }
import ../../share/quirk { Area, QuirkDetails, QuirkId, Setting, max_settings, quirk_number }
import ../../src/attachments
import ../../src/clashes
import ../../src/models
import ../../src/quirks
import ./attaching { Picker, ids_in, model_option }
import ./clash_cards { ClashCards }
import ./layout { Field, Shell }
import ./parts { quirk_path }

// Quirks are numbered from 1, so this stands for the one that's being described.
const unsaved_id = QuirkId(0)

// A model's screen passes its id as `model`, so that the quirk starts out attached to it.
view NewQuirkScreen(model: Int? = none) at "/quirks/new" in Shell {
  live all = await Server.models.choices()
  var chosen: List<Option> = @all.filter(it => model == Int(it.id)).map(model_option)
  live model_ids = ids_in(@chosen).map(id => ModelId(id))
  var draft = Draft<QuirkDetails>.blank().preset((edit new) => new.settings.add().row.set(0))

  <title>"New quirk"</title>
  <main class="flow narrow">
    <h1>"New quirk"</h1>
    <form
      edits={edit @draft}
      key={0}
      on.submit={
        id = await Server.quirks.add(@model_ids, form)
        router.push(quirk_path(id))
      }
    >
      <QuirkFields quirk={edit @draft}/>
      <fieldset>
        <legend>"Models that have it"</legend>
        <Picker label="Find models" options={@all.map(model_option)} chosen={edit @chosen}/>
      </fieldset>
      <ClashWarning id={unsaved_id} quirk={@draft} model_ids={@model_ids}/>
      <drafts.Autosave name="new quirk"/>
      <footer>
        <button
          type="button"
          on.click={
            form.reset()
            router.push("/quirks")
          }
        >
          "Cancel"
        </button>
        <button class="primary">"Add to the book"</button>
      </footer>
    </form>
  </main>
}

view EditQuirkScreen(id: Int) at "/quirks/{id}/edit" in Shell {
  live quirk = await Server.quirks.one(QuirkId(id))
  live attached = await Server.attachments.of_quirk(QuirkId(id))
  live quirk_id = QuirkId(id)
  var draft = Draft.of(@quirk.details)

  <title>"Edit {quirk_number(@quirk_id)}"</title>
  <main class="flow narrow">
    <h1>"Edit {quirk_number(@quirk_id)}"</h1>
    <form
      edits={edit @draft}
      key={id}
      on.submit={
        await Server.quirks.update(@quirk_id, form)
        router.push(quirk_path(@quirk_id))
      }
    >
      <QuirkFields quirk={edit @draft}/>
      <ClashWarning id={@quirk_id} quirk={@draft} model_ids={@attached.map(it => it.model.id)}/>
      <drafts.Autosave name="quirk"/>
      <footer>
        <button
          type="button"
          on.click={
            form.reset()
            router.push(quirk_path(@quirk_id))
          }
        >
          "Cancel"
        </button>
        <button class="primary">"Save"</button>
      </footer>
    </form>
  </main>
}

// A clash doesn't stop the save, since both quirks may be real.
view ClashWarning(id: QuirkId, quirk: Draft<QuirkDetails>, model_ids: List<ModelId>) {
  live settings = quirk.settings.filter_map(setting => setting.value())
  live latest = Server.clashes.if_saved(id, @settings, model_ids)
  live found = calls.keep_previous(@latest)

  if @found.value is some(expected) and not expected.is_empty() {
    <p class="alert warning" role="status">
      "This workaround would be in {expected.size.with_noun("clash", "clashes")}. You can still save it, and the sheets will show both sides."
    </p>
    <ClashCards found={expected} this_quirk={id}/>
  }
}

view QuirkFields(edit quirk: Draft<QuirkDetails>) {
  <Field
    label="Title"
    value={edit @quirk.title}
    placeholder="Picture freezes after an ad break"
    required
    autofocus
  />
  <div class="field-pair">
    <label>
      "Area"
      <select value={edit @quirk.area}>
        for area in Area.all { <option value={area.name}>{area.label}</option> }
      </select>
    </label>
    <Field label="Ticket" value={edit @quirk.ticket} placeholder="PLAY-1234"/>
  </div>
  <div>
    <label>
      "What happens"
      <textarea
        value={edit @quirk.description}
        placeholder="What viewers see, how to reproduce it, and why the workaround helps"
      ></textarea>
    </label>
  </div>
  <fieldset>
    <legend>"Workaround"</legend>
    for i, setting in @quirk.settings {
      <SettingFields
        setting={edit @quirk.settings[i]}
        number={i + 1}
        may_remove={@quirk.settings.size > 1}
        on.remove={_ = @quirk.settings.remove(i)}
      />
    }
    <div>
      <button
        type="button"
        class="small"
        disabled={@quirk.settings.size >= max_settings}
        on.click={@quirk.settings.add().row.set(Random.below(1 << 50))}
      >
        <Icon name={icons.plus}/>"Add a setting"
      </button>
    </div>
  </fieldset>
}

view SettingFields(edit setting: Draft<Setting>, number: Int, may_remove: Bool, on.remove) {
  <div class="setting-row">
    <div>
      <input
        aria-label="Setting {number}"
        value={edit @setting.name}
        placeholder="Setting"
        autocapitalize="off"
        spellcheck="false"
        required
      />
    </div>
    <span class="muted">"="</span>
    <div>
      <input
        aria-label="Value {number}"
        value={edit @setting.value}
        placeholder="Value"
        autocapitalize="off"
        spellcheck="false"
        required
      />
    </div>
    <button
      type="button"
      class="ghost icon"
      aria-label="Remove setting {number}"
      disabled={not may_remove}
      on.click={on.remove()}
    >
      <Icon name={icons.x}/>
    </button>
  </div>
}
