// The dialogs that add a model and edit one.
import editing { Draft }
import router
import widgets/dialog
import ../../share/model { Kind, ModelDetails }
import ../../src/models { ShownModel }
import ./layout { Field }
import ./parts { model_path }

pub view NewModelDialog(on.close) {
  var draft = Draft<ModelDetails>.blank()

  <dialog.Dialog aria-label="New model" on.close={on.close()}>
    <h2>"New model"</h2>
    <form
      edits={edit @draft}
      key={0}
      on.submit={
        id = await Server.models.add(form)
        router.push(model_path(id))
      }
    >
      <ModelFields model={edit @draft}/>
      <footer>
        <button type="button" on.click={on.close()}>"Cancel"</button>
        <button class="primary">"Add to the book"</button>
      </footer>
    </form>
  </dialog.Dialog>
}

pub view EditModelDialog(model: ShownModel, on.close) {
  var draft = Draft.of(model.details)

  <dialog.Dialog aria-label="Edit model" on.close={on.close()}>
    <h2>"Edit model"</h2>
    <form
      edits={edit @draft}
      key={Int(model.reference.id)}
      on.submit={
        await Server.models.update(model.reference.id, form)
        on.close()
      }
    >
      <ModelFields model={edit @draft}/>
      <footer>
        <button type="button" on.click={on.close()}>"Cancel"</button>
        <button class="primary">"Save"</button>
      </footer>
    </form>
  </dialog.Dialog>
}

view ModelFields(edit model: Draft<ModelDetails>) {
  <div class="field-pair">
    <Field label="Maker" value={edit @model.maker} placeholder="Samsung" required autofocus/>
    <Field label="Name" value={edit @model.name} placeholder="NU7100" required/>
    <Field label="Platform" value={edit @model.platform} placeholder="Tizen 4.0"/>
    <Field label="Year" value={edit @model.year} inputmode="numeric" placeholder="2018"/>
  </div>
  <label>
    "Kind"
    <select value={edit @model.kind}>
      for kind in Kind.all { <option value={kind.name}>{kind.label}</option> }
    </select>
  </label>
}
