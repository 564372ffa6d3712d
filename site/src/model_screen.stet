// One device model.
import icons { Icon }
import ../../share/model { ModelId }
import ../../src/models
import ./layout { Shell }
import ./model_form { EditModelDialog }
import ./parts { SupportStatus }

view ModelScreen(id: Int) at "/models/{id}" in Shell {
  live model = await Server.models.one(ModelId(id))
  var is_editing = false

  <title>{@model.details.full_name()}</title>
  <main class="flow">
    <header>
      <hgroup>
        <h1>{@model.details.full_name()}</h1>
        <p class="facts">
          <SupportStatus is_supported={@model.is_supported}/><span>{@model.details.summary()}</span>
        </p>
      </hgroup>
      <button on.click={@is_editing = true}><Icon name={icons.pencil}/>"Edit"</button>
    </header>
    if @is_editing {
      <EditModelDialog model={@model} on.close={@is_editing = false}/>
    }
  </main>
}
