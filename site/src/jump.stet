// The palette that goes straight to a model or a quirk.
import router
import widgets/shortcuts { Command, Palette }
import ../../share/model { ModelId }
import ../../share/quirk { QuirkId }
import ../../src/models
import ../../src/quirks
import ./parts { model_path, quirk_path }

type Place = model(ModelId) | quirk(QuirkId)

pub view JumpPalette(on.close) {
  live all_models = Server.models.choices()
  live all_quirks = Server.quirks.choices()
  live commands = (@all_models else []).map(model => Command {
    id: Place.model(model.id),
    label: model.name,
  })
    + (@all_quirks else []).map(quirk => Command {
      id: Place.quirk(quirk.id),
      label: quirk.label(),
    })

  <Palette commands={@commands} on.run={router.push(path_of(value))} on.close={on.close()}/>
}

fn path_of(place: Place) -> Href {
  match place {
    :model(id) => model_path(id)
    :quirk(id) => quirk_path(id)
  }
}
