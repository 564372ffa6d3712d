// One disagreement, which may be open on some models and ruled on others.
import ./model { ModelId, ModelRef }
import ./ruling { ShownRuling }
import ./sheet { Line }

// `line` is what each model's sheet would have if nobody had ruled. `rulings` includes lapsed ones.
pub data Clash { line: Line, models: List<ModelRef>, rulings: Map<ModelId, ShownRuling> = Map() }

pub fn Clash.has_model(self, id: ModelId) -> Bool { @models.any(model => model.id == id) }

pub fn Clash.is_ruled_on(self, id: ModelId) -> Bool { @rulings.get(id)?.stands() == true }

pub fn Clash.open_models(self) -> List<ModelRef> {
  @models.filter(model => not @is_ruled_on(model.id))
}

pub fn Clash.ruled_models(self) -> List<ModelRef> {
  @models.filter(model => @is_ruled_on(model.id))
}

// Whether it's open on a supported model, which is when it's counted.
pub fn Clash.is_pressing(self) -> Bool {
  @models.any(model => model.is_supported and not @is_ruled_on(model.id))
}
