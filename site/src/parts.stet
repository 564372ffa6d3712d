// Small pieces that several screens draw.
import ../../share/model { ModelId }

pub fn model_path(id: ModelId) -> Href { "/models/{Int(id)}" }

pub view SupportStatus(is_supported: Bool) {
  <span class="status" class.success={is_supported}>
    if is_supported { "Supported" } else { "Dropped" }
  </span>
}
