// Small pieces that several screens draw.
import ../../share/model { ModelId }
import ../../share/quirk { Area, QuirkId, Setting }

pub fn quirk_path(id: QuirkId) -> Href { "/quirks/{Int(id)}" }
pub fn model_path(id: ModelId) -> Href { "/models/{Int(id)}" }

pub view SupportStatus(is_supported: Bool) {
  <span class="status" class.success={is_supported}>
    if is_supported { "Supported" } else { "Dropped" }
  </span>
}

pub view AreaBadge(area: Area) { <span class="badge {area_hue(area)}">{area.label}</span> }

table area_hue(area: Area) -> Literal {
  :buffering     => "hue-1"
  :video         => "hue-2"
  :audio         => "hue-3"
  :drm           => "hue-4"
  :subtitles     => "hue-5"
  :live_streams  => "hue-6"
  :ads or :other => ""
}

pub view Workaround(settings: [Setting]) {
  <ul class="workaround">
    for setting in settings {
      <li><code>{setting.name}</code>" = "<code class="value">{setting.value}</code></li>
    }
  </ul>
}
