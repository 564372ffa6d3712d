// Small pieces that several screens draw.
import ../../share/model { ModelId, ModelRef }
import ../../share/quirk { Area, QuirkId, QuirkRef, Setting, SettingName, quirk_number }

pub fn quirk_path(id: QuirkId) -> Href { "/quirks/{Int(id)}" }
pub fn model_path(id: ModelId) -> Href { "/models/{Int(id)}" }

pub view ModelLink(model: ModelRef) {
  <a class="reference" class.past={not model.is_supported} href={model_path(model.id)}>
    {model.name}
    if not model.is_supported { <span class="muted">" (dropped)"</span> }
  </a>
}

const models_at_first = 6

pub view ModelLinks(models: [ModelRef]) {
  var shows_all = false

  for i, model in models if @shows_all or i < models_at_first {
    if i > 0 { ", " }
    <ModelLink model={model}/>
  }
  if not @shows_all and models.size > models_at_first {
    " and "
    <button type="button" class="link" on.click={@shows_all = true}>
      "{models.size - models_at_first} more"
    </button>
  }
}

pub view QuirkLink(quirk: QuirkRef) {
  <a class="reference" class.past={quirk.is_retired} href={quirk_path(quirk.id)}>
    <span class="quirk-number">{quirk_number(quirk.id)}</span>" {quirk.title}"
    if quirk.is_retired { <span class="muted">" (retired)"</span> }
  </a>
}

pub view SupportStatus(is_supported: Bool) {
  <span class="status" class.success={is_supported}>
    if is_supported { "Supported" } else { "Dropped" }
  </span>
}

pub view AreaBadge(area: Area) { <span class="badge {area_hue(area)}">{area.label}</span> }

table area_hue(area: Area) -> Literal {
  :buffering     => "hue-1"
  :video         => "hue-2"
  :audio         => "hue-3"
  :drm           => "hue-4"
  :subtitles     => "hue-5"
  :live_streams  => "hue-6"
  :ads or :other => ""
}

pub view Workaround(settings: [Setting], may_rename: Bool, on.rename: SettingName) {
  <ul class="workaround">
    for setting in settings {
      <li>
        <span><code>{setting.name}</code>" = "<code class="value">{setting.value}</code></span>
        if may_rename {
          <button
            class="small"
            aria-label="Rename {setting.name}"
            on.click={on.rename(setting.name)}
          >
            "Rename…"
          </button>
        }
      </li>
    }
  </ul>
}
