// Clashes, each with all of its quirks and the models that it's on.
import icons { Icon }
import ../../share/clash { Clash }
import ../../share/model { ModelRef }
import ../../share/quirk { QuirkId }
import ../../share/ruling { ShownRuling }
import ./parts { ModelLinks }
import ./ruling_form { Intent, RulingButtons }
import ./sheet_view { Demands, RulingNote }

pub fn is_open(clash: Clash) -> Bool { not clash.open_models().is_empty() }
pub fn is_ruled(clash: Clash) -> Bool { not clash.ruled_models().is_empty() }

// What to say if none of these is pressing.
pub fn all_clear(all: [Clash]) -> Text {
  if all.any(clash => clash.models.any(model => model.is_supported)) {
    "Every clash on a supported model has been ruled on."
  } else {
    "No supported model has a clash."
  }
}

// Shows where each clash is open. `this_quirk` is the one that the screen is about, if any.
pub view ClashCards(
  found: [Clash],
  this_quirk: QuirkId? = none,
  may_rule: Bool = false,
  on.open: Intent,
) {
  <div class="clashes">
    for i, clash in found key i {
      <article class="clash">
        <h3><Icon name={icons.zap}/><code>{clash.line.setting}</code></h3>
        <Demands demands={clash.line.demands} this_quirk={this_quirk}/>
        <footer>"On " <ModelLinks models={clash.open_models()}/></footer>
        if may_rule {
          <RulingButtons clash={clash} is_ruled={false} on.open={on.open(value)}/>
        }
      </article>
    }
  </div>
}

// Shows where each clash is ruled.
pub view RuledCards(
  found: [Clash],
  this_quirk: QuirkId? = none,
  may_rule: Bool = false,
  on.open: Intent,
) {
  <div class="clashes">
    for i, clash in found key i {
      <article class="clash ruled">
        <h3><Icon name={icons.gavel}/><code>{clash.line.setting}</code></h3>
        <Demands demands={clash.line.demands} this_quirk={this_quirk} is_ruled={true}/>
        for (ruling, models) in by_ruling(clash) key ruling.reference.number {
          <footer>
            <RulingNote ruling={ruling}/>
            "On " <ModelLinks models={models}/>
          </footer>
        }
        if may_rule {
          <RulingButtons clash={clash} is_ruled={true} on.open={on.open(value)}/>
        }
      </article>
    }
  </div>
}

// Models that were ruled at once are shown together.
fn by_ruling(clash: Clash) -> List<(ShownRuling, List<ModelRef>)> {
  var groups = Map<ShownRuling, List<ModelRef>>()
  for model in clash.ruled_models() {
    if clash.rulings.get(model.id) is some(ruling) { groups.get_or_insert(ruling, []).push(model) }
  }

  groups.map((ruling, models) => (ruling, models))
}
