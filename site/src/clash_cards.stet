// Clashes, each with all of its quirks and the models that it's on.
import icons { Icon }
import ../../share/quirk { QuirkId }
import ../../src/clashes { Clash }
import ./parts { ModelLinks }
import ./sheet_view { Demands }

pub fn is_on_supported(clash: Clash) -> Bool { clash.models.any(model => model.is_supported) }

// `this_quirk` is the one that the screen is about, if any.
pub view ClashCards(found: [Clash], this_quirk: QuirkId? = none) {
  <div class="clashes">
    for i, clash in found key i {
      <article class="clash">
        <h3><Icon name={icons.zap}/><code>{clash.line.setting}</code></h3>
        <Demands demands={clash.line.demands} this_quirk={this_quirk}/>
        <footer>"On " <ModelLinks models={clash.models}/></footer>
      </article>
    }
  </div>
}
