// Where a lead tries out dropping models, and sees which workarounds that would free.
import text_search
import ../../share/model { ModelId, ModelRef }
import ../../share/plan { Need, Plan }
import ../../share/quirk { QuirkRef, quirk_number }
import ../../src/account
import ../../src/retiring
import ./decisions { DropButton, RetireButton }
import ./layout { Shell }
import ./parts { ModelLinks, QuirkLink }

// The chosen models' ids are kept in the address, so that a plan can be sent to a colleague.
view PlannerScreen(edit drop: Text = "") at "/retire" in Shell {
  live outlook = await Server.retiring.outlook()
  live is_lead = await Server.account.is_lead()
  live asked_for = @drop.split('-').list().filter_map(part => part.to_int())
  live chosen = @outlook.supported.filter(model => @asked_for.has(Int(model.id)))
  live dropping = @chosen.map(model => model.id)
  live planned = Plan(@outlook.needs, @dropping)

  fn choose(ids: [ModelId]) { @drop = ids.map(id => "{Int(id)}").join("-") }

  <title>"Retire"</title>
  <main class="flow">
    <header>
      <hgroup>
        <h1>"What could we retire?"</h1>
        <p>
          "Tick models to see which workarounds they alone need. Nothing changes until a lead drops them."
        </p>
      </hgroup>
      if @is_lead {
        <DropButton
          models={@chosen}
          class="primary"
          disabled={@chosen.is_empty()}
          on.dropped={@drop = ""}
        >
          if @chosen.is_empty() {
            "Drop models"
          } else {
            "Drop {@chosen.size.with_noun("model", "models")}"
          }
        </DropButton>
      }
    </header>
    <div class="planner">
      <ModelChooser
        models={@outlook.supported}
        dropping={@dropping}
        gains={@planned.gains(@dropping)}
        on.choose={choose(value)}
      />
      <div class="stack">
        <dl class="stats" aria-live="polite">
          <div><dt>"Ready now"</dt><dd>"{@planned.ready.size}"</dd></div>
          <div><dt>"Would be freed"</dt><dd>"{@planned.freed.size}"</dd></div>
          <div><dt>"Still needed"</dt><dd>"{@planned.held.size}"</dd></div>
        </dl>
        if not @chosen.is_empty() { <Freed needs={@planned.freed} models={@chosen}/> }
        if not @planned.ready.is_empty() {
          <Ready quirks={@planned.ready.map(need => need.quirk)} is_lead={@is_lead}/>
        }
        <Held
          needs={@planned.held}
          models={@outlook.supported}
          dropping={@dropping}
          on.choose={choose(value)}
        />
        <Unattached needs={@planned.unattached} is_lead={@is_lead}/>
      </div>
    </div>
  </main>
}

view ModelChooser(
  models: [ModelRef],
  dropping: List<ModelId>,
  gains: Map<ModelId, Int>,
  on.choose: List<ModelId>,
) {
  var search = ""
  live matches = models.filter(model => text_search.contains(model.name, @search))

  <section class="card chooser">
    <header>
      <h2>"If we dropped…"</h2>
      if not dropping.is_empty() {
        <button class="link" on.click={on.choose([])}>"Clear {dropping.size}"</button>
      }
    </header>
    <input
      type="search"
      aria-label="Search models"
      placeholder="Search models"
      value={edit @search}
    />
    if @matches.is_empty() { <p class="muted">"No supported model was found."</p> }
    <ul>
      for model in @matches {
        <li>
          <label>
            <input
              type="checkbox"
              checked={dropping.has(model.id)}
              on.change={on.choose(
                if checked { dropping + [model.id] } else { dropping.filter(id => id != model.id) }
              )}
            />
            {model.name}
          </label>
          if gains.get(model.id) is some(gain) { <span class="badge success">"frees {gain}"</span> }
        </li>
      }
    </ul>
  </section>
}

view Freed(needs: [Need], models: [ModelRef]) {
  <section class="freed">
    <h2>"Would become unnecessary"</h2>
    if needs.is_empty() {
      <p class="muted">"Dropping these alone would free nothing."</p>
    }
    <ul class="list">
      for need in needs key need.quirk.id {
        <li>
          <div>
            <QuirkLink quirk={need.quirk}/>
            <small>
              "Needed only by "
              <ModelLinks models={models.filter(model => need.model_ids.has(model.id))}/>
            </small>
          </div>
        </li>
      }
    </ul>
  </section>
}

pub view Ready(quirks: List<QuirkRef>, is_lead: Bool) {
  <section class="ready">
    <header>
      <h2>"Ready to retire now"</h2>
      if is_lead and quirks.size > 1 {
        // The key starts the decision afresh when the list shrinks, as it does when the lead
        // retires one quirk by itself. The question still names each that's left.
        <RetireButton key={quirks.size} quirks={quirks} class="small">
          "Retire all {quirks.size}"
        </RetireButton>
      }
    </header>
    <RetirableList quirks={quirks} is_lead={is_lead}/>
  </section>
}

// These are kept out of "Retire all", since a colleague may be about to attach them.
pub view Unattached(needs: [Need], is_lead: Bool) {
  if not needs.is_empty() {
    <section class="unattached">
      <h2>"On no model"</h2>
      <p class="muted">
        "These may still be waiting to be attached, so they aren't counted as ready."
      </p>
      <RetirableList quirks={needs.map(need => need.quirk)} is_lead={is_lead}/>
    </section>
  }
}

view RetirableList(quirks: List<QuirkRef>, is_lead: Bool) {
  <ul class="list" tabindex="-1">
    for quirk in quirks {
      <li>
        <div><QuirkLink quirk={quirk}/></div>
        if is_lead {
          <RetireButton quirks={[quirk]} class="small" aria-label="Retire {quirk_number(quirk.id)}">
            "Retire…"
          </RetireButton>
        }
      </li>
    }
  </ul>
}

const nearest_count = 5

// With models chosen, this lists their workarounds that others need too. Before that, it suggests
// where to begin.
view Held(needs: [Need], models: [ModelRef], dropping: List<ModelId>, on.choose: List<ModelId>) {
  live listed = if dropping.is_empty() {
    copy needs[..min(nearest_count, needs.size)]
  } else {
    needs.filter(need => need.model_ids.any(id => dropping.has(id)))
  }

  if not @listed.is_empty() {
    <section class="held">
      <h2>
        if dropping.is_empty() { "Closest to retirement" } else { "Other models need these too" }
      </h2>
      <ul class="list" tabindex="-1">
        for need in @listed key need.quirk.id {
          left = need.left_after(dropping)
          <li>
            <div>
              <QuirkLink quirk={need.quirk}/>
              <small>
                "Needed by " <ModelLinks models={models.filter(model => left.has(model.id))}/>
              </small>
            </div>
            <button
              class="small"
              aria-label="Tick the models that need {quirk_number(need.quirk.id)}"
              on.click={on.choose(dropping + left)}
            >
              "Tick {left.size.with_noun("model", "models")}"
            </button>
          </li>
        }
      </ul>
    </section>
  }
}
