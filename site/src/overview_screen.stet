// The first screen, which says what needs attention.
import icons { Icon }
import ../../share/plan { Plan }
import ../../src/account
import ../../src/clashes
import ../../src/retiring
import ../../src/sample
import ./clash_cards { ClashCards, all_clear }
import ./history_list { History }
import ./layout { Shell }
import ./planner_screen { Ready, Unattached }

const clashes_shown = 4

view OverviewScreen() at "/" in Shell {
  live is_empty = await Server.sample.is_book_empty()
  live is_lead = await Server.account.is_lead()
  live outlook = await Server.retiring.outlook()
  live all_clashes = await Server.clashes.list()
  live pressing = @all_clashes.filter(clash => clash.is_pressing())
  live planned = Plan(@outlook.needs, [])
  live ready = @planned.ready.map(need => need.quirk)

  <title>"Overview"</title>
  <main class="flow">
    <header>
      <h1>"Overview"</h1>
      if not @is_empty {
        <a class="button primary" href="/quirks/new"><Icon name={icons.plus}/>"New quirk"</a>
      }
    </header>
    if @is_empty {
      <FirstSteps is_lead={@is_lead}/>
    } else {
      <dl class="stats">
        <div>
          <dt><a href="/models?filter=support:Supported">"Supported models"</a></dt>
          <dd>"{@outlook.supported.size}"</dd>
        </div>
        <div>
          <dt>
            <a href="/quirks?filter=status:needed,status:unneeded,status:unattached">
              "Workarounds in use"
            </a>
          </dt>
          <dd>"{@outlook.needs.size}"</dd>
        </div>
        <div>
          <dt><a href="/clashes">"Clashes"</a></dt>
          <dd class.danger={@pressing.size > 0}>"{@pressing.size}"</dd>
        </div>
        <div><dt><a href="/retire">"Ready to retire"</a></dt><dd>"{@ready.size}"</dd></div>
      </dl>
      <div class="columns">
        <div class="wide stack">
          if not @ready.is_empty() { <Ready quirks={@ready} is_lead={@is_lead}/> }
          <section class="stack to-sort-out">
            <h2>"Clashes to sort out"</h2>
            if @pressing.is_empty() { <p class="muted">{all_clear(@all_clashes)}</p> }
            <ClashCards found={@pressing[..min(clashes_shown, @pressing.size)]}/>
            if @pressing.size > clashes_shown {
              <a href="/clashes">"See all {@pressing.size} clashes"</a>
            }
          </section>
          <Unattached needs={@planned.unattached} is_lead={@is_lead}/>
        </div>
        <History heading="Latest changes" topic={:everything}/>
      </div>
    }
  </main>
}

view FirstSteps(is_lead: Bool) {
  <p>"The book is empty. Here's how it gets filled."</p>
  <ol class="first-steps">
    <li class="card">
      <Icon name={icons.tv}/>
      <a href="/models">"Add your models"</a>
      <p>"List the televisions and players that you support."</p>
    </li>
    <li class="card">
      <Icon name={icons.bug}/>
      <a href="/quirks/new">"Describe their quirks"</a>
      <p>"Give each a workaround. Every model gets a settings sheet, with any clashes marked."</p>
    </li>
    <li class="card">
      <Icon name={icons.archive}/>
      <a href="/retire">"Retire what you can"</a>
      <p>"See which workarounds would go if you dropped some models."</p>
    </li>
  </ol>
  if is_lead {
    <div class="row">
      <button on.click={await Server.sample.load()}>"Load a sample book"</button>
      <span class="muted">
        "It has made-up models and quirks, which everyone on the team will see."
      </span>
    </div>
  }
}
