// Every clash in the book.
import icons { Icon }
import ../../src/account
import ../../src/clashes
import ./clash_cards { ClashCards, RuledCards, all_clear, is_open, is_ruled }
import ./layout { Shell }
import ./ruling_form { Intent, RulingDialog }

view ClashesScreen() at "/clashes" in Shell {
  live all = await Server.clashes.list()
  live is_lead = await Server.account.is_lead()
  live pressing = @all.filter(clash => clash.is_pressing())
  live bygone = @all.filter(clash => is_open(clash) and not clash.is_pressing())
  live ruled = @all.filter(is_ruled)
  var intent: Intent? = none

  <title>"Clashes"</title>
  <main class="flow">
    <hgroup>
      <h1>"Clashes"</h1>
      <p>
        "These quirks want different values for one setting on one model. The setting has no value until someone changes a workaround or takes a quirk off the model, or a lead rules on it."
      </p>
    </hgroup>
    if @pressing.is_empty() {
      <p class="empty"><Icon name={icons.circle_check}/>{all_clear(@all)}</p>
    } else {
      <ClashCards found={@pressing} may_rule={@is_lead} on.open={@intent = value}/>
    }
    if not @bygone.is_empty() {
      <section>
        <h2>"Open only on dropped models"</h2>
        <ClashCards found={@bygone} may_rule={@is_lead} on.open={@intent = value}/>
      </section>
    }
    if not @ruled.is_empty() {
      <section>
        <h2>"Ruled clashes"</h2>
        <RuledCards found={@ruled} may_rule={@is_lead} on.open={@intent = value}/>
      </section>
    }
    if @intent is some(opened) {
      <RulingDialog intent={opened} current={@all} on.close={@intent = none}/>
    }
  </main>
}
