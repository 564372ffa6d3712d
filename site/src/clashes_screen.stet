// Every clash in the book.
import icons { Icon }
import ../../src/clashes
import ./clash_cards { ClashCards, RuledCards, all_clear, is_open, is_ruled }
import ./layout { Shell }

view ClashesScreen() at "/clashes" in Shell {
  live all = await Server.clashes.list()
  live pressing = @all.filter(clash => clash.is_pressing())
  live bygone = @all.filter(clash => is_open(clash) and not clash.is_pressing())
  live ruled = @all.filter(is_ruled)

  <title>"Clashes"</title>
  <main class="flow">
    <hgroup>
      <h1>"Clashes"</h1>
      <p>
        "These quirks want different values for one setting on one model. The setting has no value until someone changes a workaround or takes a quirk off the model, or a lead rules on it."
      </p>
    </hgroup>
    if @pressing.is_empty() {
      <p class="empty"><Icon name={icons.circle_check}/>{all_clear(@all)}</p>
    } else {
      <ClashCards found={@pressing}/>
    }
    if not @bygone.is_empty() {
      <section>
        <h2>"Open only on dropped models"</h2>
        <ClashCards found={@bygone}/>
      </section>
    }
    if not @ruled.is_empty() {
      <section>
        <h2>"Ruled clashes"</h2>
        <RuledCards found={@ruled}/>
      </section>
    }
  </main>
}
