// Every clash in the book.
import icons { Icon }
import ../../src/clashes
import ./clash_cards { ClashCards, is_on_supported }
import ./layout { Shell }

view ClashesScreen() at "/clashes" in Shell {
  live all = await Server.clashes.list()
  live pressing = @all.filter(is_on_supported)
  live bygone = @all.filter(clash => not is_on_supported(clash))

  <title>"Clashes"</title>
  <main class="flow">
    <hgroup>
      <h1>"Clashes"</h1>
      <p>
        "These quirks want different values for one setting on one model. The book never picks a winner, so change a workaround or take a quirk off the model."
      </p>
    </hgroup>
    if @pressing.is_empty() {
      <p class="empty"><Icon name={icons.circle_check}/>"No supported model has a clash."</p>
    } else {
      <ClashCards found={@pressing}/>
    }
    if not @bygone.is_empty() {
      <section>
        <h2>"Only on dropped models"</h2>
        <ClashCards found={@bygone}/>
      </section>
    }
  </main>
}
