// One quirk, with its workaround.
import icons { Icon }
import ../../share/quirk { QuirkId, quirk_number }
import ../../src/quirks
import ./layout { Shell }
import ./parts { AreaBadge, Workaround }

view QuirkScreen(id: Int) at "/quirks/{id}" in Shell {
  live quirk = await Server.quirks.one(QuirkId(id))
  live details = @quirk.details

  <title>"{quirk_number(@quirk.id)} {@details.title}"</title>
  <main class="flow">
    <header>
      <hgroup>
        <h1>{@details.title}</h1>
        <p class="facts">
          <span class="quirk-number">{quirk_number(@quirk.id)}</span>
          <AreaBadge area={@details.area}/>
          if not @details.ticket.is_empty() { <span>{@details.ticket}</span> }
        </p>
      </hgroup>
      if not @quirk.is_retired {
        <a class="button" href="/quirks/{id}/edit"><Icon name={icons.pencil}/>"Edit"</a>
      }
    </header>
    if not @details.description.is_blank() { <p class="prose">{@details.description}</p> }
    <section>
      <h2>"Workaround"</h2>
      <Workaround settings={@details.settings}/>
    </section>
  </main>
}
