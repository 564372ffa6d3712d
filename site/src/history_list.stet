// Who did what to the book, a page at a time.
import calls
import widgets/relative_time { RelativeTime }
import ../../src/history { ShownEntry, Topic }

pub view History(heading: Str, topic: Topic) {
  var cursor = ""
  live latest = Server.history.page(topic, @cursor)
  live shown = calls.keep_previous(@latest)

  <section>
    <h2>{heading}</h2>
    if @shown.value is some(found) {
      if found.entries.is_empty() { <p class="muted">"Nothing has happened yet."</p> }
      <ol class="history">
        for entry in found.entries { <HistoryEntry entry={entry}/> }
      </ol>
      <div class="row" tabindex="-1">
        if not @cursor.is_empty() {
          <button class="link" on.click={@cursor = ""}>"Newest"</button>
        }
        if found.next is some(next) {
          <button class="link" on.click={@cursor = next}>"Older"</button>
        }
      </div>
    }
  </section>
}

view HistoryEntry(entry: ShownEntry) {
  live happened = entry.event

  <li>
    <p>
      "{entry.author} {@happened.deed.verb} "
      if @happened.quirk is some(quirk) {
        <a class="reference" href="/quirks/{quirk.id}">{quirk.name}</a>
      }
      if @happened.deed is :attached { " to " }
      if @happened.deed is :detached { " off " }
      if @happened.model is some(model) {
        <a class="reference" href="/models/{model.id}">{model.name}</a>
      }
    </p>
    for i, detail in @happened.details key i { <small>{detail}</small> }
    <RelativeTime at={entry.at} is_past={true}/>
  </li>
}
