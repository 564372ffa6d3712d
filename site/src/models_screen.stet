// The list of device models.
import ../../src/models
import ./layout { Layout }

view ModelsScreen() at "/" in Layout {
  live all = await Server.models.list()

  <h1>"Models"</h1>
  <button on.click={Server.sign_out("/")}>"Sign out"</button>
  if @all.is_empty() { <p class="empty">"There are no models yet."</p> }
  <ul class="list">
    for model in @all { <li>{model.details.full_name()}</li> }
  </ul>
}
