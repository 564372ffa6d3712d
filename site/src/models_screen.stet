// The table of device models.
import fields
import icons { Icon }
import extra/data_table { DataTable, Query, column }
import ../../share/model { ModelId }
import ../../src/models { ListedModel }
import ./layout { Shell }
import ./model_form { NewModelDialog }
import ./parts { SupportStatus, model_path }

data Row {
  id: Int,
  name: Text,
  kind: Text,
  platform: Text,
  year: Int?,
  quirks: Int,
  clashes: Int,
  support: Text,
}

Row is fields.Fields

fn row_for(listed: ListedModel) -> Row {
  model = listed.model
  Row {
    id: Int(model.reference.id),
    name: model.details.full_name(),
    kind: model.details.kind.label,
    platform: model.details.platform,
    year: model.details.year,
    quirks: listed.quirk_count,
    clashes: listed.clash_count,
    support: if model.reference.is_supported { "Supported" } else { "Dropped" },
  }
}

// The search, the filters and the order are in the address, so Back shows the same rows.
view ModelsScreen(
  edit search: Text = "",
  edit filter: Text = "",
  edit sort: Text = "",
  edit page: Int = 1,
  edit page_size: Int = 25,
) at "/models" in Shell {
  live all = await Server.models.list()
  live columns = [
    column("name", "Model"),
    column("kind", "Kind", filter: true),
    column("platform", "Platform"),
    column("year", "Year"),
    column("quirks", "Quirks"),
    column("clashes", "Clashes"),
    column("support", "Support", filter: true),
  ]
  live query = Query {
    search: @search,
    filter: @filter,
    sort: @sort,
    page: @page,
    page_size: @page_size,
  }

  live table = data_table.table(
    @all.map(row_for),
    row => "{row.id}",
    @columns,
    @query,
    default_sort: "name",
    on.query: (@search, @filter, @sort, @page, @page_size) = value.parts(),
  )
  var is_adding = false

  <title>"Models"</title>
  <main class="flow">
    <header>
      <hgroup><h1>"Models"</h1><p>"Open a model for its settings sheet."</p></hgroup>
      <button class="primary" on.click={@is_adding = true}>
        <Icon name={icons.plus}/>"New model"
      </button>
    </header>
    <DataTable
      table={@table}
      label="Models"
      empty="Add the first television or player that you look after."
    >
      view cell(row, field) {
        match field {
          "name" => <a class="row-link" href={model_path(ModelId(row.id))}>{row.name}</a>
          "year" => if row.year is some(year) { "{year}" }
          "clashes" => <span class={if row.clashes > 0 { "badge danger" } else { "muted" }}>
            "{row.clashes}"
          </span>
          "support" => <SupportStatus is_supported={row.support == "Supported"}/>
          else => "{@table.cell_text(row, field)}"
        }
      }
    </DataTable>
    if @is_adding { <NewModelDialog on.close={@is_adding = false}/> }
  </main>
}
