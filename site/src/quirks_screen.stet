// The table of quirks.
import fields
import icons { Icon }
import extra/data_table { DataTable, FilterOption, Query, column }
import ../../share/quirk { Area, QuirkId, quirk_number }
import ../../src/quirks { ListedQuirk }
import ./layout { Shell }
import ./parts { AreaBadge, quirk_path }
import ./quirk_status { QuirkStatus, StatusLabel, status_of }

// The search also reads `number` and `text`, which have no column.
data Row {
  id: Int,
  number: Text,
  title: Text,
  area: Area,
  models: Int,
  status: QuirkStatus,
  settings: Text,
  text: Text,
}

Row is fields.Fields

fn row_for(listed: ListedQuirk) -> Row {
  quirk = listed.quirk
  Row {
    id: Int(quirk.reference.id),
    number: quirk_number(quirk.reference.id),
    title: quirk.details.title,
    area: quirk.details.area,
    models: listed.supported_count,
    status: status_of(quirk.reference.is_retired, listed.is_attached, listed.supported_count),
    settings: quirk.details.settings.map(setting => setting.name).join(", "),
    text: "{quirk.details.ticket} {quirk.details.description}",
  }
}

// The search, the filters and the order are in the address, so Back shows the same rows.
view QuirksScreen(
  edit search: Text = "",
  edit filter: Text = "",
  edit sort: Text = "",
  edit page: Int = 1,
  edit page_size: Int = 25,
) at "/quirks" in Shell {
  live all = await Server.quirks.list()
  live areas = Area.all.map(area => FilterOption { value: area.name, label: area.label })
  live statuses =
    QuirkStatus.all.map(status => FilterOption { value: status.name, label: status.label })
  live columns = [
    column("id", "No.", also_shows: ["number"]),
    column("title", "Quirk", cell_class: "wrap", also_shows: ["settings", "text"]),
    column("area", "Area", options: @areas),
    column("models", "Supported models"),
    column("status", "Status", options: @statuses),
  ]
  live query = Query {
    search: @search,
    filter: @filter,
    sort: @sort,
    page: @page,
    page_size: @page_size,
  }

  live table = data_table.table(
    @all.map(row_for),
    row => row.number,
    @columns,
    @query,
    default_sort: "-id",
    on.query: (@search, @filter, @sort, @page, @page_size) = value.parts(),
  )

  <title>"Quirks"</title>
  <main class="flow">
    <header>
      <hgroup><h1>"Quirks"</h1><p>"Search by symptom, setting or ticket."</p></hgroup>
      <a class="button primary" href="/quirks/new"><Icon name={icons.plus}/>"New quirk"</a>
    </header>
    <DataTable table={@table} label="Quirks" empty="Nobody has described a quirk yet.">
      view cell(row, field) {
        match field {
          "id" => <span class="quirk-number">{row.number}</span>
          "title" => {
            <a class="row-link" href={quirk_path(QuirkId(row.id))}>{row.title}</a>
            <small class="setting-names"><code>{row.settings}</code></small>
          }
          "area" => <AreaBadge area={row.area}/>
          "status" => <StatusLabel status={row.status}/>
          else => "{@table.cell_text(row, field)}"
        }
      }
    </DataTable>
  </main>
}
