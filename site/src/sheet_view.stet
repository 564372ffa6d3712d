// A model's settings sheet, as a table or as the file that a player would load.
import fields
import icons { Icon }
import extra/code_view
import extra/data_table { column }
import widgets/relative_time { RelativeTime }
import widgets/tabs
import ../../share/clash { Clash }
import ../../share/model { ModelRef }
import ../../share/quirk { QuirkId }
import ../../share/ruling { ShownRuling }
import ../../share/sheet { Line, ShownDemand }
import ../../share/sheet_file
import ../../share/value { can_be_saved }
import ./parts { QuirkLink }
import ./ruling_form { Intent, RulingButtons, RulingDialog }

table Format | label: Str {
  rows       | "Table"
  file       | "JSON"
}

pub view Sheet(model: ModelRef, lines: [Line], may_rule: Bool) {
  var intent: Intent? = none
  var format = Format.rows
  live clash_count = lines.count(line => line.is_open())
  live file = sheet_file.to_json(model.name, lines)

  <section class="wide">
    <header>
      <h2>"Settings sheet"</h2>
      <button
        class="small"
        on.click={Files.download(Files.from_bytes("{model.name}.json", "application/json", @file))}
      >
        <Icon name={icons.download}/>"Download"
      </button>
    </header>
    if @clash_count > 0 {
      <p class="alert danger">
        "This sheet has {@clash_count.with_noun("clash", "clashes")}. A setting gets no value until someone changes a workaround or takes a quirk off this model, or a lead rules on it."
      </p>
    }
    <ValueWarning demands={lines.flat_map(line => copy line.demands)}/>
    <tabs.Tabs
      id="format"
      aria-label="Format"
      items={Format.all}
      selected={@format}
      on.select={@format = value}
    >
      view label(choice) { {choice.label} }
    </tabs.Tabs>
    <tabs.Panel id="format">
      match @format {
        :rows => <SheetTable
          model={model}
          lines={lines}
          may_rule={may_rule}
          on.open={@intent = value}
        />
        :file => <code_view.Code text={@file} language="json" line_numbers={false} wrap={true}/>
      }
    </tabs.Panel>
    if @intent is some(opened) {
      <RulingDialog
        intent={opened}
        current={lines.filter(line => line.is_clash()).map(line => clash_on(model, line))}
        on.close={@intent = none}
      />
    }
  </section>
}

fn clash_on(model: ModelRef, line: Line) -> Clash {
  var clash = Clash { line: Line { ..line, value: none, ruling: none }, models: [model] }
  if line.ruling is some(ruling) { clash.rulings[model.id] = ruling }
  clash
}

data Row { setting: Text, position: Int }

Row is fields.Fields

// Open clashes come first and then ruled ones, and there are no pages or filters that could hide
// one.
view SheetTable(model: ModelRef, lines: [Line], may_rule: Bool, on.open: Intent) {
  live ordered = lines.sorted_by(line => (not line.is_open(), not line.is_clash()))
  live rows = List.filled_by(@ordered.size, i => Row { setting: @ordered[i].setting, position: i })
  live columns = [
    column("setting", "Setting", sortable: false, cell_class: "wrap"),
    column("demands", "Value, and who asks for it", cell_class: "wrap", has_data: false),
  ]
  live one_page = data_table.Query { page_size: max(1, lines.size) }
  live table = data_table.table(@rows, row => row.setting, @columns, @one_page)

  <data_table.Table
    table={@table}
    label="Settings sheet"
    class="sheet"
    empty="This model needs no special settings."
  >
    view cell(row, field) {
      line = @ordered.get(row.position) else return
      if field == "setting" {
        <code>{line.setting}</code>
        if line.is_open() { " " <span class="badge danger is-clash">"Clash"</span> }
      } else {
        if line.standing_ruling() is some(ruling) { <RulingNote ruling={ruling}/> }
        <Demands demands={line.demands} is_ruled={line.standing_ruling() is not none}/>
        if line.is_open() and line.ruling is some(lapsed) { <RulingNote ruling={lapsed}/> }
        if may_rule and line.is_clash() {
          <RulingButtons
            clash={clash_on(model, line)}
            is_ruled={not line.is_open()}
            on.open={on.open(value)}
          />
        }
      }
    }
  </data_table.Table>
}

pub view RulingNote(ruling: ShownRuling) {
  <div class="ruling" class.lapsed={not ruling.stands()}>
    <p>
      <code class="value">{ruling.value}</code>" "
      <span class="badge" class.primary={ruling.stands()}>
        if ruling.stands() { "Ruled" } else { "Lapsed" }
      </span>
    </p>
    <p class="prose">{ruling.reason}</p>
    <small>"By {ruling.author}, " <RelativeTime at={ruling.at} is_past={true}/></small>
  </div>
}

// Each value that's asked for, beside the quirks that ask for it.
pub view Demands(demands: [ShownDemand], this_quirk: QuirkId? = none, is_ruled: Bool = false) {
  live values = Set.of(demands.map(demand => demand.value)).into_list()

  <ul class="demands" class.clashing={@values.size > 1} class.overruled={is_ruled}>
    for wanted in @values {
      <li>
        <span><code class="value">{wanted}</code></span>
        <div>
          for demand in demands if demand.value == wanted key demand.quirk.id {
            if this_quirk == demand.quirk.id {
              <strong>"This quirk"</strong>
            } else {
              <QuirkLink quirk={demand.quirk}/>
            }
          }
        </div>
      </li>
    }
  </ul>
}

// Points out any values that were saved before they'd have been refused.
pub view ValueWarning(demands: [ShownDemand], this_quirk: QuirkId? = none) {
  live doubtful = demands.filter(demand => not can_be_saved(demand.value))

  if not @doubtful.is_empty() {
    <div class="alert warning doubtful">
      <p>
        if @doubtful.size == 1 { "This value" } else { "Each of these values" }
        " goes out as text, exactly as typed, which a player may misread. It has to be put right when its quirk is next edited."
      </p>
      <ul>
        for i, demand in @doubtful key i {
          <li>
            <code>{demand.setting}</code>" = "<code class="value">{demand.value}</code>
            if this_quirk != demand.quirk.id { ", in " <QuirkLink quirk={demand.quirk}/> }
          </li>
        }
      </ul>
    </div>
  }
}
