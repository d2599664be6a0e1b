// A table of changes, each of which can be shown on the stage.
import browser
import icons { Icon }
import extra/data_table

import ../clock
import ../comparison { Side }
import ../marker
import ./rows { Change }

pub view Changes(label: Str, list: List<Change>, side: Side, elsewhere: Str, empty: Str) {
  live when = if side == :theirs { "In theirs" } else { "In yours" }
  live columns = [
    data_table.column("scene", "Scene"),
    data_table.column("order", @when),
    data_table.column("length", "Length", numeric: true),
    data_table.column("elsewhere", elsewhere, sortable: false),
  ]
  live table = data_table.table(list, change => change.order, @columns, default_sort: "order")

  <data_table.Table table={@table} label={label} empty={empty}>
    view cell(change, field) {
      match field {
        "scene" => <button class="link row-link" on.click={marker.visit(change.spot())}>
          {change.scene}
        </button>
        "order" => "{change.when}"
        "length" => "{clock.duration(change.length)}"
        else => "{change.elsewhere}"
      }
    }
  </data_table.Table>
  if not list.is_empty() {
    <div class="below">
      <button
        class="ghost small"
        on.click={Files.download(File([rows.as_csv(list, @when, elsewhere)], "{label}.csv"))}
      >
        <Icon name={icons.download}/>
        "Download this list"
      </button>
      <data_table.Footer table={@table}/>
    </div>
  }
}
