// The report's tables. Choosing a row shows it on the stage.
import browser
import icons { Icon }
import extra/data_table

import ../analysis { Spot }
import ../clock
import ../comparison { Side }
import ../marker
import ./guide { Entry }
import ./rows { Change }

pub view Changes(label: Str, list: List<Change>, side: Side, elsewhere: Str, empty: Str) {
  live when = if side == :theirs { "In theirs" } else { "In yours" }
  live columns = [
    data_table.column("scene", "Scene"),
    data_table.column("order", @when),
    data_table.column("length", "Length", numeric: true),
    data_table.column("elsewhere", elsewhere, sortable: false),
  ]
  live table = data_table.table(list, change => change.order, @columns, default_sort: "order")

  <data_table.Table table={@table} label={label} empty={empty}>
    view cell(change, field) {
      match field {
        "scene" => <button class="link row-link" on.click={marker.visit(change.spot())}>
          {change.scene}
        </button>
        "order" => "{change.when}"
        "length" => "{clock.duration(change.length)}"
        else => "{change.elsewhere}"
      }
    }
  </data_table.Table>
  if not list.is_empty() {
    <div class="below">
      <button
        class="ghost small"
        on.click={Files.download(File([rows.as_csv(list, @when, elsewhere)], "{label}.csv"))}
      >
        <Icon name={icons.download}/>
        "Download this list"
      </button>
      <data_table.Footer table={@table}/>
    </div>
  }
}

pub view Guide(entries: List<Entry>) {
  live columns = [
    data_table.column("episode", "Their episode", sortable: false, has_data: false),
    data_table.column("span", "In yours", sortable: false),
    data_table.column("caught_up", "To catch up, finish your", sortable: false),
    data_table.column("lacking", "You miss"),
  ]
  live table = data_table.table(entries, entry => "{entry.number}", @columns)

  <data_table.Table table={@table} label="Episode guide">
    view cell(entry, field) {
      match field {
        "episode" => <button
          class="link row-link"
          on.click={marker.visit(Spot { side: :theirs, time: entry.middle })}
        >
          "Episode {entry.number}"
        </button>
        "span" => "{entry.span}"
        "caught_up" => if entry.caught_up is some(number) { "Episode {number}" } else { "—" }
        else => if entry.lacking > 0 { "{clock.duration(entry.lacking)}" } else { "Nothing" }
      }
    }
  </data_table.Table>
  <div class="below"><data_table.Footer table={@table}/></div>
}
