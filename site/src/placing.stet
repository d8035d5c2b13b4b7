// The table in which a coordinator ticks fields, and moves them to a zone.
import fields
import icons { Icon }
import messages
import extra/data_table { DataTable }
import widgets/menus
import ../../share/zone { Zone }
import ../../src/zones { Grouping, ListedField }
import ./labels { ZoneTag }

// The table sorts and searches by `zone_name`.
data Row { field: ListedField, zone_name: Text }

Row is fields.Fields

fn zone_of(grouping: Grouping, field: ListedField) -> Zone? {
  grouping.zones.first_where(it => it.id == field.placement.zone_id)
}

// The fields that have no zone come first.
fn rows_of(grouping: Grouping) -> List<Row> {
  listed = grouping.fields.sorted_by(field => field.placement.zone_id is not none)
  listed.map(field => Row { field, zone_name: zone_of(grouping, field)?.details.name else "" })
}

pub view FieldTable(grouping: Grouping) {
  live rows = rows_of(grouping)
  live columns = [
    data_table.column("field.name", say(:field)),
    data_table.column("zone_name", say(:zone_column)),
    data_table.column("field.family", say(:family)),
    data_table.column("field.location", say(:location), sortable: false),
    data_table.column("field.variety_count", say(:varieties), numeric: true),
  ]
  live table =
    data_table.table(@rows, row => row.field.placement.field_id, @columns, selectable: true)

  action move_to(zone_id: Text?) {
    skip if running

    seen = @table.rows_when_selected().map(row => copy row.field.placement)
    @table.clear_selection()
    await Server.zones.place(seen, zone_id)
  }

  <DataTable table={@table} label={say(:fields_label)} empty={say(:empty)}>
    view cell(row, column) {
      match column {
        "zone_name" => <ZoneTag zone={zone_of(grouping, row.field)}/>
        else => "{@table.cell_text(row, column)}"
      }
    }
    view buttons() {
      <menus.Menu disabled={@table.selected.is_empty()}>
        view label() { {say(:move)} <Icon name={icons.chevron_down}/> }
        for choice in grouping.zones {
          <menus.MenuItem on.click={move_to(choice.id)}><ZoneTag zone={choice}/></menus.MenuItem>
        }
        <menus.MenuItem on.click={move_to(none)}>{say(:no_zone)}</menus.MenuItem>
      </menus.Menu>
    }
  </DataTable>
}

table Say      | text: Literal? {
  fields_label | `Fields`
  field        | `Field`
  zone_column  | `Zone`
  family       | `Family`
  location     | `Where it is`
  varieties    | `Varieties`
  empty        | `No family has added a field yet.`
  move         | `Move the ticked fields to`
  no_zone      | `No zone`
}

Say is translated
