// The catalog of varieties, which anyone may read.
import messages
import extra/data_table { FilterOption }
import ../../share/standing { Standing }
import ../../src/account
import ../../src/varieties
import ./labels { StandingBadge, VarietyLink }
import ./shell { Shell }
import ./variety_forms { NewVarietyDialog }

view VarietiesScreen() at "/varieties" in Shell {
  live listed = await Server.varieties.list()
  live me = await Server.account.me()
  live standings =
    Standing.all.map(it => FilterOption { value: it.name, label: labels.standing_name(it) })
  live columns = [
    data_table.column("variety.name", say(:variety)),
    data_table.column("standing", say(:standing), filter: true, options: @standings),
    data_table.column("notes", say(:notes), sortable: false),
  ]
  live table = data_table.table(@listed, it => it.variety.id, @columns)
  var is_adding = false

  <title>{say(:title)}</title>
  <header>
    <hgroup><h1>{say(:title)}</h1><p>{say(:lead)}</p></hgroup>
    if @me.rights.may_farm {
      <button class="primary" on.click={@is_adding = true}>{say(:add)}</button>
    }
  </header>
  <data_table.DataTable table={@table} label={say(:title)} empty={say(:empty)}>
    view cell(entry, field) {
      match field {
        "variety.name" => <VarietyLink variety={entry.variety}/>
        "standing" => <StandingBadge standing={entry.standing}/>
        else => "{entry.notes}"
      }
    }
  </data_table.DataTable>
  if @is_adding { <NewVarietyDialog on.close={@is_adding = false}/> }
}

table Say  | text: Literal? {
  title    | `Varieties`
  lead     | `Every native potato that the community knows, and how safe it is this season.`
  add      | `Add a variety`
  variety  | `Variety`
  standing | `This season`
  notes    | `Notes`
  empty    | `No varieties have been added yet.`
}

Say is translated
