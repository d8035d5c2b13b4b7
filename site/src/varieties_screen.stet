// The catalog of varieties, which anyone may read.
import messages
import extra/data_table { FilterOption }
import ../../share/standing { Standing }
import ../../src/account
import ../../src/seasons
import ../../src/varieties
import ./labels { StandingBadge, VarietyLink }
import ./shell { Shell }
import ./variety_forms { NewVarietyDialog }

view VarietiesScreen() at "/varieties" in Shell {
  live listed = await Server.varieties.list()
  live past = await Server.seasons.past()
  live me = await Server.account.me()
  live words = words_for(@me.rights.may_farm, @past.last()?.name)
  live standings =
    Standing.all.map(it => FilterOption { value: it.name, label: labels.standing_name(it) })
  live columns = [
    data_table.column("variety.name", say(:variety)),
    data_table.column("standing", @words.standing, filter: true, options: @standings),
    data_table.column("notes", say(:notes), sortable: false),
  ]
  live table = data_table.table(@listed, it => it.variety.id, @columns)
  var is_adding = false

  <title>{say(:title)}</title>
  <header>
    <hgroup><h1>{say(:title)}</h1><p>{@words.lead}</p></hgroup>
    if @me.rights.may_farm {
      <button class="primary" on.click={@is_adding = true}>{say(:add)}</button>
    }
  </header>
  <data_table.DataTable table={@table} label={say(:title)} empty={say(:empty)}>
    view cell(entry, field) {
      match field {
        "variety.name" => <VarietyLink variety={entry.variety}/>
        "standing" => <StandingBadge standing={entry.standing}/>
        else => "{entry.notes}"
      }
    }
  </data_table.DataTable>
  if @is_adding { <NewVarietyDialog on.close={@is_adding = false}/> }
}

data Words { lead: Text, standing: Text }

// Families see this season's standings, and visitors those of the latest season that has closed.
fn words_for(is_family: Bool, closed: Str?) -> Words {
  if is_family { return Words { lead: say(:lead), standing: say(:standing) } }
  season = closed else return Words { lead: say(:lead_no_record), standing: say(:last_season) }
  Words { lead: say(:lead_closed(season)), standing: labels.when_closed(season) }
}

table Say                   | text: Literal? {
  title                     | `Varieties`
  lead                      | `Every native potato that the community knows, and how safe it is this season.`
  lead_closed(season: Text) | `Every native potato that the community knows, and how safe it was when {season} closed.`
  lead_no_record            | `Every native potato that the community knows. Once a season has closed, you'll see how safe each one was.`
  add                       | `Add a variety`
  variety                   | `Variety`
  standing                  | `This season`
  last_season               | `Last season`
  notes                     | `Notes`
  empty                     | `No varieties have been added yet.`
}

Say is translated
