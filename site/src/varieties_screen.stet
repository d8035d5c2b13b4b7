// The catalog of varieties, which anyone may read.
import messages
import extra/data_table { FilterOption }
import ../../share/standing { Mark, Standing }
import ../../src/account
import ../../src/seasons
import ../../src/varieties
import ./labels { MarkBadge, StandingBadge, VarietyLink }
import ./shell { Shell }
import ./variety_forms { NewVarietyDialog }

view VarietiesScreen() at "/varieties" in Shell {
  live listed = await Server.varieties.list()
  live past = await Server.seasons.past()
  live me = await Server.account.me()
  live season = if @me.rights.may_farm { say(:standing) } else { say(:last_season) }
  live standings =
    Standing.all.map(it => FilterOption { value: it.name, label: labels.standing_name(it) })
  live marks = Mark.all.map(it => FilterOption { value: it.name, label: labels.mark_name(it) })
  live columns = [
    data_table.column("variety.name", say(:variety)),
    data_table.column("standing", @season, filter: true, options: @standings),
    data_table.column("mark", say(:missing), filter: true, options: @marks),
    data_table.column("notes", say(:notes), sortable: false),
  ].filter(it => @me.rights.may_farm or it.field != "mark")
  live table = data_table.table(@listed, it => it.variety.id, @columns)
  var is_adding = false

  <title>{say(:title)}</title>
  <header>
    <hgroup>
      <h1>{say(:title)}</h1><p>{lead_for(@me.rights.may_farm, @past.last()?.name)}</p>
    </hgroup>
    if @me.rights.may_farm {
      <button class="primary" on.click={@is_adding = true}>{say(:add)}</button>
    }
  </header>
  <data_table.DataTable table={@table} label={say(:title)} empty={say(:empty)}>
    view cell(entry, field) {
      match field {
        "variety.name" => <VarietyLink variety={entry.variety}/>
        "standing" => <StandingBadge standing={entry.standing}/>
        "mark" => <MarkBadge mark={entry.mark}/>
        else => "{entry.notes}"
      }
    }
  </data_table.DataTable>
  if @is_adding { <NewVarietyDialog on.close={@is_adding = false}/> }
}

// Families see this season's standings, and visitors those of the latest season that has closed.
fn lead_for(is_family: Bool, closed: Str?) -> Text {
  if is_family { return say(:lead) }
  if closed is some(season) { say(:lead_closed(season)) } else { say(:lead_no_record) }
}

table Say                   | text: Literal? {
  title                     | `Varieties`
  lead                      | `Every native potato that the community knows, and how safe it is this season.`
  lead_closed(season: Text) | `Every native potato that the community knows, and how safe it was when {season} closed.`
  lead_no_record            | `Every native potato that the community knows. Once a season has closed, you'll see how safe each one was.`
  add                       | `Add a variety`
  variety                   | `Variety`
  standing                  | `This season`
  last_season               | `Last season`
  missing                   | `Missing`
  notes                     | `Notes`
  empty                     | `No varieties have been added yet.`
}

Say is translated
