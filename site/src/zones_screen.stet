// Where a coordinator makes zones, and groups the fields into them.
import calls
import icons { Icon }
import messages
import widgets/dialog
import widgets/menus
import ../../share/zone { Zone }
import ../../src/zones
import ./labels { ThreatIcon }
import ./placing { FieldTable }
import ./shell { Shell }
import ./zone_forms { EditZoneDialog, NewZoneDialog }

view ZonesScreen() at "/zones" in Shell {
  live grouping = await Server.zones.grouping()
  live unplaced = @grouping.fields.count(it => it.placement.zone_id is none)
  var is_adding = false

  <title>{say(:title)}</title>
  <header>
    <hgroup><h1>{say(:title)}</h1><p>{say(:lead)}</p></hgroup>
    <button class="primary" on.click={@is_adding = true}>{say(:add)}</button>
  </header>
  if @grouping.zones.is_empty() { <p class="empty">{say(:no_zones)}</p> }
  <div class="cards">
    for shown in @grouping.zones {
      <ZoneCard
        shown={shown}
        field_count={@grouping.fields.count(it => it.placement.zone_id == shown.id)}
      />
    }
  </div>
  <section>
    <h2>{say(:fields)}</h2>
    if @unplaced > 0 { <p class="alert warning">{say(:unplaced(@unplaced))}</p> }
    <FieldTable grouping={@grouping}/>
  </section>
  if @is_adding { <NewZoneDialog on.close={@is_adding = false}/> }
}

view ZoneCard(shown: Zone, field_count: Int) {
  live name = shown.details.name
  live decision = calls.deciding_on(shown)
  var is_editing = false

  action remove() {
    skip if running

    if await dialog.confirm(
      say(:ask_removal(@name)),
      detail: say(:removal_cost),
      accept: say(:remove),
      is_destructive: true,
    ) {
      await Server.zones.remove(@decision.seen)
    }
  }

  <article class="card">
    <div class="row heading">
      <h2>{@name}</h2>
      <menus.Menu class="ghost icon" aria-label={say(:change(@name))}>
        view label() { <Icon name={icons.ellipsis}/> }
        <menus.MenuItem on.click={@is_editing = true}>{say(:edit_zone)}</menus.MenuItem>
        <menus.MenuItem on.click={remove()}>{say(:remove_zone)}</menus.MenuItem>
      </menus.Menu>
    </div>
    <p class="zone-tag">
      <ThreatIcon threat={shown.details.threat}/>{labels.zone_summary(shown.details)}
    </p>
    <p class="muted">{say(:field_count(field_count))}</p>
  </article>
  if @is_editing {
    <EditZoneDialog shown={shown} on.close={@is_editing = false}/>
  }
}

table Say                 | text: Literal? {
  title                   | `Zones`
  lead                    | `Put fields in the same zone if one frost or disease would hit them together.`
  add                     | `Add a zone`
  no_zones                | `There are no zones yet. It takes two to protect a variety.`
  fields                  | `Every family's fields`
  unplaced(count: Int)    | `{count, plural, one {# field has no zone, so it protects} other {# fields have no zone, so they protect}} nothing yet.`
  field_count(count: Int) | `{count, plural, =0 {No fields} one {# field} other {# fields}}`
  change(name: Text)      | `Change {name}`
  edit_zone               | `Edit the zone`
  remove_zone             | `Remove the zone`
  ask_removal(name: Text) | `Remove {name}?`
  removal_cost            | `Its fields will protect nothing until you put them in another zone.`
  remove                  | `Remove`
}

Say is translated
