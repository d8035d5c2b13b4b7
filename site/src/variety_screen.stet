// One variety. Families also see who keeps it, and where else it could go.
import messages
import ../../src/account
import ../../src/keepers { Keepers }
import ../../src/openings { Destination, Family, OpenField }
import ../../src/seasons
import ../../src/varieties
import ./asking { SeedRow }
import ./labels { MarkBadge, StandingBadge, ZoneTag }
import ./shell { Shell }
import ./tuber { Tuber }
import ./variety_forms { CatalogButtons }

view VarietyScreen(id: Text) at "/varieties/{id}" in Shell {
  live entry = await Server.varieties.one(id)
  live kept = await Server.keepers.of_variety(id)
  live past = await Server.seasons.past()
  live me = await Server.account.me()
  live description = @entry.description

  <title>{@description.name}</title>
  <div class="portrait">
    <Tuber look={@description.look} size={:large}/>
    <div class="stack">
      <h1 class="whole-words">{@description.name}</h1>
      if not @description.notes.is_blank() { <p class="whole-words">{@description.notes}</p> }
      <div class="row wraps">
        <StandingBadge standing={@entry.standing}/>
        <MarkBadge mark={@entry.mark}/>
        if not @me.rights.may_farm
            and @entry.standing is not none
            and @past.last() is some(closed) {
          <span class="muted">{say(:when_closed(closed.name))}</span>
        }
        if @me.rights.may_coordinate { <CatalogButtons id={id} description={@description}/> }
      </div>
    </div>
  </div>
  if @kept is some(kept) {
    <div class="columns">
      <PlannedIn kept={kept}/>
      <HarvestedBy families={kept.harvesters}/>
      <SpareSeed kept={kept}/>
      <RoomElsewhere fields={kept.open_fields}/>
    </div>
  } else {
    <p class="muted">{say(:private)}</p>
  }
}

view PlannedIn(kept: Keepers) {
  <section id="planned">
    <h2>{say(:planned_in)}</h2>
    if kept.keepings.is_empty() { <p class="muted">{say(:nowhere)}</p> }
    <ul class="list">
      for keeping in kept.keepings {
        <li>
          <div>
            <ZoneTag zone={keeping.zone}/>
            <small>"{keeping.field_name} · {keeping.family.name}"</small>
          </div>
          {say(:potatoes(keeping.count))}
        </li>
      }
    </ul>
  </section>
}

view HarvestedBy(families: [Family]) {
  <section id="harvested">
    <h2>{say(:harvested_by)}</h2>
    if families.is_empty() { <p class="muted">{say(:no_harvest)}</p> }
    <ul class="list">
      for family in families key family.id { <li>{family.name}</li> }
    </ul>
  </section>
}

view SpareSeed(kept: Keepers) {
  live own_fields = kept.open_fields
    .filter(it => it.family.is_ours)
    .map(it => Destination { id: it.id, name: it.name, zone: it.zone, room: it.room })

  <section id="spare">
    <h2>{say(:spare_seed)}</h2>
    if kept.seeds.is_empty() { <p class="muted">{say(:no_seed)}</p> }
    <ul class="list">
      for seed in kept.seeds {
        <SeedRow seed={seed} own_fields={@own_fields}/>
      }
    </ul>
  </section>
}

view RoomElsewhere(fields: [OpenField]) {
  <section id="room">
    <h2>{say(:room_elsewhere)}</h2>
    if fields.is_empty() { <p class="muted">{say(:no_room)}</p> }
    <ul class="list">
      for field in fields {
        <li>
          <div><ZoneTag zone={field.zone}/><small>"{field.name} · {field.family.name}"</small></div>
          {say(:room(field.room))}
        </li>
      }
    </ul>
  </section>
}

table Say                   | text: Literal? {
  when_closed(season: Text) | `When {season} closed`
  private                   | `Only the community's families can see who keeps this variety, and where.`
  planned_in                | `Where it's planned`
  nowhere                   | `It's in no field this season.`
  potatoes(count: Int)      | `{count, plural, one {# seed potato} other {# seed potatoes}}`
  harvested_by              | `Who harvested it`
  no_harvest                | `It's in no family's harvest from last season.`
  spare_seed                | `Spare seed`
  no_seed                   | `Nobody has any on offer.`
  room_elsewhere            | `Room in other zones`
  no_room                   | `No field in another zone has room.`
  room(count: Int)          | `Room for {count, number}`
}

Say is translated
