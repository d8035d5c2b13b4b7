// One of a family's fields, with its plan for this season, or else its earlier one.
import icons { Icon }
import locale
import messages
import ../../src/farm { OwnField, Planting }
import ../../src/replanting { Source }
import ./field_forms { PlantDialog, RecountDialog }
import ./field_menus { FieldMenu, PlantingMenu }
import ./field_questions { start_empty }
import ./harvest_form { HarvestDialog }
import ./labels { StandingBadge, VarietyLink, VarietyLinks, ZoneTag }

pub view FieldCard(field: OwnField, sources: List<Source>, season: Int) {
  var is_replanting = false

  <article class="card stack" aria-label={field.details.name}>
    <div class="row heading">
      <hgroup><h2>{field.details.name}</h2><p><ZoneTag zone={field.zone}/></p></hgroup>
      <FieldMenu field={field}/>
    </div>
    if field.is_current { <Plan field={field}/> } else { <EarlierPlan field={field}/> }
    if not sources.is_empty() {
      <button on.click={@is_replanting = true}>
        <Icon name={icons.shopping_basket}/>{say(:from_harvest)}
      </button>
    }
    if @is_replanting {
      <HarvestDialog
        field={field}
        sources={sources}
        season={season}
        on.close={@is_replanting = false}
      />
    }
  </article>
}

view Plan(field: OwnField) {
  var is_planting = false

  <Fullness field={field}/>
  <ul class="list">
    for planting in field.plantings key planting.variety.id {
      <PlantingRow field={field} planting={planting}/>
    }
  </ul>
  if not field.lost.is_empty() {
    <div class="losses">
      <h3>{say(:lost_here)}</h3>
      <VarietyLinks varieties={field.lost}/>
    </div>
  }
  if field.room > 0 {
    <button on.click={@is_planting = true}><Icon name={icons.plus}/>{say(:plant)}</button>
  }
  if @is_planting {
    <PlantDialog field={field} on.close={@is_planting = false}/>
  }
}

view EarlierPlan(field: OwnField) {
  live names = field.plantings.map(it => copy it.variety.name)

  <p class="alert warning">{say(:not_planned)}</p>
  if not @names.is_empty() { <p>{say(:last_time(locale.list(@names)))}</p> }
  <div class="row">
    <button on.click={await Server.farm.replan(field.id, true)}>{say(:same_again)}</button>
    <button on.click={await start_empty(field)}>{say(:start_empty)}</button>
  </div>
}

view Fullness(field: OwnField) {
  live capacity = field.details.capacity

  <div>
    <progress aria-hidden="true" max={@capacity} value={@capacity - field.room}></progress>
    <div class="row">
      <span class="muted">{say(:room(field.room, @capacity))}</span>
      if field.coming > 0 {
        <a class="end" href="/seed">{say(:coming(field.coming))}</a>
      }
    </div>
  </div>
}

view PlantingRow(field: OwnField, planting: Planting) {
  var is_editing = false

  <li>
    <div class="row">
      <VarietyLink variety={planting.variety}/><StandingBadge standing={planting.standing}/>
    </div>
    <span class="row end">
      <span class="number">{locale.number(planting.count)}</span>
      <PlantingMenu field={field} planting={planting} on.recount={@is_editing = true}/>
    </span>
    if @is_editing {
      <RecountDialog field={field} planting={planting} on.close={@is_editing = false}/>
    }
  </li>
}

table Say                        | text: Literal? {
  room(room: Int, capacity: Int) | `{room, plural, =0 {Full} other {Room for # more}} · holds {capacity, number}`
  plant                          | `Plant a variety`
  from_harvest                   | `Plant from our harvest`
  coming(count: Int)             | `{count, number} on the way`
  not_planned                    | `A new season has begun. This field counts for nothing until you plan it. If it's resting this year, leave it as it is.`
  last_time(names: Text)         | `Last time it had {names}.`
  same_again                     | `Plant the same again`
  start_empty                    | `Start empty`
  lost_here                      | `Lost here this season`
}

Say is translated
