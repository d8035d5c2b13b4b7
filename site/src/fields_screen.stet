// A family's own fields, each with its plan for this season.
import calls { Seen }
import icons { Icon }
import locale
import messages
import widgets/dialog
import widgets/menus
import ../../share/potato { VarietyCount }
import ../../src/farm { OwnField, Planting }
import ../../src/replanting { Source, Waiting }
import ../../src/seasons
import ./field_forms { EditFieldDialog, NewFieldDialog, PlantDialog, RecountDialog }
import ./harvest_form { HarvestDialog }
import ./labels { MarkBadge, StandingBadge, VarietyLink, VarietyLinks, ZoneTag }
import ./shell { Shell }

view FieldsScreen() at "/fields" in Shell {
  live fields = await Server.farm.fields()
  live harvest = await Server.replanting.harvest()
  live past = await Server.seasons.past()
  var is_adding = false

  <title>{say(:title)}</title>
  <header>
    <hgroup><h1>{say(:title)}</h1><p>{say(:lead)}</p></hgroup>
    <button class="primary" on.click={@is_adding = true}>{say(:add_field)}</button>
  </header>
  if not @harvest.waiting.is_empty() { <StillToPlant waiting={@harvest.waiting}/> }
  if @fields.is_empty() { <p class="empty">{say(:no_fields)}</p> }
  <div class="cards">
    for field in @fields {
      <FieldCard field={field} sources={@harvest.sources} season={@past.size}/>
    }
  </div>
  if @is_adding { <NewFieldDialog on.close={@is_adding = false}/> }
}

// Just after a close this is the whole harvest, so each mark is drawn once, above its varieties.
view StillToPlant(waiting: [Waiting]) {
  live marks = Set.of(waiting.map(it => it.mark)).keys()

  <section id="to-plant">
    <hgroup><h2>{say(:to_plant)}</h2><p>{say(:to_plant_lead)}</p></hgroup>
    for i, mark in @marks key i {
      <div class="group">
        if mark is none { <span class="badge">{say(:planted_by_others)}</span> }
        <MarkBadge mark={mark}/>
        <VarietyLinks varieties={waiting.filter(it => it.mark == mark).map(it => copy it.variety)}/>
      </div>
    }
  </section>
}

view FieldCard(field: OwnField, sources: List<Source>, season: Int) {
  var is_replanting = false

  <article class="card stack" aria-label={field.details.name}>
    <div class="row heading">
      <hgroup><h2>{field.details.name}</h2><p><ZoneTag zone={field.zone}/></p></hgroup>
      <FieldMenu field={field}/>
    </div>
    if field.is_current { <Plan field={field}/> } else { <EarlierPlan field={field}/> }
    if not sources.is_empty() {
      <button on.click={@is_replanting = true}>
        <Icon name={icons.shopping_basket}/>{say(:from_harvest)}
      </button>
    }
    if @is_replanting {
      <HarvestDialog
        field={field}
        sources={sources}
        season={season}
        on.close={@is_replanting = false}
      />
    }
  </article>
}

view Plan(field: OwnField) {
  var is_planting = false

  <Fullness field={field}/>
  <ul class="list">
    for planting in field.plantings key planting.variety.id {
      <PlantingRow field={field} planting={planting}/>
    }
  </ul>
  if not field.lost.is_empty() {
    <div class="losses">
      <h3>{say(:lost_here)}</h3>
      <VarietyLinks varieties={field.lost}/>
    </div>
  }
  if field.room > 0 {
    <button on.click={@is_planting = true}><Icon name={icons.plus}/>{say(:plant)}</button>
  }
  if @is_planting {
    <PlantDialog field={field} on.close={@is_planting = false}/>
  }
}

view EarlierPlan(field: OwnField) {
  live names = field.plantings.map(it => copy it.variety.name)

  <p class="alert warning">{say(:not_planned)}</p>
  if not @names.is_empty() { <p>{say(:last_time(locale.list(@names)))}</p> }
  <div class="row">
    <button on.click={await Server.farm.replan(field.id, true)}>{say(:same_again)}</button>
    <button on.click={await start_empty(field)}>{say(:start_empty)}</button>
  </div>
}

// `field` is copied when the question is asked, so no refresh changes it.
fn start_empty(take field: OwnField) {
  if await confirm_emptying(field) { await Server.farm.replan(field.id, false, field.season) }
}

fn confirm_emptying(field: OwnField) -> Bool {
  if field.plantings.is_empty() { return true }
  await dialog.confirm(
    say(:ask_emptying(field.details.name)),
    detail: say(:will_go(field.plantings.size, field.details.name)),
    accept: say(:erase),
    is_destructive: true,
  )
}

view Fullness(field: OwnField) {
  live capacity = field.details.capacity

  <div>
    <progress aria-hidden="true" max={@capacity} value={@capacity - field.room}></progress>
    <div class="row">
      <span class="muted">{say(:room(field.room, @capacity))}</span>
      if field.coming > 0 {
        <a class="end" href="/seed">{say(:coming(field.coming))}</a>
      }
    </div>
  </div>
}

view FieldMenu(field: OwnField) {
  live decision = calls.deciding_on(field)
  live at_stake: List<Planting> = if field.is_current { field.plantings } else { [] }
  var is_editing = false

  <menus.Menu class="ghost icon" aria-label={say(:change(field.details.name))}>
    view label() { <Icon name={icons.ellipsis}/> }
    <menus.MenuItem on.click={@is_editing = true}>{say(:edit_field)}</menus.MenuItem>
    if not @at_stake.is_empty() {
      <menus.MenuItem
        on.click={await report_loss(field, @at_stake, say(:ask_all_lost(field.details.name)))}
      >
        {say(:all_lost)}
      </menus.MenuItem>
    }
    <menus.MenuItem
      on.click={
        if await confirm_removal(field.details.name, @at_stake) {
          await Server.farm.remove_field(@decision.seen)
        }
      }
    >
      {say(:remove_field)}
    </menus.MenuItem>
  </menus.Menu>
  if @is_editing {
    <EditFieldDialog field={field} on.close={@is_editing = false}/>
  }
}

view PlantingRow(field: OwnField, planting: Planting) {
  live decision = calls.deciding_on(planting)
  var is_editing = false

  <li>
    <div class="row">
      <VarietyLink variety={planting.variety}/><StandingBadge standing={planting.standing}/>
    </div>
    <span class="row end">
      <span class="number">{locale.number(planting.count)}</span>
      <menus.Menu class="ghost icon" aria-label={say(:change(planting.variety.name))}>
        view label() { <Icon name={icons.ellipsis}/> }
        <menus.MenuItem on.click={@is_editing = true}>{say(:recount)}</menus.MenuItem>
        <menus.MenuItem
          on.click={
            question = say(:ask_lost(planting.variety.name, field.details.name))
            await report_loss(field, [copy planting], question)
          }
        >
          {say(:one_lost)}
        </menus.MenuItem>
        <menus.MenuItem
          on.click={
            if await confirm_removal(planting.variety.name, [copy planting]) {
              await Server.farm.unplant(field.id, @decision.seen)
            }
          }
        >
          {say(:unplant)}
        </menus.MenuItem>
      </menus.Menu>
    </span>
    if @is_editing {
      <RecountDialog field={field} planting={planting} on.close={@is_editing = false}/>
    }
  </li>
}

fn report_loss(take field: OwnField, take plantings: List<Planting>, question: Str) {
  is_sure = await dialog.confirm(
    question,
    detail: say(:will_be_lost(plantings.size)),
    accept: say(:report),
    is_destructive: true,
  )
  if not is_sure { return }
  dead = plantings.map(it => VarietyCount { variety_id: it.variety.id, count: it.count })

  // allow(unchecked-edit): `field` was copied when the question was asked, so no refresh changes it.
  await Server.farm.report_loss(field.id, Seen.of(field.season), dead)
}

// The choice is the family's, but they're told what it would cost the community.
fn confirm_removal(name: Str, plantings: [Planting]) -> Bool {
  lost = plantings.count(it => it.standing_without is :unplanted)
  exposed =
    plantings.count(it => it.standing is :protected and it.standing_without is not :protected)
  var warnings = List<Text>()
  if lost > 0 { warnings.push(say(:would_lose(lost))) }
  if exposed > 0 { warnings.push(say(:would_expose(exposed))) }
  await dialog.confirm(
    say(:ask_removal(name)),
    detail: warnings.join(" "),
    accept: say(:remove),
    is_destructive: true,
  )
}

table Say                              | text: Literal? {
  title                                | `Our fields`
  lead                                 | `What your family plans to plant this season. Nobody else can change it.`
  add_field                            | `Add a field`
  no_fields                            | `You have no fields yet. Add one, and then say what you'll plant in it.`
  room(room: Int, capacity: Int)       | `{room, plural, =0 {Full} other {Room for # more}} · holds {capacity, number}`
  plant                                | `Plant a variety`
  to_plant                             | `Still to plant`
  to_plant_lead                        | `You harvested these last season, and haven't planted them yet.`
  planted_by_others                    | `In other families' plans`
  from_harvest                         | `Plant from our harvest`
  change(name: Text)                   | `Change {name}`
  edit_field                           | `Edit the field`
  remove_field                         | `Remove the field`
  coming(count: Int)                   | `{count, number} on the way`
  not_planned                          | `A new season has begun. This field counts for nothing until you plan it. If it's resting this year, leave it as it is.`
  last_time(names: Text)               | `Last time it had {names}.`
  same_again                           | `Plant the same again`
  start_empty                          | `Start empty`
  ask_emptying(field: Text)            | `Start {field} empty?`
  will_go(count: Int, field: Text)     | `{count, plural, one {# variety} other {# varieties}} will go from {field}. This can't be undone.`
  erase                                | `Erase the old plan`
  recount                              | `Change the number`
  unplant                              | `Take it out of the plan`
  one_lost                             | `Report it lost`
  all_lost                             | `Report everything lost`
  ask_lost(variety: Text, field: Text) | `Was {variety} lost in {field}?`
  ask_all_lost(field: Text)            | `Was everything in {field} lost?`
  will_be_lost(count: Int)             | `{count, plural, one {# variety} other {# varieties}} will leave the plan, and be listed as lost until planted here again.`
  report                               | `Report the loss`
  lost_here                            | `Lost here this season`
  ask_removal(name: Text)              | `Remove {name}?`
  remove                               | `Remove`
  would_lose(count: Int)               | `{count, plural, one {# variety} other {# varieties}} would then be in no field at all.`
  would_expose(count: Int)             | `{count, plural, one {# variety} other {# varieties}} would no longer be protected.`
}

Say is translated
