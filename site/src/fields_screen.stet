// A family's own fields, under what it has still to plant from its harvest.
import messages
import ../../src/farm
import ../../src/replanting { Waiting }
import ../../src/seasons
import ./field_card { FieldCard }
import ./field_forms { NewFieldDialog }
import ./labels { MarkBadge, VarietyLinks }
import ./shell { Shell }

view FieldsScreen() at "/fields" in Shell {
  live fields = await Server.farm.fields()
  live harvest = await Server.replanting.harvest()
  live past = await Server.seasons.past()
  var is_adding = false

  <title>{say(:title)}</title>
  <header>
    <hgroup><h1>{say(:title)}</h1><p>{say(:lead)}</p></hgroup>
    <button class="primary" on.click={@is_adding = true}>{say(:add_field)}</button>
  </header>
  if not @harvest.waiting.is_empty() { <StillToPlant waiting={@harvest.waiting}/> }
  if @fields.is_empty() { <p class="empty">{say(:no_fields)}</p> }
  <div class="cards">
    for field in @fields {
      <FieldCard field={field} sources={@harvest.sources} season={@past.size}/>
    }
  </div>
  if @is_adding { <NewFieldDialog on.close={@is_adding = false}/> }
}

// Just after a close this is the whole harvest, so each mark is drawn once, above its varieties.
view StillToPlant(waiting: [Waiting]) {
  live marks = Set.of(waiting.map(it => it.mark)).keys()

  <section id="to-plant">
    <hgroup><h2>{say(:to_plant)}</h2><p>{say(:to_plant_lead)}</p></hgroup>
    for i, mark in @marks key i {
      <div class="group">
        if mark is none { <span class="badge">{say(:planted_by_others)}</span> }
        <MarkBadge mark={mark}/>
        <VarietyLinks varieties={waiting.filter(it => it.mark == mark).map(it => copy it.variety)}/>
      </div>
    }
  </section>
}

table Say           | text: Literal? {
  title             | `Our fields`
  lead              | `What your family plans to plant this season. Nobody else can change it.`
  add_field         | `Add a field`
  no_fields         | `You have no fields yet. Add one, and then say what you'll plant in it.`
  to_plant          | `Still to plant`
  to_plant_lead     | `You harvested these last season, and haven't planted them yet.`
  planted_by_others | `In other families' plans`
}

Say is translated
