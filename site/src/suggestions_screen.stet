// Where the spare seed could go, so that more varieties are in two zones.
import icons { Icon }
import messages
import ../../src/suggestions { Advice, Exposed, Suggestion }
import ./asking
import ./labels { VarietyLink, ZoneTag }
import ./offers { NewOfferDialog }
import ./shell { Shell }
import ./steady { OneTapButton, PauseAfterMoves }

view SuggestionsScreen() at "/suggestions" in Shell {
  live advice = await Server.suggestions.advice()

  <title>{say(:title)}</title>
  <PauseAfterMoves shown={@advice}/>
  <hgroup><h1>{say(:title)}</h1><p>{say(:lead)}</p></hgroup>
  if @advice == (Advice {}) { <p class="empty">{say(:nothing)}</p> }
  <SuggestionList
    title={say(:ours)}
    shown={@advice.suggestions.filter(it => it.field.family.is_ours)}
  />
  <SuggestionList
    title={say(:theirs)}
    shown={@advice.suggestions.filter(it => not it.field.family.is_ours)}
  />
  <ExposedList
    title={say(:no_seed)}
    lead={say(:no_seed_lead)}
    shown={@advice.without_seed}
    wants_offers={true}
  />
  <ExposedList title={say(:no_room)} lead={say(:no_room_lead)} shown={@advice.without_room}/>
  <ExposedList title={say(:under_way)} lead={say(:under_way_lead)} shown={@advice.under_way}/>
}

view SuggestionList(title: Str, shown: [Suggestion]) {
  if shown.is_empty() { return }
  <section aria-label={title}>
    <h2>{title}</h2>
    <div class="cards">
      for suggestion in shown key "{suggestion.seed.offer_id} {suggestion.field.id}" {
        <SuggestionCard suggestion={suggestion}/>
      }
    </div>
  </section>
}

view SuggestionCard(suggestion: Suggestion) {
  Suggestion { exposed, seed, field, count } = suggestion

  <article class="card stack">
    <h3><VarietyLink variety={exposed.variety}/></h3>
    <div class="route">
      <Whereabouts exposed={exposed}/>
      <Icon name={icons.arrow_right}/>
      <strong><ZoneTag zone={field.zone}/></strong>
    </div>
    <dl>
      <dt>{say(:seed)}</dt>
      <dd class="wraps">{say(:seed_from(count, seed.family.name))}</dd>
      <dt>{say(:field)}</dt>
      <dd class="wraps">"{field.name} · {field.family.name}"</dd>
    </dl>
    if field.family.is_ours {
      <OneTapButton class="primary wraps" on.click={await asking.get_seed(seed, field.id, count)}>
        {asking.button_words(seed)}
      </OneTapButton>
    } else {
      <a href="/varieties/{exposed.variety.id}">{say(:other_fields)}</a>
    }
  </article>
}

view Whereabouts(exposed: Exposed) {
  if exposed.zones.is_empty() { <span class="muted">{say(:in_no_zone)}</span> }
  for zone in exposed.zones { <ZoneTag zone={zone}/> }
}

view ExposedList(title: Str, lead: Str, shown: [Exposed], wants_offers: Bool = false) {
  if shown.is_empty() { return }
  <section aria-label={title}>
    <hgroup><h2>{title}</h2><p>{lead}</p></hgroup>
    <ul class="cards">
      for exposed in shown.sorted_by(it => not it.we_grow_it) key exposed.variety.id {
        <ExposedRow exposed={exposed} may_offer={wants_offers and exposed.we_grow_it}/>
      }
    </ul>
  </section>
}

view ExposedRow(exposed: Exposed, may_offer: Bool) {
  var is_offering = false

  <li>
    <div>
      <div class="whole-words"><VarietyLink variety={exposed.variety}/></div>
      <small class="row muted"><Whereabouts exposed={exposed}/></small>
    </div>
    if may_offer {
      <button on.click={@is_offering = true}>{say(:offer)}</button>
    }
    if @is_offering {
      <NewOfferDialog variety={exposed.variety} on.close={@is_offering = false}/>
    }
  </li>
}

table Say                             | text: Literal? {
  title                               | `Suggestions`
  lead                                | `Where spare seed could give a variety another zone. Each family decides about its own fields.`
  nothing                             | `No variety needs another zone right now.`
  ours                                | `For your fields`
  theirs                              | `For other families' fields`
  seed                                | `Seed`
  field                               | `Field`
  seed_from(count: Int, family: Text) | `{count, plural, one {# seed potato} other {# seed potatoes}} from {family}`
  other_fields                        | `See every field with room`
  in_no_zone                          | `In no zone`
  no_seed                             | `Waiting for seed`
  no_seed_lead                        | `Nobody offers seed of these, or it has all already been asked for.`
  no_room                             | `Waiting for room`
  no_room_lead                        | `There's seed for these, but any room in other zones is taken, or needed for the suggestions. A field's room counts once it has a zone and a plan for this season, unless it lists a loss.`
  under_way                           | `On the way`
  under_way_lead                      | `These will be protected once the seed that was asked for is in a plan.`
  offer                               | `Offer seed`
}

Say is translated
