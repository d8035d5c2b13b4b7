// A family's offers from earlier seasons, which it can offer again or clear.
import messages
import widgets/dialog
import ../../src/seed { LapsedOffer, Offering, OwnOffer }
import ./labels { VarietyLink }
import ./offers { AskedBadge, SpareDialog }

pub view LapsedList(lapsed: [LapsedOffer]) {
  live clearable = lapsed.filter(it => it.offer.asked == 0).map(it => copy it.offering)

  if lapsed.is_empty() { return }
  <section id="lapsed">
    <header>
      <hgroup><h2>{say(:title)}</h2><p>{say(:lead)}</p></hgroup>
      <button disabled={@clearable.is_empty()} on.click={await clear(@clearable)}>
        {say(:clear)}
      </button>
    </header>
    if @clearable.size < lapsed.size { <p class="muted">{say(:asked_stay)}</p> }
    <ul class="list">
      for it in lapsed key it.offer.id { <LapsedRow offer={it.offer}/> }
    </ul>
  </section>
}

// `agreed` is copied when the question is asked, so no refresh adds to it.
fn clear(take agreed: List<Offering>) {
  is_sure = await dialog.confirm(
    say(:ask_clearing),
    detail: say(:will_go(agreed.size)),
    accept: say(:accept),
    is_destructive: true,
  )
  if is_sure { await Server.seed.clear_lapsed(agreed) }
}

view LapsedRow(offer: OwnOffer) {
  var is_offering = false

  <li>
    <div><VarietyLink variety={offer.variety}/></div>
    <AskedBadge count={offer.asked}/>
    <span>{say(:last_number(offer.spare))}</span>
    <button on.click={@is_offering = true}>{say(:again)}</button>
    if @is_offering {
      <SpareDialog offer={offer} has_lapsed={true} on.close={@is_offering = false}/>
    }
  </li>
}

table Say                 | text: Literal? {
  title                   | `Offered before`
  lead                    | `These lapsed when a season closed. Nobody can ask for one until you offer it again.`
  last_number(count: Int) | `{count, plural, one {# seed potato} other {# seed potatoes}}`
  again                   | `Offer again`
  clear                   | `Clear these`
  asked_stay              | `An offer can't be cleared until you've answered its requests.`
  ask_clearing            | `Clear what you offered before?`
  will_go(count: Int)     | `{count, plural, one {# offer} other {# offers}} will go. This can't be undone.`
  accept                  | `Clear the offers`
}

Say is translated
