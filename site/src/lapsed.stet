// A family's offers from earlier seasons, which it can offer again.
import messages
import ../../src/seed { OwnOffer }
import ./labels { VarietyLink }
import ./offers { AskedBadge, SpareDialog }

pub view LapsedList(offers: [OwnOffer]) {
  if offers.is_empty() { return }
  <section id="lapsed">
    <hgroup><h2>{say(:title)}</h2><p>{say(:lead)}</p></hgroup>
    <ul class="list">
      for offer in offers { <LapsedRow offer={offer}/> }
    </ul>
  </section>
}

view LapsedRow(offer: OwnOffer) {
  var is_offering = false

  <li>
    <div><VarietyLink variety={offer.variety}/></div>
    <AskedBadge count={offer.asked}/>
    <span>{say(:last_number(offer.spare))}</span>
    <button on.click={@is_offering = true}>{say(:again)}</button>
    if @is_offering {
      <SpareDialog offer={offer} has_lapsed={true} on.close={@is_offering = false}/>
    }
  </li>
}

table Say | text: Literal? {
  title | `Offered before`
  lead | `These lapsed when a season closed. Nobody can ask for one until you offer it again.`
  last_number(count: Int) | `{count, number}`
  again | `Offer again`
}

Say is translated
