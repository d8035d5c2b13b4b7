// A family's spare seed.
import messages
import ../../src/seed
import ./offers { NewOfferDialog, OfferRow }
import ./shell { Shell }

view SeedScreen() at "/seed" in Shell {
  live own_offers = await Server.seed.offers()
  var is_offering = false

  <title>{say(:title)}</title>
  <header>
    <hgroup><h1>{say(:title)}</h1><p>{say(:lead)}</p></hgroup>
    <button class="primary" on.click={@is_offering = true}>{say(:offer)}</button>
  </header>
  <section id="offers">
    <h2>{say(:offered)}</h2>
    if @own_offers.is_empty() { <p class="empty">{say(:no_offers)}</p> }
    <ul class="list">
      for offer in @own_offers { <OfferRow offer={offer}/> }
    </ul>
  </section>
  if @is_offering { <NewOfferDialog on.close={@is_offering = false}/> }
}

table Say   | text: Literal? {
  title     | `Our seed`
  lead      | `A handful of spare seed potatoes is enough to start a variety in a second zone.`
  offer     | `Offer seed`
  offered   | `What we can spare`
  no_offers | `You aren't offering any seed.`
}

Say is translated
