// A family's spare seed, and the seed that it's giving or receiving.
import messages
import ../../src/inbox
import ../../src/seed
import ../../src/seed_back
import ./lapsed { LapsedList }
import ./missed { MissedList }
import ./offers { NewOfferDialog, OfferRow }
import ./requests { RequestList }
import ./shell { Shell }
import ./steady { PauseAfterMoves }

view SeedScreen() at "/seed" in Shell {
  live own_offers = await Server.seed.offers()
  live lapsed = await Server.seed.offered_before()
  live handovers = await Server.inbox.requests()
  live back = await Server.seed_back.list()
  var is_offering = false

  <title>{say(:title)}</title>
  <PauseAfterMoves shown={(@handovers, @back, @own_offers, @lapsed)}/>
  <header>
    <hgroup><h1>{say(:title)}</h1><p>{say(:lead)}</p></hgroup>
    <button class="primary" on.click={@is_offering = true}>{say(:offer)}</button>
  </header>
  <RequestList title={say(:our_turn)} requests={@handovers.our_turn}/>
  <RequestList title={say(:their_turn)} requests={@handovers.their_turn}/>
  <MissedList back={@back}/>
  <section id="offers">
    <h2>{say(:offered)}</h2>
    if @own_offers.is_empty() { <p class="empty">{say(:no_offers)}</p> }
    <ul class="list">
      for offer in @own_offers { <OfferRow offer={offer}/> }
    </ul>
  </section>
  <LapsedList lapsed={@lapsed}/>
  <RequestList title={say(:finished)} requests={@handovers.finished}/>
  if @is_offering { <NewOfferDialog on.close={@is_offering = false}/> }
}

table Say    | text: Literal? {
  title      | `Our seed`
  lead       | `A handful of spare seed potatoes is enough to start a variety in a second zone.`
  offer      | `Offer seed`
  offered    | `What we can spare`
  no_offers  | `You aren't offering any seed.`
  our_turn   | `Waiting for you`
  their_turn | `Waiting for the other family`
  finished   | `Earlier requests`
}

Say is translated
