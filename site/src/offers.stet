// The seed that a family offers, and the forms that change it.
import calls
import editing { Draft }
import icons { Icon }
import messages
import widgets/menus
import ../../share/potato { Variety }
import ../../src/seed { OwnOffer }
import ./form_dialog { FormButtons, FormDialog }
import ./labels { VarietyLink }
import ./pickers { CountInput, VarietyPicker }

pub view OfferRow(offer: OwnOffer) {
  live decision = calls.deciding_on(offer)
  var is_editing = false

  <li>
    <div><VarietyLink variety={offer.variety}/></div>
    <span class="row end">
      <AskedBadge count={offer.asked}/>
      <span>{say(:spare(offer.spare))}</span>
      <menus.Menu class="ghost icon" aria-label={say(:change(offer.variety.name))}>
        view label() { <Icon name={icons.ellipsis}/> }
        <menus.MenuItem on.click={@is_editing = true}>{say(:recount)}</menus.MenuItem>
        <menus.MenuItem on.click={await Server.seed.withdraw(@decision.seen)}>
          {say(:stop_offering)}
        </menus.MenuItem>
      </menus.Menu>
    </span>
    if @is_editing {
      <SpareDialog offer={offer} on.close={@is_editing = false}/>
    }
  </li>
}

pub view AskedBadge(count: Int) {
  if count > 0 { <span class="badge warning">{say(:asked(count))}</span> }
}

pub view NewOfferDialog(variety: Variety? = none, on.close) {
  <FormDialog title={say(:new_offer)} on.close={on.close()}>
    <form
      on.submit={
        // allow(unchecked-edit): This only adds, and is refused if there's an offer already.
        _ = await Server.seed.offer(form)
        on.close()
      }
    >
      <VarietyPicker initial={variety}/>
      <CountInput name="spare" hint={say(:spare_hint)}/>
      <FormButtons on.cancel={on.close()}/>
    </form>
  </FormDialog>
}

// Saving a lapsed offer's number offers it again.
pub view SpareDialog(offer: OwnOffer, has_lapsed: Bool = false, on.close) {
  var draft = Draft.of(offer.spare)

  <FormDialog title={offer.variety.name} on.close={on.close()}>
    <form
      edits={edit @draft}
      key={offer.id}
      on.submit={
        if has_lapsed {
          await Server.seed.offer_again(offer.id, form)
        } else {
          await Server.seed.change_spare(offer.id, form)
        }

        on.close()
      }
    >
      <CountInput value={edit @draft} hint={say(:spare_hint)} autofocus/>
      <FormButtons on.cancel={on.close()}/>
    </form>
  </FormDialog>
}

table Say            | text: Literal? {
  spare(count: Int)  | `{count, number} spare`
  change(name: Text) | `Change {name}`
  asked(count: Int)  | `{count, number} asked for`
  recount            | `Change the number`
  stop_offering      | `Stop offering it`
  new_offer          | `New offer`
  spare_hint         | `Count only what's left after your own plans.`
}

Say is translated
