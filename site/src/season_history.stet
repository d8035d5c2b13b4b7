// How protection has changed from season to season, and the coordinator's button that closes one.
import calls { Seen }
import messages
import ../../share/standing { Tally }
import ../../src/seasons { PastSeason }
import ./form_dialog { FormButtons, FormDialog }
import ./layout { Input }

// `current` is none for a visitor.
pub view SeasonHistory(past: [PastSeason], current: Tally?, may_close: Bool) {
  // The number of the season that the form was opened in. If the form followed the current one, it
  // would go on to close the next season once another coordinator had closed this one.
  var closing: Int? = none

  if past.is_empty() and not may_close { return }
  <section id="seasons">
    <header>
      <h2>{say(:title)}</h2>
      if may_close {
        <button on.click={@closing = past.size}>{say(:close)}</button>
      }
    </header>
    <ul class="list">
      if current is some(tally) { <SeasonRow name={say(:this_season)} tally={tally}/> }
      for season in past.reversed() { <SeasonRow name={season.name} tally={season.tally}/> }
    </ul>
  </section>
  if @closing is some(number) {
    <CloseDialog number={number} on.close={@closing = none}/>
  }
}

view SeasonRow(name: Str, tally: Tally) {
  <li>
    <div>
      <strong>{name}</strong>
      <div class="bar" aria-hidden="true">
        <span class="safe" style.flex-grow={tally.protected}></span>
        <span class="risky" style.flex-grow={tally.at_risk}></span>
        <span style.flex-grow={tally.unplanted}></span>
      </div>
      <small>{say(:totals(tally.protected, tally.at_risk, tally.unplanted))}</small>
    </div>
  </li>
}

view CloseDialog(number: Int, on.close) {
  <FormDialog title={say(:close)} on.close={on.close()}>
    <p>{say(:warning)}</p>
    <form
      on.submit={
        // allow(unchecked-edit): `number` is fixed when the form opens, so no refresh changes it.
        await Server.seasons.close(Seen.of(number), form)
        on.close()
      }
    >
      <Input label={say(:season_name)} hint={say(:name_hint)} name="name" required/>
      <FormButtons accept={say(:accept)} on.cancel={on.close()}/>
    </form>
  </FormDialog>
}

table Say     | text: Literal? {
  title       | `Season by season`
  this_season | `This season`
  totals(safe: Int, at_risk: Int, unplanted: Int) | `{safe} protected · {at_risk} at risk · {unplanted} not planted`
  close       | `Close this season`
  warning     | `Do this after the harvest. Today's standings and totals are kept and shown to visitors, each family's harvest replaces its last one, and no field counts until its family has planned it again. Every offer of seed lapses until its family offers it again. Closing can't be undone.`
  season_name | `Name of the season that's ending`
  name_hint   | `Such as 2026–27.`
  accept      | `Close it`
}

Say is translated
