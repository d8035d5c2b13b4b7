// The first screen, which says how many varieties one failed zone could take.
import messages
import ../../share/standing { Tally }
import ../../src/account
import ../../src/risk
import ../../src/seasons
import ../../src/varieties { ListedVariety }
import ./mountain { ExampleMountain, Mountain }
import ./season_history { SeasonHistory }
import ./shell { Shell }
import ./tuber { Tuber }

view HomeScreen() at "/" in Shell {
  live listed = await Server.varieties.list()
  live risks = await Server.risk.by_zone()
  live past = await Server.seasons.past()
  live me = await Server.account.me()
  live tally = standing.tally(@listed.map(it => it.standing))

  <hgroup><h1><Headline tally={@tally}/></h1><p>{say(:lead)}</p></hgroup>
  <dl class="stats">
    <div><dt>{say(:at_risk)}</dt><dd class="danger">"{@tally.at_risk}"</dd></div>
    <div><dt>{say(:protected)}</dt><dd class="success">"{@tally.protected}"</dd></div>
    <div><dt>{say(:unplanted)}</dt><dd>"{@tally.unplanted}"</dd></div>
  </dl>
  if @risks is some(risks) {
    if risks.any(it => it.field_count > 0) { <Mountain risks={risks}/> } else { <FirstSteps/> }
  } else {
    <ExampleMountain/>
  }
  <Shelf
    title={say(:at_risk)}
    lead={say(:at_risk_lead)}
    listed={@listed.filter(it => it.standing.is_at_risk())}
  />
  <Shelf
    title={say(:unplanted)}
    lead={say(:unplanted_lead)}
    listed={@listed.filter(it => it.standing is :unplanted)}
  />
  <Shelf
    title={say(:protected)}
    lead={say(:protected_lead)}
    listed={@listed.filter(it => it.standing is :protected)}
  />
  <SeasonHistory
    past={@past}
    current={@tally}
    may_close={@me.rights.may_coordinate and not @listed.is_empty()}
  />
}

view Headline(tally: Tally) {
  if tally.at_risk > 0 {
    {say(:some_at_risk(tally.at_risk))}
  } else if tally.protected > 0 {
    {say(:none_at_risk)}
  } else {
    {say(:nothing_planned)}
  }
}

view FirstSteps() {
  <div class="card stack">
    <h2>{say(:begin)}</h2>
    <ol>
      <li><a href="/varieties">{say(:step_varieties)}</a></li>
      <li><a href="/fields">{say(:step_fields)}</a></li>
      <li>{say(:step_zones)}</li>
    </ol>
  </div>
}

// A community can have over a thousand varieties, which is too many to draw on a phone.
const shelf_size = 24

view Shelf(title: Str, lead: Str, listed: [ListedVariety]) {
  if listed.is_empty() { return }
  <section aria-label={title}>
    <hgroup><h2>{title}</h2><p>{lead}</p></hgroup>
    <ul class="shelf">
      for entry in listed[..min(listed.size, shelf_size)] key entry.variety.id {
        <li>
          <a href="/varieties/{entry.variety.id}">
            <Tuber look={entry.variety.look}/>{entry.variety.name}
          </a>
        </li>
      }
    </ul>
    if listed.size > shelf_size {
      <a href="/varieties">{say(:more(listed.size - shelf_size))}</a>
    }
  </section>
}

table Say                  | text: Literal? {
  some_at_risk(count: Int) | `{count, plural, one {# variety is} other {# varieties are}} one frost or blight away from being lost`
  none_at_risk             | `Every planted variety is in at least two zones`
  nothing_planned          | `Nothing is planned for this season yet`
  lead                     | `A native potato is protected only when it's planned in at least two different zones, however many families grow it.`
  at_risk                  | `At risk`
  at_risk_lead             | `One failed zone could take each of these from the whole community.`
  protected                | `Protected`
  protected_lead           | `These would live on if any one zone failed.`
  unplanted                | `Not planted`
  unplanted_lead           | `These are in no field's plan this season.`
  more(count: Int)         | `See {count} more in the catalog`
  begin                    | `How to begin`
  step_varieties           | `Add the varieties that your family keeps.`
  step_fields              | `Add your fields, and say what you'll plant in each.`
  step_zones               | `A coordinator then groups the fields into zones, and this page shows what each could take.`
}

Say is translated
