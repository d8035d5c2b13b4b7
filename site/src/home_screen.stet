// The first screen, which says how many varieties one failed zone could take. Families see this
// season, and visitors the latest that has closed.
import messages
import ../../share/standing { Mark, Tally }
import ../../src/account
import ../../src/risk
import ../../src/seasons { PastSeason }
import ../../src/varieties { ListedVariety }
import ./labels
import ./mountain { ExampleMountain, Mountain }
import ./season_history { SeasonHistory }
import ./shell { Shell }
import ./tuber { Tuber }

view HomeScreen() at "/" in Shell {
  live listed = await Server.varieties.list()
  live risks = await Server.risk.by_zone()
  live past = await Server.seasons.past()
  live me = await Server.account.me()
  live is_family = @me.rights.may_farm
  live current: Tally? = if @is_family {
    standing.tally(@listed.filter_map(it => it.standing))
  } else {
    none
  }

  if @current is some(tally) {
    <Summary headline={headline_now(tally)} tally={tally}/>
  } else if @past.last() is some(closed) {
    <Summary headline={headline_of(closed)} tally={closed.tally}/>
  } else {
    <Summary headline={say(:none_closed)} tally={none}/>
  }
  if @risks is some(risks) {
    if risks.any(it => it.field_count > 0) { <Mountain risks={risks}/> } else { <FirstSteps/> }
  } else {
    <ExampleMountain/>
  }
  <Shelves listed={@listed} closed={if @is_family { none } else { @past.last()?.name }}/>
  <SeasonHistory
    past={@past}
    current={@current}
    may_close={@me.rights.may_coordinate and not @listed.is_empty()}
  />
}

fn headline_now(tally: Tally) -> Text {
  if tally.at_risk > 0 { return say(:some_at_risk(tally.at_risk)) }
  if tally.protected > 0 { say(:none_at_risk) } else { say(:nothing_planned) }
}

fn headline_of(closed: PastSeason) -> Text {
  PastSeason { name, tally, .. } = closed
  if tally.at_risk > 0 { return say(:some_were_at_risk(name, tally.at_risk)) }
  if tally.protected > 0 { say(:none_were_at_risk(name)) } else { say(:nothing_was_planned(name)) }
}

view Summary(headline: Str, tally: Tally?) {
  <hgroup><h1>{headline}</h1><p>{say(:lead)}</p></hgroup>

  totals = tally else return

  <dl class="stats">
    <div><dt>{say(:at_risk)}</dt><dd class="danger">"{totals.at_risk}"</dd></div>
    <div><dt>{say(:protected)}</dt><dd class="success">"{totals.protected}"</dd></div>
    <div><dt>{say(:unplanted)}</dt><dd>"{totals.unplanted}"</dd></div>
  </dl>
}

// `closed` names the season that the standings are from, unless they're this season's.
view Shelves(listed: [ListedVariety], closed: Str?) {
  <Shelf
    title={say(:at_risk)}
    lead={if closed is some(name) { say(:was_at_risk_lead(name)) } else { say(:at_risk_lead) }}
    listed={listed.filter(it => it.standing?.is_at_risk() == true)}
  />
  for mark in Mark.all key mark {
    marked = listed.filter(it => it.mark == mark)
    <Shelf
      title={say(:counted(labels.mark_name(mark), marked.size))}
      lead={say(:mark_lead(mark))}
      listed={marked}
    />
  }
  <Shelf
    title={say(:unplanted)}
    lead={if closed is some(name) { say(:was_unplanted_lead(name)) } else { say(:unplanted_lead) }}
    listed={listed.filter(it => it.standing is some(:unplanted) and it.mark is none)}
  />
  <Shelf
    title={say(:protected)}
    lead={if closed is some(name) { say(:was_protected_lead(name)) } else { say(:protected_lead) }}
    listed={listed.filter(it => it.standing is some(:protected))}
  />
  <Shelf
    title={labels.standing_name(none)}
    lead={say(:no_record_lead)}
    listed={listed.filter(it => it.standing is none)}
  />
}

view FirstSteps() {
  <div class="card stack">
    <h2>{say(:begin)}</h2>
    <ol>
      <li><a href="/varieties">{say(:step_varieties)}</a></li>
      <li><a href="/fields">{say(:step_fields)}</a></li>
      <li>{say(:step_zones)}</li>
    </ol>
  </div>
}

// A community can have over a thousand varieties, which is too many to draw on a phone.
const shelf_size = 24

view Shelf(title: Str, lead: Str, listed: [ListedVariety]) {
  if listed.is_empty() { return }
  <section aria-label={title}>
    <hgroup><h2>{title}</h2><p>{lead}</p></hgroup>
    <ul class="shelf">
      for entry in listed[..min(listed.size, shelf_size)] key entry.variety.id {
        <li>
          <a class="wraps" href="/varieties/{entry.variety.id}">
            <Tuber look={entry.variety.look}/>{entry.variety.name}
          </a>
        </li>
      }
    </ul>
    if listed.size > shelf_size {
      <a href="/varieties">{say(:more(listed.size - shelf_size))}</a>
    }
  </section>
}

table Say                                     | text: Literal? {
  some_at_risk(count: Int)                    | `{count, plural, one {# variety is} other {# varieties are}} one frost or blight away from being lost`
  none_at_risk                                | `Every planted variety is in at least two zones`
  nothing_planned                             | `Nothing is planned for this season yet`
  some_were_at_risk(season: Text, count: Int) | `When {season} closed, {count, plural, one {# variety was} other {# varieties were}} one frost or blight away from being lost`
  none_were_at_risk(season: Text)             | `When {season} closed, every planted variety was in at least two zones`
  nothing_was_planned(season: Text)           | `When {season} closed, nothing was planned`
  none_closed                                 | `No season has closed yet`
  lead                                        | `A native potato is protected only when it's planned in at least two different zones, however many families grow it.`
  at_risk                                     | `At risk`
  at_risk_lead                                | `One failed zone could take each of these from the whole community.`
  protected                                   | `Protected`
  protected_lead                              | `These would live on if any one zone failed.`
  unplanted                                   | `Not planted`
  unplanted_lead                              | `These are in no field's plan this season.`
  counted(title: Text, count: Int)            | `{title} ({count, number})`
  mark_lead(mark: Mark)                       | `{mark, select, lost {A field has lost each of these, and no other field has it.} other {These were harvested last season, and are in no field's plan yet.}}`
  was_at_risk_lead(season: Text)              | `When {season} closed, one failed zone could have taken each of these from the whole community.`
  was_protected_lead(season: Text)            | `When {season} closed, these would have lived on if any one zone had failed.`
  was_unplanted_lead(season: Text)            | `When {season} closed, these were in no field's plan.`
  no_record_lead                              | `You'll see how safe these were once this season has closed.`
  more(count: Int)                            | `See {count} more in the catalog`
  begin                                       | `How to begin`
  step_varieties                              | `Add the varieties that your family keeps.`
  step_fields                                 | `Add your fields, and say what you'll plant in each.`
  step_zones                                  | `A coordinator then groups the fields into zones, and this page shows what each could take.`
}

Say is translated
