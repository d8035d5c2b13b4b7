// The zones as terraces of one mountain, with the highest on top. Choosing one shows what its
// failure would take.
import icons { Icon }
import messages
import ../../share/potato { Look }
import ../../src/risk { ZoneRisk }
import ./labels { ThreatIcon, VarietyLink }
import ./tuber { Tuber }

pub view Mountain(risks: [ZoneRisk]) {
  var chosen_id = ""

  // Until someone chooses, it shows the worst case.
  live failed =
    risks.first_where(it => it.zone.id == @chosen_id) else risks.min_by(it => -it.lost.size)

  <div class="scene">
    <div class="sky" role="group" aria-label={say(:choose)}>
      <p class="prompt">{say(:choose)}</p>
      <Peak/>
      for i, risk in risks key risk.zone.id {
        <Terrace
          risk={risk}
          aria-pressed={risk.zone.id == @failed?.zone.id}
          style.width="{58 + 42 * (i + 1) / risks.size}%"
          style.background-color="hsl({52 + 50 * i / risks.size} 42% 72%)"
          on.click={@chosen_id = risk.zone.id}
        />
      }
    </div>
    if @failed is some(failed) { <Outcome risk={failed}/> }
  </div>
}

const red_potato = Look { skin: :red, marking: :eyes, marking_color: :yellow }

// Visitors can't see the real zones, so they get a made-up mountain that explains the idea.
pub view ExampleMountain() {
  <div class="scene">
    <div class="sky">
      <Peak/>
      <div class="terrace example-hit">
        <strong>{say(:hit)}</strong>
        <span class="crop">
          <Tuber look={Look { shape: :knobbly, skin: :purple }} size={:small}/>
          <Tuber look={red_potato} size={:small}/>
        </span>
      </div>
      <div class="terrace example-spared">
        <strong>{say(:spared)}</strong>
        <span class="crop"><Tuber look={red_potato} size={:small}/></span>
      </div>
    </div>
    <div class="outcome stack">
      <h2>{say(:why)}</h2>
      <p>{say(:because)}</p>
      <p class="muted">{say(:private)}</p>
    </div>
  </div>
}

view Peak() {
  <svg class="peak" viewBox="0 0 300 80" aria-hidden="true">
    <path fill="#7d7486" d="M0 80 62 30 86 44 142 0 190 42 218 24 300 80Z"/>
    <path fill="#655d70" d="M142 0 190 42 218 24 300 80H168L152 46Z"/>
    <path
      fill="#ffffff"
      d="M142 0 178 32 160 27 150 40 136 26 122 35 106 28ZM218 24 242 40 226 38 216 45 203 34ZM62 30 78 39 64 44 49 41Z"
    />
  </svg>
}

const tubers_on_a_terrace = 6

view Terrace(risk: ZoneRisk, ...button) {
  live details = risk.zone.details

  <button class="plain terrace" aria-label={say(:fail_zone(@details.name, risk.lost.size))} ...>
    <span class="words wraps">
      <strong>{@details.name}</strong>
      <small><ThreatIcon threat={@details.threat}/>{labels.zone_summary(@details)}</small>
    </span>
    <span class="crop">
      for variety in risk.lost[..min(risk.lost.size, tubers_on_a_terrace)] {
        <Tuber look={variety.look} size={:small}/>
      }
      if risk.lost.size > tubers_on_a_terrace { <b>"+{risk.lost.size - tubers_on_a_terrace}"</b> }
      if risk.lost.is_empty() { <Icon name={icons.shield_check}/> }
    </span>
  </button>
}

view Outcome(risk: ZoneRisk) {
  <div class="outcome stack" aria-live="polite">
    <hgroup>
      <h2>{say(:if_fails(risk.zone.details.name))}</h2>
      <p>{say(:loss(risk.field_count, risk.lost.size))}</p>
    </hgroup>
    if not risk.lost.is_empty() {
      <ul class="list">
        for variety in risk.lost { <li><VarietyLink variety={variety}/></li> }
      </ul>
    }
    if risk.surviving_count > 0 {
      <p class="success">{say(:surviving(risk.surviving_count))}</p>
    }
    if not risk.lost.is_empty() {
      <a class="button primary" href="/suggestions">{say(:suggest)}</a>
    }
  </div>
}

table Say                           | text: Literal? {
  choose                            | `Choose a zone to see what would be lost with it.`
  fail_zone(zone: Text, count: Int) | `{zone}: {count} only here`
  if_fails(zone: Text)              | `If {zone} failed`
  loss(fields: Int, lost: Int)      | `{fields, plural, =0 {No field} one {# field} other {# fields}} would be hit, and {lost, plural, =0 {no variety} one {# variety} other {# varieties}} would vanish.`
  surviving(count: Int)             | `{count, plural, one {# variety} other {# varieties}} from this zone would live on elsewhere.`
  suggest                           | `Find a second zone`
  hit                               | `A frost hits here`
  spared                            | `The red potato lives on here`
  why                               | `Why two zones?`
  because                           | `Fields in one zone suffer the same frost or blight, so a variety that grows only there can vanish in a night. Families here pass spare seed to fields in other zones, until every variety has a second home.`
  private                           | `Only the families can see who keeps which variety.`
}

Say is translated
