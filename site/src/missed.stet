// The varieties that a family lost last season, and where it could get them back.
import locale
import messages
import ../../src/openings { Destination }
import ../../src/seed_back { Missed, SeedBack }
import ./asking { SeedRow }
import ./labels { VarietyLink }

pub view MissedList(back: SeedBack) {
  if back.missed.is_empty() { return }
  <section id="missed">
    <hgroup><h2>{say(:title)}</h2><p>{say(:lead)}</p></hgroup>
    if back.fields.is_empty() { <p><a href="/fields">{say(:no_field)}</a></p> }
    <div class="cards">
      for missed in back.missed key missed.variety.id {
        <MissedCard missed={missed} fields={back.fields}/>
      }
    </div>
  </section>
}

view MissedCard(missed: Missed, fields: [Destination]) {
  <article class="card stack" aria-label={missed.variety.name}>
    <VarietyLink variety={missed.variety}/>
    if not missed.seeds.is_empty() {
      <ul class="list">
        for seed in missed.seeds { <SeedRow seed={seed} own_fields={fields}/> }
      </ul>
    } else if missed.harvesters.is_empty() {
      <p class="muted">{say(:nobody)}</p>
    } else {
      <p class="wraps">
        {say(:harvested_by(locale.list(missed.harvesters.map(it => copy it.name))))}
      </p>
    }
  </article>
}

table Say                      | text: Literal? {
  title                        | `Seed to get back`
  lead                         | `You lost these last season, and harvested none of them.`
  no_field                     | `To ask for seed, first plan a field that has room.`
  harvested_by(families: Text) | `No seed is free. Harvested by {families}.`
  nobody                       | `No seed is free, and nobody harvested it.`
}

Say is translated
