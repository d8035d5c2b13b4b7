// A family's requests for seed, each with the steps that the family may take next.
import calls
import locale
import messages
import widgets/dialog
import ../../share/stage { Stage }
import ../../src/handovers
import ../../src/inbox { Request }
import ./labels { VarietyLink }
import ./steady { OneTapButton }

pub view RequestList(title: Str, requests: [Request]) {
  if requests.is_empty() { return }
  <section aria-label={title}>
    <h2>{title}</h2>
    <ul class="list">
      for request in requests key request.progress.id {
        <RequestRow request={request}/>
      }
    </ul>
  </section>
}

view RequestRow(request: Request) {
  live decision = calls.deciding_on(request.progress)
  live steps = Stage.all.filter(to => stage.may_step(request.side, request.progress.stage, to))

  action step(to: Stage) {
    skip if running

    if to is :canceled and request.progress.stage is :given {
      is_sure = await dialog.confirm(
        say(:ask_cancel),
        detail: say(:cancel_cost),
        accept: say(:step(to)),
        decline: say(:keep),
        is_destructive: true,
      )
      if not is_sure { return }
    }

    await Server.handovers.step(@decision.seen, to)
  }

  <li>
    <div class="about">
      <VarietyLink variety={request.variety}/>
      <p>{news_of(request)}</p>
      <small>
        {locale.moment_date(request.changed_at)}
        if request.field_name is some(name) { " · {say(:for_field(name))}" }
      </small>
    </div>
    <span class="row">
      for to in @steps key to {
        <OneTapButton class.primary={to is :given | :planted} on.click={step(to)}>
          {say(:step(to))}
        </OneTapButton>
      }
    </span>
  </li>
}

fn news_of(request: Request) -> Text {
  Request { progress, other_family, count, .. } = request
  match request.side {
    :giver => say(:givers_news(progress.stage, other_family, count))
    :receiver => say(:receivers_news(progress.stage, other_family, count))
  }
}

table Say                | text: Literal? {
  givers_news(stage: Stage, family: Text, count: Int) | `{stage, select, asked {{family} asks you for {count}.} given {You gave {family} {count}.} planted {You gave {family} {count}, now in their plan.} declined {You declined to give {family} {count}.} giver_left {The request from {family} for {count} ended when you left.} receiver_left {{family} has left, so their request for {count} has ended.} other {{family} canceled a request for {count}.}}`
  receivers_news(stage: Stage, family: Text, count: Int) | `{stage, select, asked {You asked {family} for {count}.} given {{family} has handed over {count}.} planted {You added {count} from {family} to your plan.} declined {{family} couldn't give you {count}.} giver_left {{family} has left, so your request for {count} has ended.} receiver_left {Your request to {family} for {count} ended when you left.} other {You canceled your request to {family} for {count}.}}`
  step(to: Stage)        | `{to, select, given {We handed it over} declined {Decline} planted {Add it to our plan} other {Cancel the request}}`
  for_field(field: Text) | `For {field}`
  ask_cancel             | `Cancel, though the seed was handed over?`
  cancel_cost            | `Do this if it never came, or has spoiled. It won't go back on offer.`
  keep                   | `Keep the request`
}

Say is translated
