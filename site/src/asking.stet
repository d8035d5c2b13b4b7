// Getting seed for one of the family's own fields.
import messages
import widgets/toasts
import ../../share/potato { Count }
import ../../src/handovers
import ../../src/openings { FreeSeed }

pub fn get_seed(take seed: FreeSeed, take field_id: Text, count: Count) {
  if seed.family.is_ours {
    await Server.handovers.plant_own_seed(seed.offer_id, field_id, count)
    toasts.show(say(:planted), kind: :success)
  } else {
    _ = await Server.handovers.ask(seed.offer_id, field_id, count)
    toasts.show(say(:asked(seed.family.name)), kind: :success)
  }
}

pub fn button_words(seed: FreeSeed) -> Text {
  if seed.family.is_ours { say(:plant_own) } else { say(:ask(seed.family.name)) }
}

table Say             | text: Literal? {
  ask(family: Text)   | `Ask {family} for seed`
  plant_own           | `Plant our own seed`
  asked(family: Text) | `You've asked {family}. Their answer will show under Seed.`
  planted             | `It's in your plan.`
}

Say is translated
