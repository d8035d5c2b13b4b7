// What a family is asked before anything is taken out of a plan.
import calls { Seen }
import messages
import widgets/dialog
import ../../share/potato { VarietyCount }
import ../../src/farm { OwnField, Planting }

// `field` is copied when the question is asked, so no refresh changes it.
pub fn start_empty(take field: OwnField) {
  if await confirm_emptying(field) { await Server.farm.replan(field.id, false, field.season) }
}

fn confirm_emptying(field: OwnField) -> Bool {
  if field.plantings.is_empty() { return true }
  await dialog.confirm(
    say(:ask_emptying(field.details.name)),
    detail: say(:will_go(field.plantings.size, field.details.name)),
    accept: say(:erase),
    is_destructive: true,
  )
}

pub fn report_all_lost(field: OwnField) {
  await report_loss(field, field.plantings, say(:ask_all_lost(field.details.name)))
}

pub fn report_one_lost(field: OwnField, planting: Planting) {
  question = say(:ask_lost(planting.variety.name, field.details.name))
  await report_loss(field, [copy planting], question)
}

fn report_loss(take field: OwnField, take plantings: List<Planting>, question: Str) {
  is_sure = await dialog.confirm(
    question,
    detail: say(:will_be_lost(plantings.size)),
    accept: say(:report),
    is_destructive: true,
  )
  if not is_sure { return }
  dead = plantings.map(it => VarietyCount { variety_id: it.variety.id, count: it.count })

  // allow(unchecked-edit): `field` was copied when the question was asked, so no refresh changes it.
  await Server.farm.report_loss(field.id, Seen.of(field.season), dead)
}

// The choice is the family's, but they're told what it would cost the community.
pub fn confirm_removal(name: Str, plantings: [Planting]) -> Bool {
  lost = plantings.count(it => it.standing_without is :unplanted)
  exposed =
    plantings.count(it => it.standing is :protected and it.standing_without is not :protected)
  var warnings = List<Text>()
  if lost > 0 { warnings.push(say(:would_lose(lost))) }
  if exposed > 0 { warnings.push(say(:would_expose(exposed))) }
  await dialog.confirm(
    say(:ask_removal(name)),
    detail: warnings.join(" "),
    accept: say(:remove),
    is_destructive: true,
  )
}

table Say                              | text: Literal? {
  ask_emptying(field: Text)            | `Start {field} empty?`
  will_go(count: Int, field: Text)     | `{count, plural, one {# variety} other {# varieties}} will go from {field}. This can't be undone.`
  erase                                | `Erase the old plan`
  ask_lost(variety: Text, field: Text) | `Was {variety} lost in {field}?`
  ask_all_lost(field: Text)            | `Was everything in {field} lost?`
  will_be_lost(count: Int)             | `{count, plural, one {# variety} other {# varieties}} will leave the plan, and be listed as lost until planted here again.`
  report                               | `Report the loss`
  ask_removal(name: Text)              | `Remove {name}?`
  remove                               | `Remove`
  would_lose(count: Int)               | `{count, plural, one {# variety} other {# varieties}} would then be in no field at all.`
  would_expose(count: Int)             | `{count, plural, one {# variety} other {# varieties}} would no longer be protected.`
}

Say is translated
