// Getting seed for one of the family's own fields.
import messages
import widgets/toasts
import ../../share/potato { Count }
import ../../src/handovers
import ../../src/openings { FreeSeed, OpenField }
import ./form_dialog { FormButtons, FormDialog }
import ./pickers { CountInput }

pub fn get_seed(take seed: FreeSeed, take field_id: Text, count: Count) {
  if seed.family.is_ours {
    await Server.handovers.plant_own_seed(seed.offer_id, field_id, count)
    toasts.show(say(:planted), kind: :success)
  } else {
    _ = await Server.handovers.ask(seed.offer_id, field_id, count)
    toasts.show(say(:asked(seed.family.name)), kind: :success)
  }
}

pub fn button_words(seed: FreeSeed) -> Text {
  if seed.family.is_ours { say(:plant_own) } else { say(:ask(seed.family.name)) }
}

pub view AskDialog(seed: FreeSeed, fields: [OpenField], on.close) {
  <FormDialog title={button_words(seed)} on.close={on.close()}>
    <form
      on.submit={
        // allow(unchecked-edit): This only adds to a plan, and replaces nothing.
        await get_seed(seed, form)
        on.close()
      }
    >
      <label>
        {say(:field)}
        <select name="field_id">
          for field in fields {
            <option value={field.id}>
              {say(:choice(field.name, field.zone.details.name, field.room))}
            </option>
          }
        </select>
      </label>
      <CountInput name="count" hint={say(:up_to(seed.count))}/>
      <FormButtons accept={button_words(seed)} on.cancel={on.close()}/>
    </form>
  </FormDialog>
}

table Say                                    | text: Literal? {
  ask(family: Text)                          | `Ask {family} for seed`
  plant_own                                  | `Plant our own seed`
  asked(family: Text)                        | `You've asked {family}. Their answer will show under Seed.`
  planted                                    | `It's in your plan.`
  field                                      | `For which field`
  choice(field: Text, zone: Text, room: Int) | `{field}, in {zone} (room for {room, number})`
  up_to(count: Int)                          | `Up to {count, number}.`
}

Say is translated
