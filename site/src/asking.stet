// Getting seed for one of the family's own fields.
import messages
import widgets/toasts
import ../../share/potato { Count }
import ../../src/handovers
import ../../src/openings { Destination, FreeSeed }
import ./form_dialog { FormButtons, FormDialog }
import ./pickers { CountInput }

pub fn get_seed(take seed: FreeSeed, take field_id: Text, count: Count) {
  if seed.family.is_ours {
    await Server.handovers.plant_own_seed(seed.offer_id, field_id, count)
    toasts.show(say(:planted), kind: :success)
  } else {
    _ = await Server.handovers.ask(seed.offer_id, field_id, count)
    toasts.show(say(:asked(seed.family.name)), kind: :success)
  }
}

pub fn button_words(seed: FreeSeed) -> Text {
  if seed.family.is_ours { say(:plant_own) } else { say(:ask(seed.family.name)) }
}

pub view SeedRow(seed: FreeSeed, own_fields: [Destination]) {
  var is_asking = false

  <li>
    <div>{seed.family.name}<small>{say(:potatoes(seed.count))}</small></div>
    if not own_fields.is_empty() {
      <button class="wraps" on.click={@is_asking = true}>{button_words(seed)}</button>
    }
    if @is_asking {
      <AskDialog seed={seed} fields={own_fields} on.close={@is_asking = false}/>
    }
  </li>
}

view AskDialog(seed: FreeSeed, fields: [Destination], on.close) {
  <FormDialog title={button_words(seed)} on.close={on.close()}>
    <form
      on.submit={
        // allow(unchecked-edit): This only adds to a plan, and replaces nothing.
        await get_seed(seed, form)
        on.close()
      }
    >
      <label>
        {say(:field)}
        <select name="field_id">
          for field in fields {
            <option value={field.id}>
              if field.zone is some(zone) {
                {say(:choice(field.name, zone.details.name, field.room))}
              } else {
                {say(:unplaced_choice(field.name, field.room))}
              }
            </option>
          }
        </select>
      </label>
      <CountInput name="count" hint={say(:up_to(seed.count))}/>
      <FormButtons accept={button_words(seed)} on.cancel={on.close()}/>
    </form>
  </FormDialog>
}

table Say                                    | text: Literal? {
  ask(family: Text)                          | `Ask {family} for seed`
  plant_own                                  | `Plant our own seed`
  asked(family: Text)                        | `You've asked {family}. Their answer will show under Seed.`
  planted                                    | `It's in your plan.`
  field                                      | `For which field`
  choice(field: Text, zone: Text, room: Int) | `{field}, in {zone} (room for {room, number})`
  unplaced_choice(field: Text, room: Int)    | `{field}, with no zone yet (room for {room, number})`
  potatoes(count: Int)                       | `{count, plural, one {# seed potato} other {# seed potatoes}}`
  up_to(count: Int)                          | `Up to {count, number}.`
}

Say is translated
