// The forms for a family's own fields.
import editing { Draft }
import messages
import ../../src/farm { FieldDetails, OwnField, Planting }
import ./form_dialog { FormButtons, FormDialog }
import ./layout { Input }
import ./pickers { CountInput, VarietyPicker }

pub view NewFieldDialog(on.close) {
  var draft = Draft<FieldDetails>.blank()

  <FormDialog title={say(:new_field)} on.close={on.close()}>
    <form
      edits={edit @draft}
      key={1}
      on.submit={
        _ = await Server.farm.add_field(form)
        on.close()
      }
    >
      <DetailInputs details={edit @draft}/>
      <FormButtons on.cancel={on.close()}/>
    </form>
  </FormDialog>
}

pub view EditFieldDialog(field: OwnField, on.close) {
  var draft = Draft.of(field.details)

  <FormDialog title={field.details.name} on.close={on.close()}>
    <form
      edits={edit @draft}
      key={field.id}
      on.submit={
        await Server.farm.change_field(field.id, form)
        on.close()
      }
    >
      <DetailInputs details={edit @draft}/>
      <FormButtons on.cancel={on.close()}/>
    </form>
  </FormDialog>
}

view DetailInputs(edit details: Draft<FieldDetails>) {
  <Input label={say(:field_name)} value={edit @details.name} required autofocus/>
  <Input label={say(:location)} hint={say(:location_hint)} value={edit @details.location}/>
  <Input
    label={say(:capacity)}
    hint={say(:capacity_hint)}
    value={edit @details.capacity}
    inputmode="numeric"
    required
  />
}

pub view PlantDialog(field: OwnField, on.close) {
  <FormDialog title={say(:plant_in(field.details.name))} on.close={on.close()}>
    <form
      on.submit={
        // allow(unchecked-edit): This only adds, and is refused if the variety is there already.
        await Server.farm.plant(field.id, form)
        on.close()
      }
    >
      <VarietyPicker/>
      <CountInput name="count" hint={say(:up_to(field.room))}/>
      <FormButtons on.cancel={on.close()}/>
    </form>
  </FormDialog>
}

pub view RecountDialog(field: OwnField, planting: Planting, on.close) {
  var draft = Draft.of(planting.count)

  <FormDialog title={planting.variety.name} on.close={on.close()}>
    <form
      edits={edit @draft}
      key={planting.variety.id}
      on.submit={
        await Server.farm.change_count(field.id, planting.variety.id, form)
        on.close()
      }
    >
      <CountInput value={edit @draft} hint={say(:up_to(field.room + planting.count))} autofocus/>
      <FormButtons on.cancel={on.close()}/>
    </form>
  </FormDialog>
}

table Say               | text: Literal? {
  new_field             | `New field`
  field_name            | `Name`
  location              | `Where it is`
  location_hint         | `This helps the coordinator choose its zone.`
  capacity              | `Room`
  capacity_hint         | `How many seed potatoes the whole field takes.`
  plant_in(field: Text) | `Plant in {field}`
  up_to(count: Int)     | `There's room for up to {count, number}.`
}

Say is translated
