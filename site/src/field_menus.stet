// The menus of a field, and of each planting in it.
import calls
import icons { Icon }
import messages
import widgets/menus
import ../../src/farm { OwnField, Planting }
import ./field_forms { EditFieldDialog }
import ./field_questions { confirm_removal, report_all_lost, report_one_lost }

pub view FieldMenu(field: OwnField) {
  live decision = calls.deciding_on(field)
  live at_stake: List<Planting> = if field.is_current { field.plantings } else { [] }
  var is_editing = false

  <menus.Menu class="ghost icon" aria-label={say(:change(field.details.name))}>
    view label() { <Icon name={icons.ellipsis}/> }
    <menus.MenuItem on.click={@is_editing = true}>{say(:edit_field)}</menus.MenuItem>
    if not @at_stake.is_empty() {
      <menus.MenuItem on.click={await report_all_lost(field)}>{say(:all_lost)}</menus.MenuItem>
    }
    <menus.MenuItem
      on.click={
        if await confirm_removal(field.details.name, @at_stake) {
          await Server.farm.remove_field(@decision.seen)
        }
      }
    >
      {say(:remove_field)}
    </menus.MenuItem>
  </menus.Menu>
  if @is_editing {
    <EditFieldDialog field={field} on.close={@is_editing = false}/>
  }
}

pub view PlantingMenu(field: OwnField, planting: Planting, on.recount) {
  live decision = calls.deciding_on(planting)

  <menus.Menu class="ghost icon" aria-label={say(:change(planting.variety.name))}>
    view label() { <Icon name={icons.ellipsis}/> }
    <menus.MenuItem on.click={on.recount()}>{say(:recount)}</menus.MenuItem>
    <menus.MenuItem on.click={await report_one_lost(field, planting)}>
      {say(:one_lost)}
    </menus.MenuItem>
    <menus.MenuItem
      on.click={
        if await confirm_removal(planting.variety.name, [copy planting]) {
          await Server.farm.unplant(field.id, @decision.seen)
        }
      }
    >
      {say(:unplant)}
    </menus.MenuItem>
  </menus.Menu>
}

table Say            | text: Literal? {
  change(name: Text) | `Change {name}`
  edit_field         | `Edit the field`
  remove_field       | `Remove the field`
  recount            | `Change the number`
  unplant            | `Take it out of the plan`
  one_lost           | `Report it lost`
  all_lost           | `Report everything lost`
}

Say is translated
