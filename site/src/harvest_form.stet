// The form that plants a field from one of last season's.
import calls { Seen }
import messages
import ../../src/farm { OwnField }
import ../../src/replanting { Crop, Source }
import ./form_dialog { FormButtons, FormDialog }
import ./labels { StandingBadge }
import ./tuber { Tuber }

pub view HarvestDialog(field: OwnField, sources: List<Source>, season: Int, on.close) {
  // If the form followed these, it would plant the next season once this one had closed.
  var opened_in = season
  var offered = sources
  var source_id = sources.first()?.id else ""
  live room = if field.is_current { field.room } else { field.details.capacity - field.coming }

  <FormDialog title={say(:title(field.details.name))} on.close={on.close()}>
    // Typing that was put back after a reload could land in another variety's row.
    <form
      data-never-store=""
      on.submit={
        // allow(unchecked-edit): The season is fixed when the form opens, so no refresh changes it.
        await Server.replanting.plant(field.id, Seen.of(@opened_in), @source_id, form)
        on.close()
      }
    >
      if not field.is_current {
        <p class="alert warning">{say(:old_plan_goes(field.details.name))}</p>
      }
      <label>
        {say(:source)}
        <select aria-label={say(:source)} value={edit @source_id}>
          for source in @offered { <option value={source.id}>{source.name}</option> }
        </select>
        <small>{say(:room(field.details.name, @room))}</small>
      </label>
      if @offered.first_where(it => it.id == @source_id) is some(source) {
        <Crops key={source.id} field={field} source={source}/>
      }
      <FormButtons accept={say(:accept)} on.cancel={on.close()}/>
    </form>
  </FormDialog>
}

view Crops(field: OwnField, source: Source) {
  // A variety that's planted meanwhile keeps its row, so that the family is told and not surprised.
  var crops = left_to_plant(field, source)

  if @crops.is_empty() { <p class="muted">{say(:all_there)}</p> }
  <ul class="list">
    for row, crop in @crops key crop.variety.id { <CropRow row={row} crop={crop}/> }
  </ul>
}

fn left_to_plant(field: OwnField, source: Source) -> List<Crop> {
  if not field.is_current { return source.crops }
  planted = Set.of(field.plantings.map(it => copy it.variety.id))
  source.crops.filter(it => not planted.has(it.variety.id))
}

// A form leaves out the fields that are disabled, so an unticked row isn't sent.
view CropRow(row: Int, crop: Crop) {
  var is_ticked = true

  <li>
    <label>
      <input type="checkbox" aria-label={crop.variety.name} checked={edit @is_ticked}/>
      <Tuber look={crop.variety.look} size={:small}/>
      <span class="named">
        <span>{crop.variety.name}</span><StandingBadge standing={crop.standing}/>
      </span>
    </label>
    <input
      type="hidden"
      name="chosen[{row}].variety_id"
      value={crop.variety.id}
      disabled={not @is_ticked}
    />
    <input
      class="amount"
      name="chosen[{row}].count"
      aria-label={say(:count(crop.variety.name))}
      value={crop.count}
      inputmode="numeric"
      autocomplete="off"
      disabled={not @is_ticked}
      required
    />
  </li>
}

table Say                       | text: Literal? {
  title(field: Text)            | `Plant {field} from our harvest`
  old_plan_goes(field: Text)    | `{field} isn't planned yet. It will have only these, and its old plan will go.`
  source                        | `Last season's field`
  room(field: Text, count: Int) | `{field} has room for {count, number}.`
  all_there                     | `Everything from that field is already planted here.`
  count(variety: Text)          | `Seed potatoes of {variety}`
  accept                        | `Add them to the plan`
}

Say is translated
