// The form that plants a field from one of last season's.
import calls { Seen }
import messages
import ../../share/potato { Count }
import ../../src/farm { OwnField }
import ../../src/replanting { Crop, Source }
import ./form_dialog { FormButtons, FormDialog }
import ./labels { StandingBadge }
import ./tuber { Tuber }

pub view HarvestDialog(field: OwnField, sources: List<Source>, season: Int, on.close) {
  // If the form followed these, it would plant the next season once this one had closed.
  var opened_in = season
  var offered = sources
  var source_id = sources.first()?.id else ""
  live room = if field.is_current { field.room } else { field.details.capacity - field.coming }

  <FormDialog title={say(:title(field.details.name))} on.close={on.close()}>
    // Typing that was put back after a reload could land in another variety's row.
    <form
      class="wraps"
      data-never-store=""
      on.submit={
        // allow(unchecked-edit): The season is fixed when the form opens, so no refresh changes it.
        await Server.replanting.plant(field.id, Seen.of(@opened_in), @source_id, form)
        on.close()
      }
    >
      if not field.is_current {
        <p class="alert warning">{say(:old_plan_goes(field.details.name))}</p>
      }
      <label>
        {say(:source)}
        <select aria-label={say(:source)} value={edit @source_id}>
          for source in @offered { <option value={source.id}>{source.name}</option> }
        </select>
        <small>{say(:room(field.details.name, @room))}</small>
      </label>
      if @offered.first_where(it => it.id == @source_id) is some(source) {
        <Crops key={source.id} field={field} source={source} room={@room}/>
      }
      <FormButtons accept={say(:accept)} on.cancel={on.close()}/>
    </form>
  </FormDialog>
}

// A row of the form. `count` is none while it's blank or isn't valid.
data Pick { key id: Text, crop: Crop, is_ticked: Bool = true, count: Count? }

view Crops(field: OwnField, source: Source, room: Int) {
  // A variety that's planted meanwhile keeps its row, so that the family is told and not surprised.
  var picks =
    left_to_plant(field, source).map(crop => Pick { id: crop.variety.id, crop, count: crop.count })
  live total = @picks.sum(it => if it.is_ticked { Int(it.count else 0) } else { 0 })

  if @picks.is_empty() {
    <p class="muted">{say(:all_there)}</p>
  } else {
    <p class="total" role="status">
      <strong>{say(:total(@total))}</strong>
      if @total > room {
        <strong class="danger">{say(:too_many(@total - room))}</strong>
      }
    </p>
  }
  <ul class="list">
    for row, pick in @picks {
      <CropRow row={row} crop={pick.crop} pick={edit @picks[row]}/>
    }
  </ul>
}

fn left_to_plant(field: OwnField, source: Source) -> List<Crop> {
  if not field.is_current { return source.crops }
  planted = Set.of(field.plantings.map(it => copy it.variety.id))
  source.crops.filter(it => not planted.has(it.variety.id))
}

// A form leaves out the fields that are disabled, so an unticked row isn't sent.
view CropRow(row: Int, crop: Crop, edit pick: Pick) {
  <li>
    <label>
      <input type="checkbox" aria-label={crop.variety.name} checked={edit @pick.is_ticked}/>
      <Tuber look={crop.variety.look} size={:small}/>
      <span class="named">
        <span>{crop.variety.name}</span><StandingBadge standing={crop.standing}/>
      </span>
    </label>
    <input
      type="hidden"
      name="chosen[{row}].variety_id"
      value={crop.variety.id}
      disabled={not @pick.is_ticked}
    />
    <input
      class="amount"
      name="chosen[{row}].count"
      aria-label={say(:count(crop.variety.name))}
      value={edit @pick.count}
      inputmode="numeric"
      autocomplete="off"
      disabled={not @pick.is_ticked}
      required
    />
  </li>
}

table Say                       | text: Literal? {
  title(field: Text)            | `Plant {field} from our harvest`
  old_plan_goes(field: Text)    | `{field} isn't planned yet. It will have only these, and its old plan will go.`
  source                        | `Last season's field`
  room(field: Text, count: Int) | `{field} has room for {count, number}.`
  all_there                     | `Everything from that field is already planted here.`
  count(variety: Text)          | `Seed potatoes of {variety}`
  total(count: Int)             | `{count, number} ticked`
  too_many(count: Int)          | `{count, number} too many`
  accept                        | `Add them to the plan`
}

Say is translated
