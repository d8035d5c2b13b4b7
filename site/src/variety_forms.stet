// The forms that describe a variety, with a drawing that follows what's chosen.
import calls
import editing { Draft }
import messages
import router
import widgets/dialog
import ../../share/potato { Color, Description, Marking, Shape }
import ../../src/varieties
import ./form_dialog { FormButtons, FormDialog }
import ./layout { Input }
import ./tuber { Tuber }

pub view NewVarietyDialog(on.close) {
  var draft = Draft<Description>.blank()

  <FormDialog title={say(:new_variety)} on.close={on.close()}>
    <form
      edits={edit @draft}
      key={1}
      on.submit={
        id = await Server.varieties.add(form)
        router.push("/varieties/{id}")
      }
    >
      <DescriptionFields description={edit @draft}/>
      <FormButtons on.cancel={on.close()}/>
    </form>
  </FormDialog>
}

// A coordinator's buttons for one variety.
pub view CatalogButtons(id: Str, description: Description) {
  live decision = calls.deciding_on(description)
  var is_editing = false

  <button class="small end" on.click={@is_editing = true}>{say(:correct)}</button>
  <button
    class="small"
    on.click={
      if await dialog.confirm(
        say(:ask_removal(description.name)),
        accept: say(:remove),
        is_destructive: true,
      ) {
        await Server.varieties.remove(id, @decision.seen)
        router.replace("/varieties")
      }
    }
  >
    {say(:remove)}
  </button>
  if @is_editing {
    <EditVarietyDialog id={id} description={description} on.close={@is_editing = false}/>
  }
}

view EditVarietyDialog(id: Str, description: Description, on.close) {
  var draft = Draft.of(description)

  <FormDialog title={description.name} on.close={on.close()}>
    <form
      edits={edit @draft}
      key={id}
      on.submit={
        await Server.varieties.change(id, form)
        on.close()
      }
    >
      <DescriptionFields description={edit @draft}/>
      <FormButtons on.cancel={on.close()}/>
    </form>
  </FormDialog>
}

view DescriptionFields(edit description: Draft<Description>) {
  if @description.look.value() is some(look) {
    <div style.justify-self="center"><Tuber look={look} size={:large}/></div>
  }
  <Input label={say(:variety_name)} value={edit @description.name} required autofocus/>
  <div class="pair">
    <label>
      {say(:shape_label)}
      <select value={edit @description.look.shape}>
        for shape in Shape.all { <option value={shape.name}>{say(:shape(shape))}</option> }
      </select>
    </label>
    <ColorSelect label={say(:skin)} color={edit @description.look.skin}/>
    <label>
      {say(:marking_label)}
      <select value={edit @description.look.marking}>
        for marking in Marking.all {
          <option value={marking.name}>{say(:marking(marking))}</option>
        }
      </select>
    </label>
    if @description.look.marking.value() is not some(:plain) {
      <ColorSelect label={say(:marking_color)} color={edit @description.look.marking_color}/>
    }
  </div>
  <label>
    {say(:notes)}
    <textarea aria-label={say(:notes)} value={edit @description.notes}></textarea>
    <small>{say(:notes_hint)}</small>
  </label>
}

view ColorSelect(label: Str, edit color: Draft<Color>) {
  <label>
    {label}
    <select value={edit @color}>
      for choice in Color.all {
        <option value={choice.name}>{say(:color(choice))}</option>
      }
    </select>
  </label>
}

table Say                   | text: Literal? {
  new_variety               | `New variety`
  correct                   | `Edit`
  remove                    | `Remove`
  ask_removal(name: Text)   | `Remove {name}?`
  variety_name              | `Name`
  shape_label               | `Shape`
  skin                      | `Skin`
  marking_label             | `Markings`
  marking_color             | `Color of the markings`
  notes                     | `Notes`
  notes_hint                | `Other names, taste or uses. Anyone can read this, so don't say who keeps it.`
  shape(shape: Shape)       | `{shape, select, round {Round} oval {Oval} long {Long} curved {Curved} other {Knobbly}}`
  marking(marking: Marking) | `{marking, select, plain {None} eyes {Around the eyes} patches {Patches} other {Speckles}}`
  color(color: Color)       | `{color, select, cream {Cream} yellow {Yellow} brown {Brown} pink {Pink} red {Red} purple {Purple} other {Black}}`
}

Say is translated
