// The forms with which a coordinator describes a zone.
import editing { Draft }
import messages
import ../../share/zone { Threat, Zone, ZoneDetails }
import ../../src/zones
import ./form_dialog { FormButtons, FormDialog }
import ./labels
import ./layout { Input }

pub view NewZoneDialog(on.close) {
  var draft = Draft<ZoneDetails>.blank()

  <FormDialog title={say(:new_zone)} on.close={on.close()}>
    <form
      edits={edit @draft}
      key={1}
      on.submit={
        _ = await Server.zones.add(form)
        on.close()
      }
    >
      <ZoneInputs details={edit @draft}/>
      <FormButtons on.cancel={on.close()}/>
    </form>
  </FormDialog>
}

pub view EditZoneDialog(shown: Zone, on.close) {
  var draft = Draft.of(shown.details)

  <FormDialog title={shown.details.name} on.close={on.close()}>
    <form
      edits={edit @draft}
      key={shown.id}
      on.submit={
        await Server.zones.change(shown.id, form)
        on.close()
      }
    >
      <ZoneInputs details={edit @draft}/>
      <FormButtons on.cancel={on.close()}/>
    </form>
  </FormDialog>
}

view ZoneInputs(edit details: Draft<ZoneDetails>) {
  <Input label={say(:zone_name)} value={edit @details.name} required autofocus/>
  <div class="pair">
    <label>
      {say(:threat)}
      <select value={edit @details.threat}>
        for threat in Threat.all {
          <option value={threat.name}>{labels.threat_name(threat)}</option>
        }
      </select>
    </label>
    <Input label={say(:altitude)} value={edit @details.altitude} inputmode="numeric" required/>
  </div>
}

table Say   | text: Literal? {
  new_zone  | `New zone`
  zone_name | `Name`
  threat    | `Main threat`
  altitude  | `Height in meters`
}

Say is translated
