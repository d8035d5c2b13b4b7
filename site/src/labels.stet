// How varieties and zones are shown, wherever they're mentioned.
import icons { Icon }
import locale
import messages
import ../../share/potato { Variety }
import ../../share/standing { Mark, Standing }
import ../../share/zone { Threat, Zone, ZoneDetails }
import ./tuber { Tuber }

pub view VarietyLink(variety: Variety) {
  <a class="variety-link" href="/varieties/{variety.id}">
    <Tuber look={variety.look} size={:small}/><span>{variety.name}</span>
  </a>
}

pub view VarietyLinks(varieties: [Variety]) {
  <ul class="row variety-links">
    for variety in varieties { <li><VarietyLink variety={variety}/></li> }
  </ul>
}

pub fn standing_name(standing: Standing?) -> Text {
  if standing is some(known) { say(:standing(known)) } else { say(:no_record) }
}

pub view StandingBadge(standing: Standing?) {
  <span
    class="badge"
    class.success={standing is some(:protected)}
    class.danger={standing?.is_at_risk() == true}
    class.warning={standing is some(:unplanted)}
  >
    if standing is some(:protected) { <Icon name={icons.shield_check}/> }
    {standing_name(standing)}
  </span>
}

pub fn mark_name(mark: Mark) -> Text { say(:mark(mark)) }

pub view MarkBadge(mark: Mark?) {
  if mark is some(known) { <span class="badge danger">{mark_name(known)}</span> }
}

pub fn threat_name(threat: Threat) -> Text { say(:threat(threat)) }

pub fn zone_summary(details: ZoneDetails) -> Text {
  "{threat_name(details.threat)} · {locale.number(details.altitude)} m"
}

pub view ZoneTag(zone: Zone?) {
  if zone is some(known) {
    <span class="zone-tag"><ThreatIcon threat={known.details.threat}/>{known.details.name}</span>
  } else {
    <span class="zone-tag warning"><Icon name={icons.map_pin_off}/>{say(:no_zone)}</span>
  }
}

pub view ThreatIcon(threat: Threat) {
  match threat {
    :frost => <Icon name={icons.snowflake}/>
    :blight => <Icon name={icons.leaf}/>
    :hail => <Icon name={icons.cloud_hail}/>
    :drought => <Icon name={icons.sun}/>
    :weevil => <Icon name={icons.bug}/>
  }
}

table Say                      | text: Literal? {
  standing(standing: Standing) | `{standing, select, protected {Protected} one_zone {One zone only} unplaced {Zone unknown} other {Not planted}}`
  mark(mark: Mark)             | `{mark, select, lost {Lost this season} other {Not replanted}}`
  no_record                    | `No record yet`
  threat(threat: Threat)       | `{threat, select, frost {Frost} blight {Blight} hail {Hail} drought {Drought} other {Weevils}}`
  no_zone                      | `No zone yet`
}

Say is translated
