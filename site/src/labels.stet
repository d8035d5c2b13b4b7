// How varieties and zones are shown, wherever they're mentioned.
import icons { Icon }
import messages
import ../../share/potato { Variety }
import ../../share/standing { Standing }
import ./tuber { Tuber }

pub view VarietyLink(variety: Variety) {
  <a class="variety-link" href="/varieties/{variety.id}">
    <Tuber look={variety.look} size={:small}/>{variety.name}
  </a>
}

pub fn standing_name(standing: Standing) -> Text { say(:standing(standing)) }

pub view StandingBadge(standing: Standing) {
  <span
    class="badge"
    class.success={standing is :protected}
    class.danger={standing.is_at_risk()}
    class.warning={standing is :unplanted}
  >
    if standing is :protected { <Icon name={icons.shield_check}/> }
    {standing_name(standing)}
  </span>
}

table Say                      | text: Literal? {
  standing(standing: Standing) | `{standing, select, protected {Protected} one_zone {One zone only} unplaced {Zone unknown} other {Not planted}}`
}

Say is translated
