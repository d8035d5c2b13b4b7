// The steps by which seed passes from one family to another.

// The last two are nobody's step. They end a request whose family left before the handover.
pub type Stage = asked | given | planted | declined | canceled | giver_left | receiver_left
pub type Side = giver | receiver

// Only the giver's step changes the offer, and only the receiver's changes the field.
pub table may_step(side: Side, from: Stage, to: Stage) -> Bool {
  :giver    | :asked           | :given or :declined => true
  :receiver | :given           | :planted            => true
  :receiver | :asked or :given | :canceled           => true
  _         | _                | _                   => false
}

pub fn Stage.is_open(self) -> Bool { self is :asked | :given }

pub table Stage.whose_turn(self) -> Side? {
  :asked => :giver
  :given => :receiver
  else   => none
}
