// How safe a variety is, from the worst to the best.
pub type Standing =
  | unplanted  // It's in no field's plan.
  | unplaced   // It's only in fields that have no zone yet.
  | one_zone
  | protected

// Why a variety that's in no field's plan needs looking after. Only families are told.
pub type Mark = lost | not_replanted

// How many varieties there are of each kind. Those `at_risk` are planted, but not protected.
pub data Tally { protected: Size, at_risk: Size, unplanted: Size }

pub fn Standing.is_at_risk(self) -> Bool { self is :unplaced | :one_zone }

pub fn tally(standings: [Standing]) -> Tally {
  Tally {
    protected: standings.count(it => it is :protected),
    at_risk: standings.count(it => it.is_at_risk()),
    unplanted: standings.count(it => it is :unplanted),
  }
}
