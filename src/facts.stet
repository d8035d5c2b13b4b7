// What the saved rows mean, in the words of NOTES.md. Only claims use these, and they call none of
// the code that they judge.
import server/private_rows { Private }
import ./rows { Field, Offer }
import ./state { State }

pub spec fn inside<T>(stored: Private<T>) -> T? { stored.read(private_rows.read_as(stored.owner)) }

pub spec fn field(db: State, id: Str) -> Field? { inside(try db.fields.row(id)) }
pub spec fn offer(db: State, id: Str) -> Offer? { inside(try db.offers.row(id)) }

pub spec fn spare(db: State, offer_id: Str) -> Int { offer(db, offer_id)?.spare else 0 }

pub spec fn planted(db: State, field_id: Str, variety_id: Str) -> Int {
  field(db, field_id)?.plantings.get(variety_id) else 0
}
