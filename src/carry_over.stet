// How long a loss lasts. `State.rules` asks this after every change.
import ./agreement { inside }
import ./rows { Field }
import ./state { State }

pub fn losses(before: State, after: State) -> Bool {
  after.fields.all_changes(before.fields, (_, old_row, new_row) => {
    next = inside(new_row else return true)
    was = inside(old_row else return next.lost.is_empty())
    if next.season == was.season { losses_follow(was, next) } else { next.lost.is_empty() }
  })
}

fn losses_follow(was: Field, next: Field) -> Bool {
  was.lost.all(id => next.lost.has(id) or next.plantings.has(id))
    and next.lost.all(id => was.lost.has(id) or was.plantings.has(id))
}
