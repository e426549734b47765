// What has happened to each person's roles and token, in order. No event holds a token or its hash.
import json { Json }
import server/saved_state { Tx }
import ./paging { Listing, Wanted }
import ./records { Roles }
import ./state { State }

pub data Given { roles: Roles }
pub type StaffChange = enrolled(Given) | roles_changed(Given) | token_replaced | token_revoked
pub StaffChange is Json { tag = :member("event") }

pub data StaffEvent { at: Moment, by: Text, what: StaffChange }
pub StaffEvent is Json

pub fn record(edit state: State, edit tx: Tx, name: Str, what: StaffChange) {
  state.staff_history.insert((name, tx.new_id()), StaffEvent { at: tx.now, by: tx.user_id, what })
}

pub fn of(state: State, name: Str, wanted: Wanted) -> Listing<StaffEvent> {
  events = state.staff_history.all().under(name)
  paging.listing(events.page(wanted.from, wanted.limit, (_, event) => event))
}
