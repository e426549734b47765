// What has happened to each container, in order.
import json { Json }
import server/saved_state { Tx }
import ./contents { Milliliters, Volume }
import ./definitions { has_had_time }
import ./paging { Listing, Wanted }
import ./records { Line }
import ./state { State }

pub data Logged { label: Line?, volume_ml: Volume, collected_at: Moment }
pub data Corrected { label: Line?, volume_ml: Volume, collected_at: Moment, reason: Line }
pub data Drawn { from: Text, into: Text, volume_ml: Volume }
pub data HandedOver { from: Text, to: Text, note: Line? }
pub data Tested { run: Text, volume_ml: Milliliters }
pub data Discarded { volume_ml: Milliliters, reason: Line }
pub data OrderPlaced { test: Text }
pub data OrderCancelled { test: Text, reason: Line }

pub type Happening =
  | logged(Logged)
  | corrected(Corrected)
  | drawn(Drawn)
  | handed_over(HandedOver)
  | tested(Tested)
  | discarded(Discarded)
  | ordered(OrderPlaced)
  | order_cancelled(OrderCancelled)

pub Happening is Json { tag = :member("event") }

// It's sent as it's stored, to anyone who's signed in.
pub data Event { at: Moment, by: Text, what: Happening }
pub Event is Json

// The collection time that the event gave its sample, if it's that kind of event.
pub fn Event.collected_at(self) -> Moment? {
  match @what {
    :logged(logged) => logged.collected_at
    :corrected(corrected) => corrected.collected_at
    else => none
  }
}

// The earliest collection time that the sample has ever had.
pub fn earliest_collection(state: State, sample_id: Str) -> Moment {
  claim has_had_time(state, sample_id, result)
  claim every at: Moment {
    if has_had_time(state, sample_id, at) { result <= at }
  }

  events = state.history.all_by(it => it.collected).under(sample_id).limit(1).values()
  events.first()?.collected_at() else panic("a sample's history begins with its logging")
}

pub fn record(edit state: State, edit tx: Tx, container_id: Str, what: Happening) {
  state.history.insert((container_id, tx.new_id()), Event { at: tx.now, by: tx.user_id, what })
}

pub fn of(state: State, container_id: Str, wanted: Wanted) -> Listing<Event> {
  events = state.history.all().under(container_id)
  paging.listing(events.page(wanted.from, wanted.limit, (_, event) => event))
}
