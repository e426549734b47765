// What has happened to each container, in order.
import json { Json }
import server/saved_state { Tx }
import ./contents { Milliliters, Volume }
import ./paging { Listing, Wanted }
import ./records { Line }
import ./state { State }

pub data Logged { label: Line?, volume_ml: Volume, collected_at: Moment }
pub data Corrected { label: Line?, volume_ml: Volume, collected_at: Moment, reason: Line }
pub data Drawn { from: Text, into: Text, volume_ml: Volume }
pub data HandedOver { from: Text, to: Text, note: Line? }
pub data Tested { run: Text, volume_ml: Milliliters }
pub data Discarded { volume_ml: Milliliters, reason: Line }
pub data OrderPlaced { test: Text }
pub data OrderCancelled { test: Text, reason: Line }

pub type Happening =
  | logged(Logged)
  | corrected(Corrected)
  | drawn(Drawn)
  | handed_over(HandedOver)
  | tested(Tested)
  | discarded(Discarded)
  | ordered(OrderPlaced)
  | order_cancelled(OrderCancelled)

pub Happening is Json { tag = :member("event") }

pub data Event { at: Moment, by: Text, what: Happening }

pub fn record(edit state: State, edit tx: Tx, container_id: Str, what: Happening) {
  state.history.insert((container_id, tx.new_id()), Event { at: tx.now, by: tx.user_id, what })
}

pub data EventView { at: Moment, by: Text, what: Happening }
pub EventView is Json

pub fn of(state: State, container_id: Str, wanted: Wanted) -> Listing<EventView> {
  page = state.history.all().under(container_id).page(wanted.from, wanted.limit, (_, event) => {
    EventView { at: event.at, by: event.by, what: event.what }
  })

  paging.listing(page)
}
