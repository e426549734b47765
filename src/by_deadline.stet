// Paging for the two lists that put the most urgent first: deadlines.stet and worklist.stet. A
// deadline moves when a collection time is corrected, so they sort their rows, and use no index.
import ./paging { Listing, PageSize }

// A place in a list. The row's key settles ties.
pub data Place<Key> { deadline: Moment, key: Key }
pub Place is Ordered

// The place that a cursor names. As in the other lists, anything but a cursor asks for the first
// page, and is none here.
pub fn start_of<Key: Owned>(cursor: Str, read_key: fn(Str) -> Key?) -> Place<Key>? {
  (micros, key) = cursor.cut('_')
  Place {
    deadline: try Moment.checked_from_micros(try micros.to_int()),
    key: try read_key(try key),
  }
}

pub fn is_after<Key: Ordered>(place: Place<Key>, start: Place<Key>?) -> Bool {
  not (start is some(earlier) and place <= earlier)
}

// Shows the first `limit` of these sorted places. If any are left, `next` names the last one shown.
pub fn page<Key, Item: Owned>(
  places: [Place<Key>],
  limit: PageSize,
  write_key: fn(Key) -> Text,
  show: fn(Place<Key>) -> Item,
) -> Listing<Item> {
  items = places.first_items(limit).map(show)
  if places.size <= limit { return Listing { items, next: none } }
  last = places[limit - 1]
  Listing { items, next: "{last.deadline.micros()}_{write_key(last.key)}" }
}
