// Every list is sent a page at a time, in the same shape.
import json { Json }
import server/http
import server/store

pub type PageSize = Int where 1 <= it <= 200

// `from` is the `next` of the page before.
pub data Wanted { from: Text = "", limit: PageSize = 50 }
pub Wanted is http.Query

pub data Listing<Item> { items: List<Item>, next: Text? }
pub Listing<Item: Json> is Json { writes_null = true }

pub fn listing<Item: Owned>(take page: store.Page<Item>) -> Listing<Item> {
  Listing { items: page.items, next: page.next }
}
