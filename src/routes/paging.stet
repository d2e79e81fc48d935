// Lists that are sent a page at a time.
import json { Json }
import server/http
import server/store

pub type PageSize = Int where 1 <= it <= 200
pub data Wanted is http.Query { from: Text = "", limit: PageSize = 50 }

// `next` is the following page's `from`, and is left out on the last page.
pub data Listing<T> { items: List<T>, next: Text? = none }

pub Listing<T: Json> is Json

pub fn listing<Row: Owned, View: Owned>(
  page: store.Page<Row>,
  view: fn(Row) -> View,
) -> Listing<View> {
  Listing { items: page.items.map(view), next: page.next }
}
