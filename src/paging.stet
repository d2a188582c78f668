// What every route that lists rows takes and returns.
import json { Json }
import server/http
import server/store

pub type PageSize = Int where 1 <= it <= 1000
pub data Paging is http.Query { cursor: Text = "", limit: PageSize = 100 }

// `next` is the cursor of the following page, and is left out of the last.
pub data Listing<T> { items: List<T>, next: Text? = none }
pub Listing<T: Json> is Json

pub fn listing<T: Owned>(take page: store.Page<T>) -> Listing<T> {
  Listing { items: page.items, next: page.next }
}
