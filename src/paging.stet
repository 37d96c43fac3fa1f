// How every list is asked for and sent.
import json { Json }
import server/http
import server/store

pub type PageSize = Int where 1 <= it <= 200

// `from` is the `next` of the page before.
pub data Wanted is http.Query { from: Text = "", limit: PageSize = 50 }

pub data Listed<T> { items: List<T>, next: Text? }
pub Listed<T: Json> is Json { writes_null = true }

pub fn listed<T: Owned>(take page: store.Page<T>) -> Listed<T> {
  Listed { items: page.items, next: page.next }
}
