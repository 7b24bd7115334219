// Every list is sent in pages of the same shape.
import json { Json }
import server/http
import server/store { InMemory, Iter, Order, SavedKey }

pub type PageSize = Int where 1 <= it <= 200

// `from` is the `next` of the page before.
pub data Wanted { from: Text = "", limit: PageSize = 50 }
pub Wanted is http.Query

pub data Page<T> { items: List<T>, next: Text? }
pub Page<T: Json> is Json { writes_null = true }

// Returns the wanted page of these rows. A row is left out if `to_item` returns none.
pub fn Wanted.page_of<K: SavedKey, V: Copy + Owned, O: Order<K, V, InMemory>, T: Owned>(
  self,
  take rows: Iter<K, V, InMemory, O>,
  to_item: fn(K, V) -> T?,
) -> Page<T> {
  require not rows.has_started

  store.Page { items, next } = rows.page(@from, @limit, to_item)
  Page { items, next }
}
