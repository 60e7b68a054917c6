// Lists are sent a page at a time, as in ?limit=20&from=CURSOR.
import json { Json }
import server/http
import server/store

pub type PageSize = Int where 1 <= it <= 200

// `from` is the `next` of the page before.
pub data Paging is http.Query { from: Text = "", limit: PageSize = 50 }

pub data Listing<T> { items: List<T>, next: Text? }
pub Listing<T: Json> is Json { writes_null = true }

// Turns a page of rows, each with its id, into a reply.
pub fn listing<Id: Owned, Row: Owned, View>(
  page: store.Page<(Id, Row)>,
  view: fn(Id, Row) -> View,
) -> Listing<View> {
  Listing { items: page.items.map(((id, row)) => view(id, row)), next: page.next }
}
