// The reply that every list has.
import json { Json }
import server/store

// `next` is null on the last page.
pub data Listing<T> { items: List<T>, next: Text? }
pub Listing<T: Json> is Json { writes_null = true }

pub fn listing<Row: Owned, View: Owned>(
  page: store.Page<(Text, Row)>,
  view: fn(Str, Row) -> View,
) -> Listing<View> {
  Listing { items: page.items.map(((id, row)) => view(id, row)), next: page.next }
}
