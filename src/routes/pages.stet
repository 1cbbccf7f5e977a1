// The form of every long list.
import json { Json }
import server/http

pub type PageSize = Int where 1 <= it <= 200

pub data PageQuery is http.Query { from: Text = "", limit: PageSize = 50 }

// A client passes `next` as `from` to get the following page. It's null on the last one.
pub data Page<T> { items: List<T>, next: Text? }
pub Page<T: Json> is Json { writes_null = true }
