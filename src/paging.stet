// The query and the reply of a route that lists rows a page at a time.
import json { Json }
import server/http

pub type PageSize = Int where 1 <= it <= 1_000
pub data PageWanted { from: Text = "", limit: PageSize = 100 }
pub PageWanted is http.Query

pub data Listing<T> { items: List<T>, next: Text? }
pub Listing<T: Json> is Json
