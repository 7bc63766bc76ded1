// How a caller asks for one page of a list. `from` is the `next` of the page before it.
import server/http

pub type PageSize = Int where 1 <= it <= 1_000
pub data PageQuery { from: Text = "", limit: PageSize = 100 }
pub PageQuery is http.Query
