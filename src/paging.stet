// The query of a route that lists its rows in pages.
import server/http

pub type PageSize = Int where 1 <= it <= 200

// `cursor` is the `next` of the page before.
pub data Paging is http.Query { cursor: Text = "", limit: PageSize = 50 }
