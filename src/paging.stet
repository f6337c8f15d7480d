// The query that every long list takes.
import server/http

pub type PageSize = Int where 1 <= it <= 1000

// `cursor` is the `next` of the page before.
pub data Paging { cursor: Text = "", limit: PageSize = 100 }
pub Paging is http.Query
