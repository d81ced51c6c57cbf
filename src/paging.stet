// How a list that can grow without limit is asked for and sent.
import server/http

pub type PageSize = Int where 1 <= it <= 200

// `from` is the previous page's `next`.
pub data PageQuery { from: Text = "", limit: PageSize = 100 }
pub PageQuery is http.Query
