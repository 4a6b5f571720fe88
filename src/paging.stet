// The query of a list that comes in parts. `from` is the previous part's `next`.
import server/http

pub type ListSize = Int where 1 <= it <= 1_000
pub data Paging is http.Query { from: Text = "", limit: ListSize = 1_000 }
