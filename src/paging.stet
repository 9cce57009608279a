// What a list reads from its query.
import error
import url
import server/http { Request }

type PageSize = Int where 1 <= it <= 200

// The fields are private, so that no list can be paged until its query has been checked.
pub type Wanted { from: Text = "", limit: PageSize = 50 }
pub Wanted is http.Query

// Returns the cursor and the page's size. Refuses any parameter but those and the list's `filters`,
// since the library would ignore a misspelled filter, and everything would be listed.
pub fn Wanted.checked(self, request: Request, filters: [Str] = []) -> (Text, Int) {
  (_, query) = request.target().cut('?')
  for param in url.parse_query(query else "") {
    if param.name is "from" | "limit" or filters.has(param.name) { continue }
    reason = error.bad_request("isn't a parameter of this list", code: "unknown_name")
    fail error.with_field(reason, param.name)
  }

  (@from, @limit)
}
