// What the routes of several files read from a request.
import error
import server/http
import server/owned

// A list's `after` and `limit`, from the query string.
pub type Paging = owned.Wanted<200>

// What an account, a client, a work order or a line is called.
pub type Name = Text where 1 <= it.char_count() <= 100

// The library ignores whatever a route doesn't read of its address's query. That won't do for a
// call that can't be taken back, whose caller may think that a query narrows it.
pub fn check_has_no_query(request: http.Request) {
  if request.target().cut('?') is (_, some(query)) and not query.is_empty() {
    fail error.bad_request("This route takes nothing after a `?`.", code: "unexpected_query")
  }
}
