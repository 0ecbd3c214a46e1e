// The library ignores whatever a route doesn't read of its address's query.
import error
import server/http

// For a call that can't be taken back, whose caller may think that a query narrows it.
pub fn check_has_no_query(request: http.Request) {
  if request.target().cut('?') is (_, some(query)) and not query.is_empty() {
    fail error.bad_request("This route takes nothing after a `?`.", code: "unexpected_query")
  }
}
