// What several routes share.
import error
import server/http { Request, Response }

pub type PageSize = Int where 1 <= it <= 200
pub data PageWanted is http.Query { from: Text = "", limit: PageSize = 50 }

// Adds routes that may take any amount of time and CPU, so keep it for an operator's jobs.
pub fn without_time_limit(
  edit router: http.Router<Text>,
  options: http.Options = http.Options {},
  add: fn(edit http.Router<Text>),
) {
  router.any_cpu(unlimited => unlimited.with(http.Options { ..options, time_limit: forever }, add))
}

// This isn't a failure, which the library would turn into a 500 once the request had saved
// anything.
pub fn mirror_away(request: Request) -> Response {
  refusal = error.unavailable(code: "mirror_away")
  http.coded_errors(request, error.with_client_message(refusal, "A mirror is away. Try later."))
}
