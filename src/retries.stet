// A change that's sent with an idempotency key leaves a row for a day, even if it changes nothing.
// This limits those rows. It comes before every route, so a new one can't leave it out.
import server/http
import server/rate

const keys_per_account = rate.Rate { name: "idempotency_keys", n: 10_000, per: 24h }

// This is the library's usual order of refusals, with that limit added.
pub data CountingKeys {}

pub CountingKeys is http.Order<Text> {
  fn answer(self, edit arrived: http.Arrived<Text>, steps: http.OrderSteps<Text>) -> http.Response {
    arrived.require_path()
    route = arrived.require_route()
    if may_keep_key(route, arrived.pattern(route))
        and arrived.request().header("idempotency-key") is not none
        and arrived.caller() is some(account) {
      rate.enforce(keys_per_account, account)
    }

    arrived.run(steps, route)
  }
}

// Posting a mode keeps no key, and a build script may do it any number of times. A thief can use up
// the allowance, so logging out mustn't need any. Each logout takes a login, which bounds its keys.
fn may_keep_key(route: http.Match, pattern: Str) -> Bool {
  is_posting_mode = route.method == "POST" and pattern.ends_with("/boards/:board/modes")
  is_logging_out = pattern is "/logout" | "/logout/all"
  route.writes and route.needs_caller and not is_posting_mode and not is_logging_out
}
