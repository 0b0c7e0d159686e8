// A change that's sent with an idempotency key leaves a row for a day, even if it changes nothing.
// This limits those rows. It comes before every route, so a new one can't leave it out.
import server/http
import server/rate

const keys_per_account = rate.Rate { name: "idempotency_keys", n: 10_000, per: 24h }

// This is the library's usual order of refusals, with that limit added. An exempt route is given
// as it was to the router, by its method and its path.
pub data CountingKeys { exempt_routes: List<Text> }

pub CountingKeys is http.Order<Text> {
  fn answer(self, edit arrived: http.Arrived<Text>, steps: http.OrderSteps<Text>) -> http.Response {
    arrived.require_path()
    route = arrived.require_route()
    if route.writes
        and route.needs_caller
        and arrived.request().header("idempotency-key") is not none
        and not @exempt_routes.has("{route.method} {arrived.pattern(route)}")
        and arrived.caller() is some(account) {
      rate.enforce(keys_per_account, account)
    }

    arrived.run(steps, route)
  }
}
