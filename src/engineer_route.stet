// What a route needs if it's for an Engineer, and runs its own transactions. The library's verbs do
// this for an ordinary handler.
import type_parts
import server/db
import server/http { Call, Input, SignedIn }
import ./access { Engineer }

// An Engineer stops working if their role changes, so admit them again after long work.
pub fn admit(call: Call<SignedIn<Text>>) -> Engineer {
  db.snapshot(tx => Engineer.admit(call.verified(), call.inputs<access.InTeam>(), edit tx))
}

// A method and a path. It doesn't compile unless each `:name` is the team or one of the inputs, A.
pub type Route<A> { pub readonly planned: read http.Planned<http.Writes, SignedIn<Text>> }

pub Route<A: record of Input> is FromLiteral<()> {
  fn plan(pieces: [Str], _known: [type_parts.Nothing?]) -> http.Planned<http.Writes, SignedIn<Text>>
      fails type_parts.Refused {
    http.plan<http.Writes, Text, SignedIn<Text>>(
      pieces[0],
      Engineer.checks,
      http.taken_by<A>,
      http.taken_by<access.InTeam>,
    )
  }

  fn fill(plan: http.Planned<http.Writes, SignedIn<Text>>, .._holes: ()) -> Route<A> {
    Route { planned: plan }
  }
}
