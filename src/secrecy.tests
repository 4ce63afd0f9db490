import server/scenarios { served_routes }
import ./main { play }

// Don't add a query here. Add it to `Query`, so that it's proved to keep the secrets.
const proved_apart: [Str] = [
  "desk/get",

  // These are the cases of `Mutation`.
  "answers/set_position", "answers/set_double", "answers/erase",
  "replies/write", "replies/withdraw", "replies/write_pitch",
]

// The secretary's mutations and the routes about accounts, which access.tests tries for leaks.
const only_tested: [Str] = [
  "candidates/add", "candidates/move", "candidates/remove",
  "desk/create", "desk/create_from_form",
  "desk/update", "desk/open", "desk/publish", "desk/delete",
  "offices/add", "offices/update", "offices/remove", "offices/move",
  "statements/add", "statements/reword", "statements/remove", "statements/move",
  "people/list", "people/invite", "people/withdraw", "people/set_role", "people/set_disabled",
  "account/join", "account/sign_in", "account/change_password",
  "reset/send_link", "reset/set_password",
]

const from_stet: [Str] = [
  "/_calls/session", "/_calls/sign_out", "/_calls/live", "/assets/*", "/*", "/healthz",
]

test "a new route is in the proofs of secrecy, or is listed as left out" with scenarios {
  play(() => {
    var known = from_stet.map(path => Text(path))
    for query in Query.all { known.push("/_calls/{query.route}") }
    for route in proved_apart + only_tested { known.push("/_calls/{route}") }
    served = served_routes().map(((_, path)) => copy path)
    expect served.filter(path => not known.has(path)) == []
    expect known.sorted() == served.sorted()
  })
}
