// The center's list of carriers. Nobody joins uninvited, since a stranger's made-up links would
// make unsafe work look safe.
import error
import json { Json }
import server/auth
import server/http { Created, Reply, Request, Response, Staff }
import server/members
import server/password_reset
import server/verbs { Verbs }
import ./names { Name }
import ./state { Carrier, database }

pub fn add_routes(edit router: http.Router<Text>) {
  router.read("GET /carriers", list)
  router.write("POST /carriers", invite)
  router.write("DELETE /carriers/:id", remove)
}

data CarrierView is Json { id: Text, name: Text }
data CarrierList is Json { carriers: List<CarrierView> }

fn list(_: Staff<Text>, request: Request) -> CarrierList {
  database.read(request, state => {
    rows = state.carriers.all().to_list()
    CarrierList { carriers: rows.map(((id, carrier)) => CarrierView { id, name: carrier.name }) }
  })
}

data NewCarrier is Json { name: Name }

// The carrier uses the code to choose its own password, so the center can't sign in as it later.
fn invite(center: Staff<Text>, request: Request, new: NewCarrier) -> Response {
  code = auth.new_token()
  permission = members.as_staff(center)
  database.write(request, center, (state, tx) => {
    // This may be that carrier coming back, and its old links would pass for backups.
    if state.any_unclosed_week_has_abandoned_plan() {
      fail error.conflict(
        "a week with a removed carrier's plan has to close first",
        code: "closing",
      )
    }

    member = password_reset.invite_by_hand(edit tx, new.name, code, permission, database)
    state.carriers.put(member.id, Carrier { name: new.name })
    Created(CarrierView { id: member.id, name: new.name }).respond().with_token("code", code)
  })
}

fn remove(center: Staff<Text>, request: Request, id: Str) -> Response {
  permission = members.as_staff(center)
  database.write(request, center, (state, tx) => {
    if not state.carriers.has(id) { fail error.not_found() }
    members.remove_account(edit tx, id, permission, database)
    state.carriers.remove(id)

    // If the carrier came back under a new account, its old links would pass for backups.
    state.withdraw_open_plans(id, tx.now)
    http.empty(204)
  })
}
