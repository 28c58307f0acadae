// The directory of sites, which gives all carriers the same names for the places where they meet.
import json { Json }
import server/http { Request, Response, SignedIn, Staff }
import server/verbs { Verbs }
import ./names { Name }
import ./state { database, Site, State }

pub fn add_routes(edit router: http.Router<Text>) {
  router.read("GET /sites", list)
  router.with(http.Options { max_body: 1 << 20 }, group => group.write("POST /sites", add))
}

pub data Sites is Json { sites: List<Name> }

fn list(_: SignedIn<Text>, request: Request) -> Sites {
  database.read(request, state => all_in(state))
}

pub fn all_in(state: State) -> Sites { Sites { sites: state.sites.all().keys() } }

// A site that's already listed is left as it is. Nothing here may look at a plan, or the center
// could probe for the names of junctions.
fn add(center: Staff<Text>, request: Request, new: Sites) -> Response {
  database.write(request, center, (state, tx) => {
    for name in new.sites {
      if not state.sites.has(name) { state.sites.insert(name, Site { listed_at: tx.now }) }
    }

    http.empty(204)
  })
}
