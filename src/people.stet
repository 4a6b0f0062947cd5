// The routes that say who is in which team, and who translates into which language. Anyone may sign
// up, but an account can do nothing until an admin gives it rights.
import error
import json { Json }
import server/http { Request, Response, SignedIn, Staff }
import server/members { Member }
import server/verbs { Verbs }
import ./language { Tag }
import ./leases
import ./paging { Paging }
import ./state { database, Name, Rights, State }

pub fn add_routes(edit router: http.Router<Text>) {
  router.read("GET /me", show_own_rights)
  router.read("GET /people", list)
  router.write("PUT /people/:name/rights", set_rights)
}

data Person is Json { name: Text, teams: List<Text>, languages: List<Text> }

fn describe(state: State, member: Member) -> Person {
  rights = state.rights_of(member.id)
  Person { name: member.name, teams: rights.teams, languages: rights.languages }
}

fn show_own_rights(caller: SignedIn<Text>) -> Person {
  describe(database.state(), error.found(database.members().get(caller.id)))
}

data PeoplePage { people: List<Person>, next: Text? }
PeoplePage is Json { writes_null = true }

fn list(_: Staff<Text>, paging: Paging) -> PeoplePage {
  page = database.members().list(paging.from, paging.limit)
  state = database.state()
  PeoplePage { people: page.items.map(member => describe(state, member)), next: page.next }
}

data NewRights is Json { teams: Set<Name>, languages: Set<Tag> }

fn set_rights(admin: Staff<Text>, request: Request, name: Str, wanted: NewRights) -> Response {
  database.write(request, admin, (state, tx) => {
    member = error.found(tx.members.by_name(name))
    languages = state.known_languages(wanted.languages)
    state.rights.put(member.id, Rights { teams: wanted.teams.keys().sorted(), languages })
    leases.release_revoked(edit state, member.id, tx.now)

    // A repeated request mustn't show them what they may no longer see.
    tx.withhold_stored_responses(member.id)
    http.json_of(200, describe(state, member))
  })
}
