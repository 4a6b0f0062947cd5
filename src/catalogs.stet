// The routes by which a team submits its catalogs, and fetches them translated.
import json { Json }
import server/http { Request, Response, SignedIn }
import server/verbs { Verbs }
import ./access
import ./catalog { Catalog, Changes, Key, SentSource, Source }
import ./language { Tag }
import ./message
import ./paging { Paging }
import ./queue
import ./refusal { Mistake }
import ./serving { Fetched }
import ./state { database, Name, State }

pub fn add_routes(edit router: http.Router<Text>) {
  router.read("GET /teams/:team/catalogs", list)
  router.read("GET /teams/:team/catalogs/:name/:language", fetch)

  // Deleting a catalog withdraws as many jobs as submitting it opened.
  router.with(http.Options { cpu: 5s }, group => {
    group.write("DELETE /teams/:team/catalogs/:name", delete)
  })

  router.with(http.Options { max_body: 1 << 20, cpu: 5s }, group => {
    group.write("PUT /teams/:team/catalogs/:name", submit)
  })
}

pub data Summary is Json { name: Text, revision: Int, languages: List<Text>, message_count: Int }

pub data SummaryPage { catalogs: List<Summary>, next: Text? }
SummaryPage is Json { writes_null = true }

fn list(caller: SignedIn<Text>, request: Request, team: Name, paging: Paging) -> SummaryPage {
  database.read(request, state => summaries(state, caller.id, team, paging))
}

pub fn summaries(state: State, member_id: Str, team: Str, paging: Paging) -> SummaryPage {
  member = access.team_member(state, member_id, team)
  rows = state.catalogs.all().under(member.team)
  page = rows.page(paging.from, paging.limit, ((_, name), found) => Summary {
    name,
    revision: found.revision,
    languages: found.languages,
    message_count: found.messages.size,
  })

  SummaryPage { catalogs: page.items, next: page.next }
}

fn fetch(
  caller: SignedIn<Text>,
  request: Request,
  team: Name,
  name: Name,
  language: Tag,
) -> Fetched {
  claim if succeeds {
    any serving.fetch(_, member_id, asked_team, asked_name, asked_language) returned fetched {
      member_id == caller.id
        and asked_team == team
        and asked_name == name
        and asked_language == language
        and identical(result, fetched)
    }
  }

  database.read(request, state => serving.fetch(state, caller.id, team, name, language))
}

type Languages = Set<Tag> where 1 <= it.size <= 24, "must have 1 to 24 languages"

fn as_sources(messages: Map<Key, SentSource>) -> Map<Key, Source> {
  claim every key: Key {
    result.get(key) == messages.get(key).map(it => Source { context: it.context, text: it.text })
  }

  var sources = Map<Key, Source>()
  for key, sent in messages {
    sources[key] = Source { context: sent.context, text: sent.text }
  }

  sources
}

// One change opens all of a submission's jobs, and other writers wait for it. At this limit, that's
// about a second.
data Submission is Json { languages: Languages, messages: Map<Key, SentSource> }
  where messages.size <= 20_000 / languages.size, "messages times languages must be at most 20,000"

data Receipt is Json { revision: Int, changes: Changes, jobs_opened: Int }

// Replaces the whole catalog, or changes nothing if any message in it has a mistake.
fn submit(
  caller: SignedIn<Text>,
  request: Request,
  team: Name,
  name: Name,
  body: http.Later<Submission>,
) -> Response {
  // Parsing is slow, and anyone may sign up.
  claim before message.parse(_) {
    access.team_member(member_id: caller.id, team: team) returned _
  }

  // The change asks again, in case they've left the team by then.
  _ = access.team_member(database.state(), caller.id, team)

  sent = body.read()
  mistakes = mistakes_in(sent.messages)
  database.write(request, caller, (state, tx) => {
    // Unless it's refused, what's saved under this name is just what was sent.
    claim if succeeds and result.status < 400 {
      state.catalogs.row((team, name)) is some(saved)
        and saved.messages == as_sources(sent.messages)
        and sent.languages.all(tag => saved.languages.has(tag))
        and saved.languages.all(tag => sent.languages.any(it => it == tag))
    }

    // A member's submission is accepted if it has no mistakes, and its languages are configured.
    claim (succeeds and result.status < 400)
      == ((old state).rights_of(old tx.user_id).teams.has(team)
        and mistakes.is_empty()
        and sent.languages.all(tag => (old state).languages.row(tag) is not none))

    claim every key: (Text, Text) {
      key == (team, name) or identical(state.catalogs.row(key), (old state).catalogs.row(key))
    }

    member = access.team_member(state, tx.user_id, team)
    if not mistakes.is_empty() { return refuse(mistakes) }

    before = state.catalogs.get(member.key(name)) else Catalog {}
    var after = Catalog {
      revision: before.revision,
      languages: state.known_languages(sent.languages),
      messages: as_sources(sent.messages),
    }

    var jobs_opened = 0
    if after != before {
      after.revision += 1
      jobs_opened = queue.save_catalog(edit state, edit tx, member, name, after)
    }

    status: u16 = if before.revision == 0 { 201 } else { 200 }
    changes = catalog.changes(before, after)
    http.json_of(status, Receipt { revision: after.revision, changes, jobs_opened })
  })
}

fn mistakes_in(messages: Map<Key, SentSource>) -> List<Mistake> {
  messages.filter_map((key, source) => {
    parsed = message.parse(source.text) catch e {
      return Mistake { key, code: "syntax", message: "{e}" }
    }

    hazard = try parsed.unsafe_markup
    Mistake { key, code: "unsafe_markup", message: hazard.explanation() }
  })
}

fn refuse(mistakes: List<Mistake>) -> Response {
  fault = if mistakes.any(it => it.code == "syntax") { "can't be parsed" } else { "aren't safe" }
  refusal.respond("invalid_messages", "some messages {fault}", mistakes)
}

fn delete(caller: SignedIn<Text>, request: Request, team: Name, name: Name) -> Response {
  database.write(request, caller, (state, tx) => {
    claim if succeeds { state.catalogs.row((team, name)) is none }
    claim every key: (Text, Text) {
      key == (team, name) or identical(state.catalogs.row(key), (old state).catalogs.row(key))
    }

    member = access.team_member(state, tx.user_id, team)
    queue.remove_catalog(edit state, member, name)
    http.empty(204)
  })
}
