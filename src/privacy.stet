// Proves that a team's catalogs make no difference to what an outsider is sent when they fetch a
// catalog, or ask for that team's list. Nothing calls this code.
import error
import ./catalog { Catalog }
import ./catalogs { SummaryPage }
import ./paging { Paging }
import ./serving { Fetched }
import ./state { State }

pub type Read = fetch(team: Text, name: Text, language: Text) | list(Paging)

type Outcome = fetched(Fetched) | listed(SummaryPage) | refused(error.Error)

fn outcome_of(state: State, viewer: Str, hidden_team: Str, read: Read) -> Outcome {
  outcome: Outcome = match read {
    :fetch(team, name, language) => :fetched(serving.fetch(state, viewer, team, name, language))
    :list(paging) => :listed(catalogs.summaries(state, viewer, hidden_team, paging))
  } catch refusal {
    :refused(refusal)
  }

  outcome
}

// Adds, replaces or removes one of a team's catalogs, and compares the replies, refusals included.
pub fn hidden_catalog_changes_no_reply(
  edit state: State,
  viewer: Str,
  read: Read,
  team: Str,
  name: Str,
  other: Catalog?,
) -> ProofOnly<Bool> fails nothing {
  claim result

  // This doesn't call access.stet, or a mistake there would change the rule along with the code.
  if state.rights.get(viewer) is some(rights) and rights.teams.has(team) { return proof_only(true) }

  before = outcome_of(state, viewer, team, read)
  match other {
    some(catalog) => state.put_catalog((team, name), catalog)
    none => state.remove_catalog((team, name))
  }

  proof_only(identical(before, outcome_of(state, viewer, team, read)))
}
