// Proves that a clerk who asks about a case by its id learns nothing of other depots' cases.
// Nothing calls this code. Lists and links are left to privacy.tests, since a proof doesn't know
// which rows are on a page.
import error
import ./access { Actor }
import ./cases
import ./linking { is_open_link, open_links }
import ./people { Duty }
import ./state { State }

type Outcome<T> = replied(T) | refused(error.Error)

fn outcome<T: Owned>(ask: fn() -> T fails error.Error) -> Outcome<T> {
  :replied(ask() catch refusal { return :refused(refusal) })
}

// This doesn't call `may_see`, or a mistake there would change the rule along with the code.
fn is_hidden(state: State, user_id: Str, id: Str) -> Bool {
  state.roles.get(user_id) is some(:clerk(depot))
    and state.cases.get(id) is some(case)
    and case.parties.all(party => party.depot != depot)
}

fn erase(edit state: State, id: Str) {
  state.cases.remove(id)
  state.journeys.remove(id)
  state.closing_journeys.remove(id)
  state.stale.remove(id)
  state.stale_links.remove(id)
}

// Every route under /cases/:id begins with `permit_on_case`.
pub fn hidden_case_changes_no_refusal(
  edit state: State,
  user_id: Str,
  duty: Duty,
  asked: Str,
  hidden: Str,
) -> ProofOnly<Bool> fails nothing {
  claim result

  if not is_hidden(state, user_id, hidden) { return proof_only(true) }
  before = outcome(() => access.permit_on_case(state, user_id, duty, asked).role)
  erase(edit state, hidden)
  after = outcome(() => access.permit_on_case(state, user_id, duty, asked).role)
  proof_only(identical(before, after))
}

proof fn counts_agree(before: State, after: State, actor: Actor, id: Str) {
  require every other: Text {
    is_open_link(before, actor, id, other) == is_open_link(after, actor, id, other)
  }

  claim if open_links(before, actor, id) returns a and open_links(after, actor, id) returns b {
    a.size == b.size
  }

  if open_links(before, actor, id) returns a and open_links(after, actor, id) returns b {
    pigeonhole(a, other => other, b)
    pigeonhole(b, other => other, a)
  }
}

pub fn hidden_case_changes_no_view(
  edit state: State,
  user_id: Str,
  asked: Str,
  hidden: Str,
) -> ProofOnly<Bool> fails nothing {
  claim result

  if not is_hidden(state, user_id, hidden) { return proof_only(true) }
  before = outcome(() => cases.case_shown_to(state, user_id, asked))
  erase(edit state, hidden)
  after = outcome(() => cases.case_shown_to(state, user_id, asked))

  // The lemma needs an Actor, which a caller who's refused doesn't have.
  actor = access.permit_on_case(state, user_id, :read_cases, asked) catch _ {
    return proof_only(identical(before, after))
  }

  proof counts_agree(old state, state, actor, asked)
  proof_only(identical(before, after))
}
