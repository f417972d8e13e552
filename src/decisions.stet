// The routes by which the claims office decides a case.
import error
import json { Json }
import server/http { Request, Response, SignedIn }
import server/saved_state { Tx }
import server/verbs { Verbs }
import ./access
import ./case_views { view_of }
import ./casework
import ./compensation { Amount }
import ./investigation { Case, Ruling }
import ./names { Code, Note }
import ./people { Duty }
import ./state { database, State }

pub fn add_routes(edit router: http.Router<Text>) {
  router.write("POST /cases/:id/loss", declare_loss)
  router.write("POST /cases/:id/override", override_searches)
  router.write("POST /cases/:id/rulings", rule_on_contest)
  router.write("POST /cases/:id/compensation", approve_compensation)
}

// Traces the parcel again first, even if its case isn't marked stale, so that no decision gets
// ahead of a scan that was acknowledged.
fn decide(
  edit state: State,
  edit tx: Tx,
  duty: Duty,
  id: Str,
  note: Note?,
  decision: fn(edit Case) fails error.Error,
) -> Response {
  actor = access.permit_on_case(state, tx.user_id, duty, id)
  casework.retrace(edit state, edit tx, id)
  casework.change_case(edit state, edit tx, id, note, decision)
  http.json_of(200, view_of(state, actor, id))
}

data Declaration is Json { note: Note? }

fn declare_loss(caller: SignedIn<Text>, request: Request, id: Str, sent: Declaration) -> Response {
  database.write(request, caller, (state, tx) => {
    decide(edit state, edit tx, :investigate, id, sent.note, case => case.declare_lost())
  })
}

data Override is Json { note: Note }

fn override_searches(
  caller: SignedIn<Text>,
  request: Request,
  id: Str,
  sent: Override,
) -> Response {
  database.write(request, caller, (state, tx) => {
    now = tx.now
    decide(edit state, edit tx, :supervise, id, sent.note, case => case.override_searches(now))
  })
}

data NewRuling is Json { depot: Code, ruling: Ruling, note: Note }

fn rule_on_contest(caller: SignedIn<Text>, request: Request, id: Str, sent: NewRuling) -> Response {
  database.write(request, caller, (state, tx) => {
    decide(
      edit state,
      edit tx,
      :supervise,
      id,
      sent.note,
      case => case.rule_on_contest(sent.depot, sent.ruling),
    )
  })
}

data Approval is Json { amount: Amount, note: Note? }

fn approve_compensation(
  caller: SignedIn<Text>,
  request: Request,
  id: Str,
  sent: Approval,
) -> Response {
  database.write(request, caller, (state, tx) => {
    decide(edit state, edit tx, :supervise, id, sent.note, case => case.pay(sent.amount))
  })
}
