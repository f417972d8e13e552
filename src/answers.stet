// The routes by which a depot speaks in a case.
import error
import json { Json }
import server/http { Request, Response, SignedIn }
import server/verbs { Verbs }
import ./access
import ./case_views { view_of }
import ./casework { change_case }
import ./names { Note }
import ./state { database }

pub fn add_routes(edit router: http.Router<Text>) {
  router.write("POST /cases/:id/search", answer_search)
  router.write("POST /cases/:id/responsibility", answer_for_responsibility)
}

type Outcome = found | not_found
data Answer is Json { result: Outcome, note: Note? }

fn answer_search(caller: SignedIn<Text>, request: Request, id: Str, answer: Answer) -> Response {
  database.write(request, caller, (state, tx) => {
    actor = access.permit_on_case(state, tx.user_id, :answer, id)
    depot = actor.own_depot()
    now = tx.now
    change_case(edit state, edit tx, id, answer.note, case => match answer.result {
      :found => case.answer_found(depot)
      :not_found => case.answer_not_found(depot, now)
    })

    if answer.result is :found { casework.record_finding(edit state, edit tx, id, depot) }
    http.json_of(200, view_of(state, actor, id))
  })
}

type Stance = accept | contest
data Plea is Json { answer: Stance, note: Note? }

fn answer_for_responsibility(
  caller: SignedIn<Text>,
  request: Request,
  id: Str,
  plea: Plea,
) -> Response {
  database.write(request, caller, (state, tx) => {
    actor = access.permit_on_case(state, tx.user_id, :answer, id)
    depot = actor.own_depot()
    if plea.answer is :contest { _ = error.check_field("note", plea.note, "has to say why") }
    change_case(edit state, edit tx, id, plea.note, case => match plea.answer {
      :accept => case.accept_responsibility(depot)
      :contest => case.contest_responsibility(depot)
    })

    http.json_of(200, view_of(state, actor, id))
  })
}
