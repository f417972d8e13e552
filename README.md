# Missing Parcel Investigations

An HTTP service that unfolds the scans of bags, cages and trucks into a missing parcel's journey, and assigns a search to each depot where it could have strayed. That includes the depots where its *companions*, the parcels that were packed in its bag with it, turned up. Depots answer their searches, and accept or contest responsibility. A supervisor then approves compensation, which the depots share. NOTES.md has the rules in detail.

## Running it

    stet build
    ADMIN_NAME=root ADMIN_PASSWORD='a long password' tmp/main

It listens on 127.0.0.1:8080 (`HOST`, `PORT`), and saves to data/ (`DATA`). The rows are also held in memory, at about 180 MB for a million scans. Each case also keeps its whole timeline, so 300 cases on a journey of 5,000 steps take about 360 MB.

This takes one parcel from its first scan to its compensation:

```sh
get()   { curl -s "127.0.0.1:8080$2" -H "Authorization: Bearer $1"; echo; }
post()  { curl -s "127.0.0.1:8080$2" -H "Authorization: Bearer $1" --json "$3"; echo; }
field() { python3 -c "import json, sys; print(json.load(sys.stdin)['$1'])"; }
login() { curl -s 127.0.0.1:8080/login --json '{"name":"'$1'","password":"a long password"}' | field token; }

root=$(login root)
post $root /depots '{"code":"LDS","name":"Leeds"}'
post $root /depots '{"code":"YRK","name":"York"}'
post $root /people '{"name":"lee","password":"a long password","role":"clerk","depot":"LDS"}'
post $root /people '{"name":"yan","password":"a long password","role":"clerk","depot":"YRK"}'
post $root /people '{"name":"sue","password":"a long password","role":"supervisor"}'
lee=$(login lee) yan=$(login yan) sue=$(login sue)

post $lee /scans '{"scans":[
  {"reference":"1","unit":"parcel:P1","action":"loaded","into":"bag:B1","at":"2027-01-04T08:00:00Z"},
  {"reference":"2","unit":"bag:B1","action":"loaded","into":"truck:T1","at":"2027-01-04T09:00:00Z"}]}'
post $yan /scans '{"scans":[{"reference":"1","unit":"truck:T1","action":"seen","at":"2027-01-04T11:00:00Z"}]}'

case=/cases/$(post $sue /cases '{"parcel":"P1","description":"A red box"}' | field id)
get $yan /searches
post $sue $case/loss '{}'                        # refused, since two searches are open
post $lee $case/search '{"result":"not_found"}'
post $yan $case/search '{"result":"not_found"}'
post $sue $case/loss '{}'
post $sue $case/compensation '{"amount":100.00}' # Leeds pays 66.67, and York 33.33
```

### Replacing an admin

Restart with an `ADMIN_NAME` that has never been used, and its `ADMIN_PASSWORD`. Log in as that admin, and send `DELETE /people/:name` for the old one. That ends their sessions, and a restart with their name doesn't bring them back. The people that they added still work, so also dismiss any whose password they may know.

An admin can dismiss only earlier admins, and gets 403 for themselves or a later one. Those saved before the service kept their order count as equally old, so only a new one can dismiss them.

## Routes

The *office* is agents and supervisors. A `?` marks an optional field.

| Route | Who | Body or result |
|-|-|-|
| `POST /login` | anyone | `name`, `password`. Returns a bearer `token` |
| `POST /logout` | signed in | |
| `POST /password` | signed in | `old_password`, `password`. Returns a new `token` |
| `POST /depots` | admin | `code`, `name` |
| `GET /depots` | signed in | |
| `POST /people` | admin | `name`, `password`, `role` (`clerk`, `agent`, `supervisor`), and a clerk's `depot` |
| `DELETE /people/:name` | admin | Disables the account, which may be an earlier admin's |
| `POST /scans` | clerk | 1 to 1,000 `scans`, each with `reference`, `unit`, `action` (`seen`, `loaded`, `emptied`, `delivered`), `at`, and a load's `into` |
| `GET /parcels/:label/journey` | office | The parcel's timeline |
| `GET /parcels/:label/companions` | office | The companions from its last direct scan, by label. Each has `parcel`, and the `depot` and `at` where it turned up, if it has |
| `GET /parcels/:label/cases` | office | |
| `POST /cases` | office | `parcel`, `description` |
| `GET /cases` | office, clerk | `?status=` takes `searching`, `found`, `lost` or `paid` |
| `GET /cases/:id` | office, clerk | Its status, `open_links`, depots, timeline and any compensation |
| `GET /cases/:id/history` | office, clerk | Who changed what, with their notes |
| `GET /cases/:id/links` | office, clerk | Other cases, and the containers `shared` with each |
| `GET /searches` | clerk | The cases in which their depot has to search, each with its `open_links` and that depot's last `step` on the trail |
| `POST /cases/:id/search` | clerk | `result` (`found`, `not_found`), `note?` |
| `POST /cases/:id/responsibility` | clerk | `answer` (`accept`, `contest`), and a `note`, which a contest needs |
| `POST /cases/:id/loss` | office | `note?`. Declares the parcel lost |
| `POST /cases/:id/override` | supervisor | `note`. Declares it lost despite open searches |
| `POST /cases/:id/rulings` | supervisor | `depot`, `ruling` (`upheld`, `dismissed`), `note` |
| `POST /cases/:id/compensation` | supervisor | `amount`, `note?` |
| `GET /healthz` | anyone | |

`open_links` is how many of a case's linked cases are `searching` or `lost`. It's in every reply that shows a whole case, even a closed one. For a clerk it counts only the cases that they may see, like their list of links.

A timeline's `steps` are each `direct`, or `assumed` by way of a container. `last_seen` is the last direct one, and `trail_ended` the last of all. `ending` says how the parcel was left: `delivered`, `loose`, `container_emptied`, `container_reused` or `in_container`.

Where consecutive steps are `seen` scans of one container at one depot, a timeline has only the first and the last. A late record of the parcel's delivery reopens that depot's search, and a late record that a depot emptied the parcel's own container sends its upheld contest back to the supervisor.

The list of companions shows where each turned up however late that was, and leaves out those that stopped being companions. One that was a companion twice is listed once, by its later load. The list is empty unless the parcel's last scan loaded it into a bag.

A list has `items` and `next`, which you pass as `?from=` for the next page (`?limit=` goes up to 200). A refusal has an `error` code and a `message`. To retry a write safely, send an `idempotency-key` header.

## Limits

- A request that opens or decides a case has about a second to trace it. Past that it gets 422 `over_cpu` or 413 `over_memory`, and nothing is saved. A parked container can be seen any number of times, but other very long journeys reach the limit, and sooner on a slow machine:
  - at about 200,000 steps, as when two depots' readers take turns to see a truck;
  - at about 40,000 loads of the parcel or of what holds it, which is one a minute for four weeks;
  - somewhere past 500,000 scans that are read but aren't steps: other units' loads into its container, or sightings that all have one instant.
- A case that closed before repeats were dropped keeps them, so with several hundred thousand it can't be shown.
- Of two loads of one unit at one instant, only one is followed, so the other's depots neither search nor pay.
- Of a companion's next scans at one instant, only the first in its own timeline counts, so the others' depots aren't asked to search.
- A scan from a clock that's up to five minutes fast outranks a finding made in those minutes.
- A bag that's mostly unpacked, topped up and sent on isn't followed further.
- `open_links` is counted afresh for each reply. A page of 200 searches takes about 0.1 s if 1,000 cases share their truck, and 1 s if 10,000 do.

## What's proved, and what isn't

Every proof is about calls that return, and trusts the store's library. None says that a request fits in the server's limits on time and memory.

**Proved of the trail,** which is the list of depots that have to search:
- It begins at the parcel's latest direct scan. Nothing from before that counts, and nor does a container's scan at the same instant.
- No depot is missed. If that scan loaded the parcel, the trail has each depot that scans or fills a container in the next 30 days while the parcel is still inside it, at any depth. This is proved only up to the time when a second companion turns up.
- Each of those scans of a container is on the trail with its own time, except a `seen` that lies between two consecutive steps which see that container at that depot. So a dropped repeat's depot is on the trail at that time or later.
- Each depot where a companion turns up is on the trail, if the parcel is then still taken to be in the bag. When it leaves the bag is only tested.
- No scan is made up. A direct step is a saved scan of the parcel itself. An assumed one is a saved scan of some container, of a load into one or of a companion turning up, less than 30 days after the parcel was loaded. That the parcel was in that container, then or ever, is only tested.

The two proofs that no depot is missed leave out scans that tie: two scans of one unit at the same instant, and a container's scan at the instant that the parcel, or what holds it, is packed or unpacked.

**Proved of a case:**
- Given the trail, each depot on it is asked to search, unless a search that has ended covers that time. No other depot is asked, and none is in the case twice.
- A `not_found` answer or an override covers that depot's steps up to that moment, and no later ones unless the case already had them.
- When an open case is traced again, a search that had ended opens again exactly when the trail has a step at that depot after the time it covered, or gains that depot's delivery of the parcel. A case that gains a delivery goes back to `searching`.
- An upheld contest then goes back to the supervisor exactly when the trail gains a direct scan by that depot at a new time, or its emptying of the container that the parcel was directly in.
- A case that's lost or paid has no open search. A case that's being searched can be declared lost exactly when no search is open, and can always be overridden.
- A payment is accepted exactly when the parcel is lost, no depot on its trail has an unheard contest, and at least one is liable.
- Each depot on the trail has exactly one share, unless its contest was upheld, and no other depot has any.
- The shares add up to exactly the amount paid, and none is negative. Each is less than a cent from its exact part, where a depot that last scanned the parcel itself weighs 2, and any other weighs 1.

**Proved of the cases that `open_links` counts:**
- None is closed or is the case itself, and none comes twice.
- They're exactly the `searching` and `lost` cases in the list of links that the same caller would get at that moment, page by page. Which cases are linked is only tested, as is that each reply shows this count.

**Proved for every route and background job:**
- A parcel is declared lost or paid for only if each depot on its trail has a search that was answered or overridden, and that covers its last step. That trail comes from all of the scans saved so far, and is the one saved with the case.
- Only a supervisor overrides, rules or pays, and only a parcel that was already declared lost is paid for.
- Only a depot's own clerks add its scans. Scans and history are never changed or removed.
- A case is never removed or moved to another parcel, a depot is never dropped from one, and a closed one never changes its status, depots or payment.

**Proved of what a clerk is told,** about a case that they may not see:
- Erasing it wouldn't change any reply to `GET /cases/:id`, including `open_links`.
- Nor would it change whether or how the other routes under that path refuse them access.

It's only tested that each route makes that check for the real caller, and that work on a hidden case leaves no mark on the others. A finding does leave one, since it's a scan: it shows in a later case about that parcel, and where that parcel is a companion. Nothing is proved about timing.

**Checked on every change,** which is refused if it breaks one of these:
- Each case has its own parcel's journey. Until it closes, and as it's paid, its depots, evidence and searches match that journey. So a search can't be withdrawn while its depot is on the trail.
- A search is never made to cover a time after the change itself, unless the trail has a step at that depot at that very time.
- Only a depot's own clerks answer or contest for it.
- A case closes as found only if a depot says so, or the parcel has a scan dated at or after its opening.
- A parcel has at most one case that isn't closed as found. So it's paid for once.
- A closed case's timeline is never rewritten, except that a case which a scan closes is traced once more.

**Only tested:**
- That a parcel isn't assumed to be in a container that it or its bag has left, so that no trip is overlooked, and how ties are read. Journeys are compared with a plain model, on random scans over half a day, two days and two months, with and without reused bags.
- That every repeat is dropped, and that any other step splits a run. The same model covers these, on containers that are parked for days.
- When a bag is opened, that nobody searches or pays for what it did once it was filled again, and which companion is a depot's step. The same model covers these, on bags that are unpacked at random. The list of companions is tested by examples.
- Which cases are linked. Each caller's links and open links are compared with a plain model, on random scans.
- That the work of a trace only grows in proportion to its scans, including its companions', and not at all with a parked container's repeats. Depots that once used a container are looked up once in a trace, and not for each step.
- That a late scan reaches every case that it bears on without waiting for a decision, even a scan of a truck that the parcel was never in, or a companion's scan or finding, and that trails and links don't depend on when scans came or cases closed.
- That cases which an earlier build saved are traced again at the next start.
- That an admin can be dismissed by a later admin and by nobody else, over random restarts.
- That a clerk's lists, links, history and `next` don't depend on the cases that they may not see, apart from a companion's finding. The same scene is played with and without those, and the replies are compared.
- That the routes accept what they should, which role may read what, that a dismissed person is shut out, that the amount paid is the one that was sent, who gets a spare cent, and the JSON that's sent.
- That acknowledged scans and payments survive crashes, a bad disk and races.
