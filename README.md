# Missing Parcel Investigations

This HTTP service helps a parcel carrier work out where a missing parcel went astray, and which depots should pay for it.

A parcel is often scanned just once, as it's put in a bag. After that, depots scan only the bag, or the cage or truck that holds it. When the parcel is reported missing, the service unfolds those scans into its journey, and asks each depot where it could have strayed to search. If nobody finds it, it's declared lost, and a supervisor approves compensation, which those depots share.

Four kinds of people use it. An *admin* adds depots and people. A *clerk* works at one depot, and sends its scans and its answers. *Agents* and *supervisors* make up the claims *office*, which opens cases and decides them.

SPEC.md is the owner's brief, NOTES.md has the finer rules, and AGENTS.md is a guide to the code.

## From scans to compensation

### Steps and the trail

A scan says that a parcel or a container was `seen` or `loaded` into a container, that a container was `emptied`, or that a parcel was `delivered`.

A parcel's timeline is a list of *steps*, each of which is a scan that places it at a depot. A *direct* step is a scan of the parcel itself. An *assumed* step is a scan that shows where a container was while the parcel is taken to have been inside it. The parcels that were packed in a bag with it are its *companions*, and the first of them to turn up at each depot is an assumed step too. When several steps in a row are `seen` scans of one container at one depot, only the first and the last are kept, and the rest are dropped as *repeats*.

The *trail* is the end of the timeline: the parcel's last direct step, and the assumed steps after it. The depots on the trail are the ones that search and pay.

### The life of a case

1. The office opens a case for the parcel. The case is `searching`, and each depot on the trail has an open search.
2. Each depot's clerk answers `found`, which closes the case, or `not_found`. A clerk may also accept responsibility, or contest it. A supervisor rules on each contest, by upholding or dismissing it.
3. Once no search is open, the office declares the parcel `lost`. A supervisor can do that sooner, by overriding the open searches.
4. A supervisor approves an amount, which closes the case as `paid`. The depots on the trail share it, apart from any whose contest was upheld. A depot that last scanned the parcel itself pays twice as much as one that it's only assumed to have reached.

### Scans that arrive late

Scans may arrive at any time, and the service then *traces* the parcel's journey again. A closed case keeps the timeline, depots and payment that it closed with, but an open one follows the new trail.

A search that was answered or overridden *covers* that depot's steps up to the moment when it ended, or up to any later step there that the case already had. A trail *gains* a delivery, an emptying or a direct scan if, when the case was last traced, it had none by that depot at that instant.

A search that has ended opens again if the trail has a step at that depot which it doesn't cover, or gains that depot's delivery of the parcel. Whenever a search opens, a lost case goes back to `searching`. An upheld contest needs a new ruling if the trail gains a direct scan by that depot, or its emptying of the container that the parcel was directly in.

## Running it

Build the service, and start it with a name and a password for its first admin:

    stet build
    ADMIN_NAME=root ADMIN_PASSWORD='a long password' tmp/main

It listens on 127.0.0.1:8080 and saves its data in data/. You can change those by setting `HOST`, `PORT` and `DATA`.

### An example

This takes one parcel from its first scan to its compensation. Run it in a second terminal, on a service that has no data yet. It needs python3, and curl 7.82 or later.

```sh
get()   { curl -s "127.0.0.1:8080$2" -H "Authorization: Bearer $1"; echo; }
post()  { curl -s "127.0.0.1:8080$2" -H "Authorization: Bearer $1" --json "$3"; echo; }
field() { python3 -c "import json, sys; print(json.load(sys.stdin)['$1'])"; }
login() { curl -s 127.0.0.1:8080/login --json '{"name":"'$1'","password":"a long password"}' | field token; }

# The admin adds two depots, a clerk for each, and a supervisor.
root=$(login root)
post $root /depots '{"code":"LDS","name":"Leeds"}'
post $root /depots '{"code":"YRK","name":"York"}'
post $root /people '{"name":"lee","password":"a long password","role":"clerk","depot":"LDS"}'
post $root /people '{"name":"yan","password":"a long password","role":"clerk","depot":"YRK"}'
post $root /people '{"name":"sue","password":"a long password","role":"supervisor"}'
lee=$(login lee) yan=$(login yan) sue=$(login sue)

# Leeds puts parcel P1 in a bag, and the bag on a truck. York then sees the truck.
post $lee /scans '{"scans":[
  {"reference":"1","unit":"parcel:P1","action":"loaded","into":"bag:B1","at":"2027-01-04T08:00:00Z"},
  {"reference":"2","unit":"bag:B1","action":"loaded","into":"truck:T1","at":"2027-01-04T09:00:00Z"}]}'
post $yan /scans '{"scans":[{"reference":"1","unit":"truck:T1","action":"seen","at":"2027-01-04T11:00:00Z"}]}'

# The parcel is reported missing, and neither depot finds it.
case=/cases/$(post $sue /cases '{"parcel":"P1","description":"A red box"}' | field id)
get $yan /searches                               # shows the step that York is asked about
post $sue $case/loss '{}'                        # refused, since two searches are open
post $lee $case/search '{"result":"not_found"}'
post $yan $case/search '{"result":"not_found"}'
post $sue $case/loss '{}'
post $sue $case/compensation '{"amount":100.00}' # Leeds pays 66.67, and York 33.33
```

Leeds pays twice as much as York, because it scanned the parcel itself, and York only saw the truck.

### Replacing an admin

Restart with an `ADMIN_NAME` that has never been used, and its `ADMIN_PASSWORD`. Log in as that admin, and send `DELETE /people/:name` for the old one. That ends their sessions, and a restart with their name doesn't bring them back. The people that they added still work, so also dismiss any whose password they may know.

An admin can dismiss only earlier admins, and gets 403 for themselves or a later one. Those saved before the service kept their order count as equally old, so only a new one can dismiss them.

## Routes

Bodies are JSON, and a `?` below marks an optional field. Send the token from `POST /login` as a bearer token, as the example does.

| Route | Who | Body or result |
|-|-|-|
| `POST /login` | anyone | `name`, `password`. Returns a bearer `token` |
| `POST /logout` | signed in | |
| `POST /password` | signed in | `old_password`, `password`. Returns a new `token` |
| `POST /depots` | admin | `code`, `name` |
| `GET /depots` | signed in | |
| `POST /people` | admin | `name`, `password`, `role` (`clerk`, `agent`, `supervisor`), and a clerk's `depot` |
| `DELETE /people/:name` | admin | Disables the account, which may be an earlier admin's |
| `POST /scans` | clerk | 1 to 1,000 `scans`, each with `reference`, `unit`, `action` (`seen`, `loaded`, `emptied`, `delivered`), `at`, and a load's `into` |
| `GET /parcels/:label/journey` | office | The parcel's timeline |
| `GET /parcels/:label/companions` | office | The companions from its last direct scan, by label. Each has `parcel`, and the `depot` and `at` where it turned up, if it has |
| `GET /parcels/:label/cases` | office | |
| `POST /cases` | office | `parcel`, `description` |
| `GET /cases` | office, clerk | `?status=` takes `searching`, `found`, `lost` or `paid` |
| `GET /cases/:id` | office, clerk | Its status, `open_links`, depots, timeline and any compensation |
| `GET /cases/:id/history` | office, clerk | Who changed what, with their notes |
| `GET /cases/:id/links` | office, clerk | Other cases, and the containers `shared` with each |
| `GET /searches` | clerk | The cases in which their depot has to search, each with its `open_links` and that depot's last `step` on the trail |
| `POST /cases/:id/search` | clerk | `result` (`found`, `not_found`), `note?` |
| `POST /cases/:id/responsibility` | clerk | `answer` (`accept`, `contest`), and a `note`, which a contest needs |
| `POST /cases/:id/loss` | office | `note?`. Declares the parcel lost |
| `POST /cases/:id/override` | supervisor | `note`. Declares it lost despite open searches |
| `POST /cases/:id/rulings` | supervisor | `depot`, `ruling` (`upheld`, `dismissed`), `note` |
| `POST /cases/:id/compensation` | supervisor | `amount`, `note?` |
| `GET /healthz` | anyone | |

Two cases are *linked* if their parcels were in the same container at the same time. `open_links` is how many of a case's linked cases are `searching` or `lost`. It's in every reply that shows a whole case, even a closed one. For a clerk it counts only the cases that they may see, like their list of links.

In a timeline, `last_seen` is the last direct step, and `trail_ended` is the last of all the `steps`. Its `ending` says how the parcel was left: `delivered`, `loose`, `container_emptied`, `container_reused` or `in_container`.

The list of companions shows where each turned up however late that was, and leaves out those that stopped being companions. One that was a companion twice is listed once, by its later load. The list is empty unless the parcel's last scan loaded it into a bag.

A list has `items` and `next`, which you pass as `?from=` for the next page (`?limit=` goes up to 200). A refusal has an `error` code and a `message`. To retry a write safely, send an `idempotency-key` header.

## Limits

### What a case can miss or get wrong

- A mistaken or backdated scan can't be withdrawn, so the only way to correct one is to scan the parcel or container again. Such a scan can move the bill to other depots, and the case's history doesn't name it.
- If a parcel turns up after it's paid for, the scan is saved, but its case shows nothing and the payment stands.
- A parcel is followed for only 30 days after its last direct scan.
- Only the first companion to turn up at a depot is a step, so later companions there don't reopen its search.
- A depot that unloads a truck without scanning the truck may not be asked to search.
- A depot that accepted responsibility pays nothing once it's off the trail.
- A bag that's mostly unpacked, topped up and sent on isn't followed further.
- If a parcel or a container has two loads at one instant, only one is followed, so the depots that the other leads to neither search nor pay.
- If a companion turns up at several depots at one instant, only the first in its own timeline counts, so the others aren't asked to search.
- A scan from a clock that's up to five minutes fast outranks a `found` answer that's given in those minutes.

### Size and speed

- All of the data is also held in memory. A million scans take about 180 MB. Each case keeps its whole timeline, so 300 cases of 5,000 steps take about 360 MB.
- Long timelines can therefore fill the memory, and then even unrelated scans get 507. With `STET_MEMORY=2G`, that took about 430 cases of 14,400 steps.
- Cases on a busy truck slow unrelated scans, since each new scan of the truck or load into it has them traced again, even once they're closed.
- A request that opens or decides a case has about a second to trace it. Past that it gets 422 `over_cpu` or 413 `over_memory`, and nothing is saved. A parked container can be seen any number of times, but other very long journeys reach the limit, and sooner on a slow machine:
  - About 200,000 steps reach it, as when two depots' readers take turns to see a truck.
  - So do about 40,000 loads of the parcel or of what holds it, which is one a minute for four weeks.
  - It takes more than 500,000 scans that are read but aren't steps, such as other parcels' loads into its container, or sightings that all have one instant.
- A case that an older build closed may still have its repeats, and with several hundred thousand it can't be shown.
- `open_links` is counted afresh for each reply. A page of 200 searches takes about 0.1 s if 1,000 cases share their truck, and 1 to 3 s if 10,000 do.

## What's proved, and what's only tested

A proof holds for every input, while a test tries only some. `stet prove --thorough` checks the proofs, and `stet test --thorough --scripts` runs the tests.

Every proof is about calls that return, and trusts the store's library. None says that a request fits in the server's limits on time and memory.

### Proved of the trail

- The trail begins at the parcel's latest direct scan. Nothing from before that counts, and nor does a container's scan at the same instant.
- No depot is missed. If that scan loaded the parcel, the trail has each depot that scans or fills a container in the next 30 days while the parcel is still inside it, at any depth. This is proved only up to the time when a second companion turns up.
- Each of those scans of a container is on the trail with its own time, except a `seen` that lies between two consecutive steps which see that container at that depot. So a dropped repeat's depot is on the trail at that time or later.
- Each depot where a companion turns up is on the trail, if the parcel is then still taken to be in the bag. When it leaves the bag is only tested.
- No scan is made up. A direct step is a saved scan of the parcel itself. An assumed one is a saved scan of some container, of a load into one or of a companion turning up, less than 30 days after the parcel was loaded. That the parcel was in that container, then or ever, is only tested.

The two proofs that no depot is missed leave out scans that tie: two scans of one unit at the same instant, and a container's scan at the instant that the parcel, or what holds it, is packed or unpacked.

### Proved of a case

- Given the trail, each depot on it is asked to search, unless a search that has ended covers that time. No other depot is asked, and none is in the case twice.
- A `not_found` answer or an override covers that depot's steps up to that moment, and no later ones unless the case already had them.
- When an open case is traced again, a search that had ended opens again exactly when the trail has a step at that depot after the time it covered, or gains that depot's delivery of the parcel. A case that gains a delivery goes back to `searching`.
- An upheld contest then goes back to the supervisor exactly when the trail gains a direct scan by that depot at a new time, or its emptying of the container that the parcel was directly in.
- A case that's lost or paid has no open search. A case that's being searched can be declared lost exactly when no search is open, and can always be overridden.
- A payment is accepted exactly when the parcel is lost, no depot on its trail has an unheard contest, and at least one is liable.
- Each depot on the trail has exactly one share, unless its contest was upheld, and no other depot has any.
- The shares add up to exactly the amount paid, and none is negative. Each is less than a cent from its exact part, where a depot that last scanned the parcel itself weighs 2, and any other weighs 1.

### Proved of the cases that `open_links` counts

- No counted case is closed or is the case itself, and none is counted twice.
- The counted cases are exactly the `searching` and `lost` cases in the list of links that the same caller would get at that moment, page by page. Which cases are linked is only tested, as is that each reply shows this count.

### Proved for every route and background job

- A parcel is declared lost or paid for only if each depot on its trail has a search that was answered or overridden, and that covers its last step. That trail comes from all of the scans saved so far, and is the one saved with the case.
- Only a supervisor overrides, rules or pays, and only a parcel that was already declared lost is paid for.
- Only a depot's own clerks add its scans. Scans and history are never changed or removed.
- A case is never removed or moved to another parcel, a depot is never dropped from one, and a closed one never changes its status, depots or payment.

### Proved of what a clerk is told

- Erasing a case that a clerk may not see wouldn't change any reply that they get to `GET /cases/:id`, including `open_links`.
- It also wouldn't change whether or how the other routes under that path refuse them access.

It's only tested that each route makes that check for the real caller, and that work on a hidden case leaves no mark on the others. A `found` answer does leave one, since it counts as a scan: it shows in a later case about that parcel, and where that parcel is a companion. Nothing is proved about timing.

### Checked on every change

These rules aren't proved. The service checks them as it runs, and refuses a change that would break one.

- Each case has its own parcel's journey. Until it closes, and as it's paid, its depots, evidence and searches match that journey. So a search can't be withdrawn while its depot is on the trail.
- A search is never made to cover a time after the change itself, unless the trail has a step at that depot at that very time.
- Only a depot's own clerks answer or contest for it.
- A case closes as found only if a depot says so, or the parcel has a scan dated at or after its opening.
- A parcel has at most one case that isn't closed as found. So it's paid for once.
- A closed case's timeline is never rewritten, except that a case which a scan closes is traced once more.

### Only tested

- A parcel isn't assumed to be in a container that it or its bag has left, and scans that tie are read as NOTES.md says. Journeys are compared with a plain model, on random scans over half a day, two days and two months, with and without reused bags.
- Every repeat is dropped, and any other step splits a run of them. The same model checks this, on containers that are parked for days.
- A bag counts as opened when NOTES.md says, and nobody searches or pays for what it did once it was filled again. The same model checks this, and which companion is a depot's step, on bags that are unpacked at random. The list of companions is tested by examples.
- The right cases are linked. Each caller's links and open links are compared with a plain model, on random scans.
- The work of a trace only grows in proportion to its scans, including its companions', and not at all with a parked container's repeats. Depots that once used a container are looked up once in a trace, and not for each step.
- A late scan reaches every case that it bears on without waiting for a decision, even if it's a scan of a truck that the parcel was never in, or a companion's scan or `found` answer. Trails and links don't depend on when scans came or cases closed.
- A truck can still be scanned when the timelines of its closed cases add up to more than one change may save.
- Cases that an earlier build traced by other rules are traced again at the next start.
- An admin can be dismissed by a later admin and by nobody else. This is tried over random restarts.
- A clerk's lists, links, history and `next` don't depend on the cases that they may not see, apart from a companion's being found. The same scene is played with and without those cases, and the replies are compared.
- The routes accept what they should, send the right JSON, and let each role read just what it may. A dismissed person is shut out, and logging out ends that session.
- The amount paid is the one that was sent, and a spare cent goes to the depot that NOTES.md says.
- Acknowledged scans and payments survive crashes, a bad disk and races.
