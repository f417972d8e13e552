# Missing Parcel Investigations

An HTTP service that unfolds the scans of bags, cages and trucks into a missing parcel's journey, and assigns a search to each depot where it could have strayed. Depots answer their searches, and accept or contest responsibility. A supervisor then approves compensation, which the depots share. NOTES.md has the rules in detail.

## Running it

    stet build
    ADMIN_NAME=root ADMIN_PASSWORD='a long password' tmp/main

It listens on 127.0.0.1:8080 (`HOST`, `PORT`), and saves to data/ (`DATA`). The rows are also held in memory, at about 120 MB for a million scans.

This takes one parcel from its first scan to its compensation:

```sh
get()   { curl -s "127.0.0.1:8080$2" -H "Authorization: Bearer $1"; echo; }
post()  { curl -s "127.0.0.1:8080$2" -H "Authorization: Bearer $1" --json "$3"; echo; }
field() { python3 -c "import json, sys; print(json.load(sys.stdin)['$1'])"; }
login() { curl -s 127.0.0.1:8080/login --json '{"name":"'$1'","password":"a long password"}' | field token; }

root=$(login root)
post $root /depots '{"code":"LDS","name":"Leeds"}'
post $root /depots '{"code":"YRK","name":"York"}'
post $root /people '{"name":"lee","password":"a long password","role":"clerk","depot":"LDS"}'
post $root /people '{"name":"yan","password":"a long password","role":"clerk","depot":"YRK"}'
post $root /people '{"name":"sue","password":"a long password","role":"supervisor"}'
lee=$(login lee) yan=$(login yan) sue=$(login sue)

post $lee /scans '{"scans":[
  {"reference":"1","unit":"parcel:P1","action":"loaded","into":"bag:B1","at":"2027-01-04T08:00:00Z"},
  {"reference":"2","unit":"bag:B1","action":"loaded","into":"truck:T1","at":"2027-01-04T09:00:00Z"}]}'
post $yan /scans '{"scans":[{"reference":"1","unit":"truck:T1","action":"seen","at":"2027-01-04T11:00:00Z"}]}'

case=/cases/$(post $sue /cases '{"parcel":"P1","description":"A red box"}' | field id)
get $yan /searches
post $sue $case/loss '{}'                        # refused, since two searches are open
post $lee $case/search '{"result":"not_found"}'
post $yan $case/search '{"result":"not_found"}'
post $sue $case/loss '{}'
post $sue $case/compensation '{"amount":100.00}' # Leeds pays 66.67, and York 33.33
```

## Routes

The *office* is agents and supervisors. A `?` marks an optional field.

| Route | Who | Body or result |
|-|-|-|
| `POST /login` | anyone | `name`, `password`. Returns a bearer `token` |
| `POST /logout` | signed in | |
| `POST /password` | signed in | `old_password`, `password`. Returns a new `token` |
| `POST /depots` | admin | `code`, `name` |
| `GET /depots` | signed in | |
| `POST /people` | admin | `name`, `password`, `role` (`clerk`, `agent`, `supervisor`), and a clerk's `depot` |
| `DELETE /people/:name` | admin | Disables the account |
| `POST /scans` | clerk | 1 to 1,000 `scans`, each with `reference`, `unit`, `action` (`seen`, `loaded`, `emptied`, `delivered`), `at`, and a load's `into` |
| `GET /parcels/:label/journey` | office | The parcel's timeline |
| `GET /parcels/:label/cases` | office | |
| `POST /cases` | office | `parcel`, `description` |
| `GET /cases` | office, clerk | `?status=` takes `searching`, `found`, `lost` or `paid` |
| `GET /cases/:id` | office, clerk | Its status, depots, timeline and any compensation |
| `GET /cases/:id/history` | office, clerk | Who changed what, with their notes |
| `GET /cases/:id/links` | office, clerk | Other cases, and the containers `shared` with each |
| `GET /searches` | clerk | The cases in which their depot has to search |
| `POST /cases/:id/search` | clerk | `result` (`found`, `not_found`), `note?` |
| `POST /cases/:id/responsibility` | clerk | `answer` (`accept`, `contest`), and a `note`, which a contest needs |
| `POST /cases/:id/loss` | office | `note?`. Declares the parcel lost |
| `POST /cases/:id/override` | supervisor | `note`. Declares it lost despite open searches |
| `POST /cases/:id/rulings` | supervisor | `depot`, `ruling` (`upheld`, `dismissed`), `note` |
| `POST /cases/:id/compensation` | supervisor | `amount`, `note?` |
| `GET /healthz` | anyone | |

A timeline's `steps` are each `direct`, or `assumed` by way of a container. `last_seen` is the last direct one, and `trail_ended` the last of all. `ending` says how the parcel was left: `delivered`, `loose`, `container_emptied` or `in_container`.

A list has `items` and `next`, which you pass as `?from=` for the next page (`?limit=` goes up to 200). A refusal has an `error` code and a `message`. To retry a write safely, send an `idempotency-key` header.

## What's proved, and what isn't

**Proved,** for calls that return, and trusting the store's library:
- Depots are searched on the strength of the parcel's latest direct scan. Nothing from before it counts, and nor does a container's scan at the same instant.
- Given those leads, each one's depot is asked to search, unless a search that has ended covers that time. No other depot is asked.
- A case that's lost or paid has no open search. Without an override, a case that's being searched can be declared lost exactly when no search is open.
- The shares add up to exactly the amount paid. None is negative, and each is within a cent of its exact part, given the weights.
- Only a lost parcel is paid for. Every depot that's still on its trail has a share, unless its contest was upheld, and no other does. An unheard contest by such a depot stops the payment.

**Checked on every change,** which is refused if it breaks one of these:
- Only a supervisor overrides, rules or pays, and only a depot's own clerks scan, answer or contest for it.
- A parcel has at most one case that isn't closed as found, and a closed case never changes. So it's paid for once.
- No case is declared lost or paid while it's marked as behind the scans.
- Scans, history and a paid case's timeline are never rewritten.

**Only tested:**
- Which containers held a parcel, and so which depots it's assumed to have reached. That's compared with a plain model on random scans.
- That a case is given its own journey's leads, which cases a late scan marks, which cases are linked, the weights, who may read what, and the JSON that's sent.
- That acknowledged scans and payments survive crashes, a bad disk and races.
