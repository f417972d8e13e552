# Reviews

Both bugs below have since been fixed, as have gaps 3, 11 and 13. The owner has settled gap 9 as it stands.

## 2027-01-08, of 874abf2

One bug, which takes a very large input. A scan is written as its hour, its depot and what it says.

### Bug: a parcel whose truck has very many scans can't be investigated or paid for
- **Input:** `0 A parcel:P loaded truck:T`, and the same for Q. Open a case for P. B then sends `truck:T seen` for every 10 seconds of the next 30 days, as a gate's reader might for a parked trailer. That's 259,199 scans, in batches of 1,000, and all are accepted. Open a case for Q.
- **Right answer:** 201, with searches at A and B, and both cases can then be answered, declared lost and paid for. NOTES.md says that nothing limits how many scans a depot sends, and they can't be withdrawn.
- **What it did:** opening Q's case gave 413 `over_memory` every time, also after a restart. P's loss and payment gave 422 `over_cpu` in one run of two.
- **With a scan every 5 seconds** (518,399), P's case couldn't be used at all, also after a restart. `GET /cases/:id` gave 500, and each depot's `not_found`, the loss, the override and the payment gave 413 or 422. With 172,000 scans, everything worked. A case on another truck still worked.

### Gaps, for the owner to decide
Each was tried, and does what README.md or NOTES.md says. Those most likely to cost someone come first.
1. **A paid parcel that turns up goes unnoticed.** After payment, B scans it as `delivered`. The case, its timeline and its history show nothing, so nobody is told to recover the money.
2. **The rest of a bag can arrive after a depot's search without reopening it.** One of five companions turns up at B, and A and B answer `not_found`. The other four are then scanned at B. The parcel can be declared lost without B looking again.
3. **An upheld contest outlasts new scans of the bag.** B is excused when it has only seen the truck. A late scan then shows that B emptied the parcel's bag. No new ruling is needed, and A pays all 100.00.
4. **One mistaken scan moves the whole bill.** A lost parcel's trail is A and B. C scans its label, which closes the case as found. A second case has only C, which pays all of it. Nothing undoes the scan.
5. **A bag that's topped up is dropped.** Two of a bag's three parcels turn up at B, which adds another and sends it on. C empties it, and neither searches nor pays.
6. **So is one that's stranded for 30 days.** After `0 A parcel:P loaded bag:B1` and `730 B bag:B1 emptied`, only A searches, and the ending is `in_container`.
7. **Ties drop a depot.** Of a parcel's two loads at one instant, into trucks that go to B and C, only C searches and pays. Of a companion's scans at B and C at one instant, only B searches.
8. **A fast clock outranks a finding.** A's load is dated 3 minutes ahead, and B finds the parcel now. It's still last seen at A, which is the direct depot in a second case.
9. **A clerk can take a shared loss for a lone one.** A's `open_links` was 0 where an agent's was 1. This is the open question in NOTES.md.

### Tried, with nothing wrong
- About 1,850 random scenes against a new model, written from the rules in NOTES.md. They had ties, reused and opened bags, and spans past 30 days, and their scans came singly, out of order and after the cases were opened. Steps, searches, companions, links and `open_links` all agreed, the last two for clerks as well.
- Times from year 0 to 9999, with offsets and leap seconds. Amounts at and past both limits. Odd names, each dismissed. Bad cursors, pages of one, and README.md's example.
- Three reports of one parcel at once, and two payments racing a finding and a scan. An idempotency key repeated by its owner, a clerk and a stranger. A second server on the same data, which is refused.
- A kill while a bag's 1,000 cases were being traced. All had caught up about 4 s after the restart, and one batch then closed them all.
- A page of 200 searches took 0.1 s with 1,000 cases on one truck. With 10,000 it took about 3 s, where README.md says 1 s, and scans weren't held up.

## 2027-01-08, a second review, of e38254d

The code is the same, so this looked elsewhere: a case's life from opening to payment, accounts, upgrades, damaged data, and containers with a long past. One more bug.

### Bug: a parcel with a few thousand steps can't be investigated if many depots once used its cage
- **Input:** there are 200 other depots, D1 to D200. Each loaded a bag of its own into cage:C and emptied the cage an hour later, one depot a day, from 239 to 40 days before hour 0. Then `0 A parcel:P loaded cage:C`. From hour 1, A sends `cage:C loaded truck:T` for every minute of three days, as a reader at a loading dock might. That's 4,320 scans. Open a case for P.
- **Right answer:** 201, with 4,321 steps, since the cage's old uses are no part of P's journey. If D1 made all 200 of them, that's the answer, in 0.1 s. README.md warns of refusals only at about 250,000 steps, and says that a trace's work grows only in proportion to its scans.
- **What it did:** 422 `over_cpu` every time, also after a restart. So did two days of scans (2,880), or 50 depots and a week of scans. One day's worked.
- **A case that's already open can't be closed by its depots or the office.** Its loss, override and payment, and a depot's `found`, all gave 422, also after a restart.
- **Other depots are held up.** With 50 cases in the cage, one more scan of the truck took 118 s to reach them all, against 4 s if D1 made the old uses. All that time, each unrelated scan from another depot waited about 2.5 s.

### Gaps, for the owner to decide
Each was tried, and none breaks a written rule. They're numbered on from the first review's, with those most likely to cost someone first.

10. **A depot can scan itself off the bill, unseen.** After `0 A bag:B1 loaded truck:T1`, `1 A parcel:P loaded bag:B1` and `3 B truck:T1 emptied`, A and B have to search. B then sends a backdated `0.5 B bag:B1 seen`. Its search is withdrawn, and A pays all 100.00. That scan isn't in the timeline, and the history gives no name or reason.
11. **An admin can never be dismissed.** A restart with a new `ADMIN_NAME` adds a second admin, whose `DELETE /people/root` gets 403 `outranked`. The first could still add a supervisor, log in as them and approve 1,000,000,000.00. So nothing shuts out an admin who has left.
12. **One lost truck can stop every depot.** With `STET_MEMORY=2G`, 1,000 cases on a truck that was seen every minute for ten days (14,400 scans) filled the memory. Unrelated scans, answers and new cases then got 507, also after a restart. With 8G it recovered, using 3 GB. README.md gives the cost in memory, but not what follows.
13. **A late record of delivery doesn't stop a payment.** A and B answer `not_found`, and the parcel is declared lost. B's `delivered` scan then arrives, dated before the case was opened. The case shows it but stays `lost`, B isn't asked again, and the payment goes through, all from B.
14. **A depot that unloads a truck without scanning the truck isn't asked.** A loads P and Q straight into it, and B scans Q. Only A searches and pays for P. It's the same if they're in two bags, and B empties Q's.
15. **A depot that accepted responsibility may pay nothing.** B accepts, and a late scan then takes it off the trail. It still shows `accepted`, and A pays all 100.00.
16. **A busy truck's cases slow every scanner, even once they're paid.** A truck takes 2,000 parcels twice a day for four weeks, and is never scanned as `emptied`. With 30 cases from its first trip, and a new load each second, another depot's single scans fell from about 1,150 a second to 20.

### Tried, with nothing wrong
- About 2,000 cases, in 500 random scenes, against a new model of a case's life, with a kill every 40 scenes. It mixed late and current scans with answers, contests, rulings, losses, overrides, payments and second cases. Refusals, searches, shares to the cent, closed timelines, history and each depot's lists all agreed. It took its trails from the journey route.
- Data saved by four earlier builds (b2e0e51, 9b08d9a, 8e337ae, a8a77b8), and passed through all four in turn, with 600 cases each time and a kill just after the new build started. Open cases and links caught up, and closed cases kept their timelines and payments.
- A new password, a logout and a dismissal each ended their sessions, also after a kill. An `ADMIN_NAME` that's a clerk's name gives them nothing. No password was in the data or the log.
- A journal that's missing, has a flipped bit, or was cut short after a clean stop is refused. A data folder behind a link works, and one that's replaced in use gives 503. A journal that's cut short after a kill can start with just what's left, as one did with 140 of 300 cases, so check a copy that's made then.
- A truck that took 600,000 loads in 30 days: its cases opened and one was paid, in up to 1.4 s a request. Forty readers at once, with 1,000 cases of 5,000 steps. Five cases with the first review's bug held up another case's trace by 6 s at most.
