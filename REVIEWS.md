# Reviews

## 2027-01-08, of 874abf2

One bug, which takes a very large input. A scan is written as its hour, its depot and what it says.

### Bug: a parcel whose truck has very many scans can't be investigated or paid for
- **Input:** `0 A parcel:P loaded truck:T`, and the same for Q. Open a case for P. B then sends `truck:T seen` for every 10 seconds of the next 30 days, as a gate's reader might for a parked trailer. That's 259,199 scans, in batches of 1,000, and all are accepted. Open a case for Q.
- **Right answer:** 201, with searches at A and B, and both cases can then be answered, declared lost and paid for. NOTES.md says that nothing limits how many scans a depot sends, and they can't be withdrawn.
- **What it did:** opening Q's case gave 413 `over_memory` every time, also after a restart. P's loss and payment gave 422 `over_cpu` in one run of two.
- **With a scan every 5 seconds** (518,399), P's case couldn't be used at all, also after a restart. `GET /cases/:id` gave 500, and each depot's `not_found`, the loss, the override and the payment gave 413 or 422. With 172,000 scans, everything worked. A case on another truck still worked.

### Gaps, for the owner to decide
Each was tried, and does what README.md or NOTES.md says. Those most likely to cost someone come first.
1. **A paid parcel that turns up goes unnoticed.** After payment, B scans it as `delivered`. The case, its timeline and its history show nothing, so nobody is told to recover the money.
2. **The rest of a bag can arrive after a depot's search without reopening it.** One of five companions turns up at B, and A and B answer `not_found`. The other four are then scanned at B. The parcel can be declared lost without B looking again.
3. **An upheld contest outlasts new scans of the bag.** B is excused when it has only seen the truck. A late scan then shows that B emptied the parcel's bag. No new ruling is needed, and A pays all 100.00.
4. **One mistaken scan moves the whole bill.** A lost parcel's trail is A and B. C scans its label, which closes the case as found. A second case has only C, which pays all of it. Nothing undoes the scan.
5. **A bag that's topped up is dropped.** Two of a bag's three parcels turn up at B, which adds another and sends it on. C empties it, and neither searches nor pays.
6. **So is one that's stranded for 30 days.** After `0 A parcel:P loaded bag:B1` and `730 B bag:B1 emptied`, only A searches, and the ending is `in_container`.
7. **Ties drop a depot.** Of a parcel's two loads at one instant, into trucks that go to B and C, only C searches and pays. Of a companion's scans at B and C at one instant, only B searches.
8. **A fast clock outranks a finding.** A's load is dated 3 minutes ahead, and B finds the parcel now. It's still last seen at A, which is the direct depot in a second case.
9. **A clerk can take a shared loss for a lone one.** A's `open_links` was 0 where an agent's was 1. This is the open question in NOTES.md.

### Tried, with nothing wrong
- About 1,850 random scenes against a new model, written from the rules in NOTES.md. They had ties, reused and opened bags, and spans past 30 days, and their scans came singly, out of order and after the cases were opened. Steps, searches, companions, links and `open_links` all agreed, the last two for clerks as well.
- Times from year 0 to 9999, with offsets and leap seconds. Amounts at and past both limits. Odd names, each dismissed. Bad cursors, pages of one, and README.md's example.
- Three reports of one parcel at once, and two payments racing a finding and a scan. An idempotency key repeated by its owner, a clerk and a stranger. A second server on the same data, which is refused.
- A kill while a bag's 1,000 cases were being traced. All had caught up about 4 s after the restart, and one batch then closed them all.
- A page of 200 searches took 0.1 s with 1,000 cases on one truck. With 10,000 it took about 3 s, where README.md says 1 s, and scans weren't held up.
