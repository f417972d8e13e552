# Notes

README.md explains the words used here, and gives the main rules of a case.

## Rules that must always hold
1. A direct scan always outweighs a location inferred from a container.
2. Every depot where a missing parcel could have strayed is asked to search. That includes one where a companion turned up while the parcel was taken to be in the bag, unless the parcel itself was scanned then or later.
3. A parcel isn't declared lost while a search is open, unless a supervisor overrides it.
4. Depots' shares of the compensation add up to exactly the amount paid.
5. A parcel is paid for at most once, by a supervisor, and only while it's declared lost.
6. Only a depot speaks for itself, and it isn't charged while its contest is unheard or upheld.
7. A scan that was acknowledged is never lost or rewritten.
8. A clerk's replies don't depend on the cases that they may not see. A finding is a scan, though, and shows in the timeline of a later case about that parcel, and in the cases where that parcel is a companion.
9. No depot searches or pays for what a truck or a cage did after the parcel's bag had left it, or for what the bag did after it was opened and filled again.
10. Once a case has caught up, its trail is the same in whatever order the scans came.
11. A search that has ended never covers a step that's dated after both its end and every step that the case had by then.
12. A companion's scan is never a sighting of the parcel: it never closes its case, or makes a depot's evidence direct.
13. `open_links` counts exactly the open cases among the links that the same caller is shown, each once, and never the case itself.
14. Nothing is paid on a search or a ruling that a gained delivery or emptying has undone.
15. An admin can be dismissed by a later admin, and by nobody else.
16. Dropping repeated steps never changes who searches or pays.

## Other rules

### Scans
- A parcel fits in a bag, a cage or a truck, a bag in a cage or a truck, and a cage in a truck.
- Scans may arrive in any order, and are read by their `at`. One that's over 5 minutes ahead is refused. Nothing limits how many a depot sends.
- A batch is saved whole or not at all. A scan that's sent again is skipped, and a different one under the same depot and `reference` refuses the batch.
- If a unit has several scans at one instant, a load counts as the last, and otherwise they go by depot and `reference`. So a parcel that's loaded and delivered at one instant follows its container. Each depot that scanned the parcel at that instant has to search.

### Containers
- Any scan of a unit takes it out of its container, so a direct scan cancels assumed movement at the same instant too.
- Filling a unit, which is loading something into it, also takes it out, unless that's at the depot where it was packed and it hasn't travelled since. It leaves the container that it's directly in at that instant, with all that's inside it. Loading it into a container again starts afresh.
- A bag or a cage has travelled if something that was then holding it, at any depth, was shown at another depot, by a scan of that holder or of a load into it. That scan has to be later than the packing and earlier than the filling. It counts however old it is, and even if the truck has since come back.
- Emptying a container releases only what's directly inside it, and not what's loaded at that same instant.
- Loading something else into a container shows where that container is, but it's a step only if the step before it is at another depot.
- A run of repeats is ended by any other step, and not by a scan that isn't a step. Every scan is saved, so a late one can split a run.

### Companions
- Each time a parcel is loaded into a bag, its companions are the other parcels that the same depot loaded into that bag less than 12 hours before or after. Their time in the bag, which lasts until their next scan or its emptying, has to overlap the parcel's. It doesn't if one ends just as the other begins. Cages and trucks give no companions.
- A companion turns up at its next scan, which may be a finding, if that's at another depot or is a delivery. Otherwise it stops being a companion at that scan.
- The first companion to turn up at each depot, and of those that tie the lowest `reference`, is an assumed step by way of the bag, if that's before the parcel's time in the bag ends. It's one step, even if that scan also fills the bag or what holds it.
- A bag is opened at the first instant when, after all that instant's scans, at least two companions have turned up and they outnumber those still inside. One that's loaded later isn't inside yet. One that turns up twice counts once, and also counts as inside while it's back in the bag.
- Opening takes the bag out of its cage or truck, as a scan of it would. It bears only on that one load of that parcel, and doesn't show that the bag has travelled.
- The parcel is taken to be in an opened bag until the first later load into it, at any depot, and nothing from that instant on is a step. If the bag is emptied at that same instant, the emptying counts instead.
- If a parcel was a companion twice, its later load decides whether it's listed, even if it then stopped being one. Either load can give a step.

### Cases
- A parcel that was never scanned can't have a case. One that was delivered can, and the depot that delivered it searches.
- A case closes as found when one of its depots says so, which counts as a direct scan whose `reference` begins with `found:`, or when a scan of the parcel arrives that's dated at or after the case's opening. The parcel can then have a new case.
- Other scans change an open case in the background, while it shows `retracing`. That includes a scan that shows or disproves a bag's trip, even of a truck that the parcel was never in, and one that adds or removes a companion or changes where it turned up. A loss, an override, a ruling or a payment takes them into account first.
- An open search is withdrawn if its depot drops off the trail, and opens again if it comes back.
- A trail also gains an emptying that it had only as that of an outer container, if a late scan shows that the parcel was directly in that one.
- Cases can be linked at any point in their journeys. That includes closed cases, and scans that come or are dated after they close. A closed case shows `retracing` while its links catch up.
- `open_links` is current in the next reply after a linked case opens or closes. After a late scan, it changes when the links do. A change in it adds nothing to the history, and doesn't cause `retracing`.
- If a scan closes a case, its timeline is final once `retracing` first ends, and has any other scans that came by then.
- When the rules for journeys change, saved cases are traced again in the background at the next start, just as after a late scan.

### Responsibility and compensation
- A depot that says nothing is as liable as one that accepts. An answered search doesn't excuse it.
- A depot can contest once, and can give that up by accepting before there's a ruling. Accepting is final.
- A supervisor can change a ruling until the case closes, and has to if every depot's contest was upheld, since someone must bear the amount.
- An upheld contest needs a new ruling just when the trail gains a direct scan by that depot at a new instant, or its emptying of the container that the parcel was directly in.
- Amounts are in one currency, with two places, from 0.01 to 1,000,000,000.00. A spare cent goes to the share that lost most by rounding, or else to the depot that joined the case first.
- Approving compensation records it as paid. The service moves no money.

### People
- A clerk sees all of each case that their depot has ever been a party to, and no other case.
- The admin manages depots and people, and can't see cases. They choose each person's first password, so people should change it.
- Logging out ends just that one session.
- A role never changes, and a forgotten password can't be reset. The admin dismisses that account and adds another.
