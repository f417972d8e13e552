# Notes

## Open questions about the spec
- Is an emptying gained if the trail had it only as that of an outer container, and a late scan shows that the parcel was directly in that one? Here it is, and the contest needs a new ruling, since the old one was made without knowing that.

## Rules that must always hold
1. A direct scan always outweighs a location inferred from a container.
2. Every depot where a missing parcel could have strayed is asked to search.
3. A parcel isn't declared lost while a search is open, unless a supervisor overrides it.
4. Depots' shares of the compensation add up to exactly the amount paid.
5. A parcel is paid for at most once, by a supervisor, and only while it's declared lost.
6. Only a depot speaks for itself, and it isn't charged while its contest is unheard or upheld.
7. A scan that was acknowledged is never lost or rewritten.
8. A clerk's replies don't depend on the cases that they may not see. A finding is a scan, though, and shows in the timeline of a later case about that parcel, and in the cases where that parcel is a companion.
9. A depot neither searches nor pays on the word of a truck or a cage that the parcel's bag had already left.
10. Once a case has caught up, its trail is the same in whatever order the scans came.
11. A search that has ended never covers a step that's dated after both its end and every step that the case had by then.
12. A depot where a companion turned up while the parcel was taken to be in the bag is asked to search, unless the parcel itself was scanned then or later.
13. A companion's scan is never a sighting of the parcel: it never closes its case, or makes a depot's evidence direct.
14. No depot searches or pays for what a bag did after it was opened and filled again.
15. `open_links` never counts a closed case or the case itself, and never counts one case twice.
16. `open_links` is never out of step with the links that the same caller is shown.
17. Nothing is paid on a search or a ruling that a gained delivery or emptying has undone.
18. An admin can be dismissed by a later admin, and by nobody else.
19. Dropping repeated steps never changes who searches or pays.

## Other rules
Scans
- A parcel fits in a bag, a cage or a truck, a bag in a cage or a truck, and a cage in a truck.
- Scans may arrive in any order, and are read by their `at`. One that's over 5 minutes ahead is refused.
- A batch is saved whole or not at all. A scan that's sent again is skipped, and a different one under the same depot and `reference` refuses the batch.
- A scan can't be withdrawn. To correct one, scan the unit again.
- A container that's scanned after the parcel is assumed movement. It adds depots to search, and never replaces the last direct sighting. A direct scan at the same time or later cancels it.
- A parcel is followed for 30 days after its last direct scan.
- Any scan of a unit takes it out of its container. So does loading something into it at a depot other than the one where it was packed, or at that same depot if it has travelled since. Topping up one that hasn't travelled leaves it where it is.
- A bag or a cage has travelled if something that was then holding it, at any depth, was shown at another depot, by a scan of that holder or of a load into it. That scan has to be later than the packing and earlier than the filling. It counts however old it is, and even if the truck has since come back.
- A filled unit leaves the container that it's directly in, at the instant of the filling, with all that's inside it. Loading it into a container again starts afresh.
- Emptying a container releases only what's directly inside it, and not what's loaded at that same instant.
- Loading something else into a container shows where that container is. It's a step in the timeline only if that's a new depot. So it doesn't reopen the search where the trail already ends, though scanning the container itself does.
- If a unit has several scans at one instant, a load counts as the last, and of two loads, the later by depot and `reference`. So a parcel that's loaded and delivered at one instant follows its container. Each depot that scanned the parcel at that instant has to search.
- A timeline has every scan of a container while the parcel was in it, apart from repeats, and nothing limits how many a depot sends.
- Where consecutive steps are `seen` scans of one container at one depot, only the first and the last are kept. Any other step ends such a run, and a scan that isn't a step doesn't. Every scan is still saved, so a late one can split a run.

Companions
- Each time a parcel is loaded into a bag, its companions are the other parcels that the same depot loaded into that bag less than 12 hours before or after. Their time in the bag, which lasts until their next scan or its emptying, has to overlap the parcel's. It doesn't if one ends just as the other begins. Cages and trucks give no companions.
- A companion turns up at its next scan, if that's at another depot or is a delivery. Otherwise it stops being a companion at that scan. A finding counts as a scan.
- Of a companion's scans at one instant, the first in its own timeline is its next: loads come last, and otherwise they go by depot and `reference`.
- The first companion to turn up at each depot, and of those that tie the lowest `reference`, is an assumed step by way of the bag, if that's before the parcel's time in the bag ends. It's one step, even if that scan also fills the bag or what holds it.
- A bag is opened at the first instant when, after all that instant's scans, at least two companions have turned up and they outnumber those still inside. One that's loaded later isn't inside yet.
- A parcel that turns up twice counts once towards an opening, so one parcel never opens a bag. While it's back in the bag, it also counts as inside.
- If a parcel was a companion twice, its later load decides whether it's listed, even if it then stopped being one. A step from its earlier load stays.
- Opening takes the bag out of its cage or truck, as a scan of it would. The parcel is still taken to be inside, so the bag's later scans and loads are followed.
- The first load into the bag that's later than its opening, at any depot, ends the parcel's time in it, and nothing from that instant on is a step. If the bag is emptied at that same instant, the emptying counts instead.
- An opening bears only on that one load of that parcel. It doesn't show that the bag has travelled.

Cases
- A parcel that was never scanned can't have a case. One that was delivered can, and the depot that delivered it searches.
- A case closes as found when one of its depots says so, which counts as a direct scan whose `reference` begins with `found:`, or when a scan of the parcel arrives that's dated at or after the case's opening. The parcel can then have a new case.
- Other scans change an open case in the background, while it shows `retracing`. That includes a scan that shows or disproves a bag's trip, even of a truck that the parcel was never in, and one that adds or removes a companion or changes where it turned up. A loss, an override, a ruling or a payment takes them into account first.
- A search is withdrawn if its depot drops off the trail. One that was answered or overridden opens again if the trail shows the parcel there after that.
- A search also opens again when an open case's trail gains that depot's delivery of the parcel itself, however it's dated. The depot may answer `not_found` again.
- A trail *gains* a delivery or an emptying if, when the case was last traced, it had none by that depot at that instant.
- A lost case goes back to `searching` when a search opens, even after an override.
- Cases are linked if their parcels were in the same container at the same time, at any point in their journeys. That includes closed cases, and scans that come or are dated after they close.
- A clerk's `open_links` counts only the linked cases that they may see, so it may be lower than the office's.
- `open_links` is current in the next reply after a linked case opens or closes, even on a closed case. After a late scan, it changes when the links do. A change in it adds nothing to the history, and doesn't cause `retracing`.
- A closed case's timeline stays as it was when it closed, even if a later scan changes its links. It shows `retracing` while those catch up.
- If a scan closes a case, its timeline is final once `retracing` first ends, and has any other scans that came by then.
- When the rules for journeys change, saved cases are traced again in the background at the next start. A closed one keeps its timeline, depots and payment, and only its links can change. A delivery or an emptying that an open one already shows undoes nothing.

Responsibility and compensation
- The depot that last scanned the parcel itself has twice the weight of a depot that it's only assumed to have reached.
- A depot that says nothing is as liable as one that accepts. An answered search doesn't excuse it.
- A depot can contest once, and can give that up by accepting before there's a ruling. Accepting is final.
- A supervisor can change a ruling until the case closes, and has to if every depot's contest was upheld, since someone must bear the amount.
- An upheld contest needs a new ruling if the parcel's last direct scan then turns out to be a newer one at that depot, even if it had the one before too.
- It also needs one if the trail gains that depot's emptying of the container that the parcel was directly in. No other assumed step undoes a ruling, and nor does a delivery at the instant of a direct scan that the trail already had from that depot.
- Amounts are in one currency, with two places, from 0.01 to 1,000,000,000.00. A spare cent goes to the share that lost most by rounding, or else to the depot that joined the case first.
- Approving compensation records it as paid. The service moves no money.
- If a parcel turns up after it's paid for, the scan is kept and the payment stands.

People
- A clerk sees all of each case that their depot has ever been a party to, and no other case.
- The admin manages depots and people, and can't see cases. They choose each person's first password, so people should change it.
- A role never changes, and a forgotten password can't be reset. The admin dismisses that account and adds another.
- Dismissing an admin leaves the people that they added as they are.
