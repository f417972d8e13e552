# Notes

## Open questions about the spec
- **How is compensation split?** The spec only says that the shares add up. Here the depot that last scanned the parcel itself has twice the weight of a depot that it's only assumed to have reached.
- **What does "outweighs" mean for a container that's scanned after the parcel?** Here that's assumed movement. It adds depots to search, and never replaces the last direct sighting. A direct scan at the same time or later cancels it.
- **How long is a container's word good for?** Bags are reused, and not always scanned as emptied. Here a parcel is followed for 30 days after its last direct scan.
- **What if a parcel turns up after it's paid for?** Here the scan is kept, and the payment stands.

## Rules that must always hold
1. A direct scan always outweighs a location inferred from a container.
2. Every depot where a missing parcel could have strayed is asked to search.
3. A parcel isn't declared lost while a search is open, unless a supervisor overrides it.
4. Depots' shares of the compensation add up to exactly the amount paid.
5. A parcel is paid for at most once, by a supervisor, and only while it's declared lost.
6. Only a depot speaks for itself, and it isn't charged while its contest is unheard or upheld.
7. A scan that was acknowledged is never lost or rewritten.
