# Notes

## Open questions about the spec
Each has the answer that the program gives today. Where in doubt, it chose not to show a parcel as cleared.

- **What makes ownership "unresolved"?** Any of these, however small the share: part of the parcel isn't traced to a known person, a current owner is recorded as dead, or an agent has opened a dispute that isn't settled.
- **Does a signature pass with the land?** No. Whoever receives a share has to sign for it, even if the grantor had signed, and a signer's death makes the parcel unresolved. The company's lawyers may want a signed easement to bind successors.
- **Does a signature carry over to a new offer?** No, even to a higher one.
- **What does a consent policy look like?** The spec gives no form. It's a file that sets the share of the parcel that has to sign, by the number of owners, and optionally a share so large that its holder has to sign. There's no default policy.
- **Is a deed that conveys too much refused, or kept as a defect?** Refused. If the county's records really hold such a deed, the agent opens a dispute.

## Rules that must always hold
1. The owners' shares of a parcel are exact fractions, and add up to exactly one.
2. Nobody conveys more than they held on that date, in whatever order deeds are entered, amended or voided.
3. The owners' payments add up to the offer, to the cent, and nobody's is off by a cent or more.
4. A parcel with unresolved ownership is never shown as cleared.
5. A parcel is cleared only if its current owners' signatures on its current offer meet the company's policy.
6. A stretch of a route is shown as cleared only if every foot of it lies on a cleared parcel.
7. What the server has confirmed is never lost, and what it has refused changes nothing.
