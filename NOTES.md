# Notes

## Rules that must always hold
1. The owners' shares of a parcel are exact fractions, and add up to exactly one.
2. Nobody conveys more than they held on that date, in whatever order deeds are entered, amended or voided.
3. The owners' allotments of an offer add up to it, to the cent, and nobody's is off by a cent or more. The same goes for a closing's dues.
4. A parcel with unresolved ownership is never shown as cleared. That includes one where two owners' names read alike, or where any share is held under a name that stands for owners who haven't been found, whenever those names were saved.
5. A parcel is cleared only if its current owners' signatures on its current offer meet the company's policy. It's shown as closed only if its closing met the policy when it was entered, and isn't in doubt.
6. A stretch of a route, or a line of `mileposts`, is shown as cleared only if every foot of it lies on a cleared parcel, and as closed only if every foot lies on a closed one.
7. What the server has confirmed is never lost. A command that's refused changes nothing, and nor does one that only shows something.
8. Writing a full stop for a space, or at the end of a name, never makes a new person.
9. Without an `erase`, repeating accepted answers never undoes a refusal or enlarges a signature. Entering a recorded signature again never changes it.
10. A deed or death that's dated after an answer makes no difference to whether it's accepted, or to its share. A new one that's dated after a closing doesn't change the parcel's `status`.
11. No payment is accepted beyond what its payee is still owed, and only `unpay` removes one.
12. The lines of `mileposts` are in order along the route and never overlap, and every milepost is less than a hundredth of a mile from the place that it stands for.

## Other rules
These are the ones that neither SPEC.md nor README.md gives.

### Names
- A person keeps their first spelling. Kinds of space, invisible characters and the style of a letter don't count, and nor does the way that an i's dot is typed. Other punctuation, middle initials and look-alike letters from another alphabet tell people apart. There's no command to merge two people.
- The quotation marks are Unicode's Quotation_Mark, with the grave and acute accents, U+02BB, U+02BC, U+2032 and U+2033. The dashes are its Dash, with U+2043. A soft hyphen is invisible, and isn't a dash. Two marks in a row aren't one, so `''` isn't `"`.
- A name with no letter or digit also stands for owners who haven't been found. In README.md's list of words, a word is a run of letters and digits, and case and invisible characters don't count.
- A name for unknown owners that's on file can convey and receive shares. It can't answer an offer, have an answer erased or be paid, and takes no death or contact details.

### Deeds
- If the county's records really hold a deed that conveys too much, it's still refused, and the agent opens a dispute.
- Deeds of the same day take effect in the order that they were entered. An amended deed keeps its place, unless its date changes. No two of a parcel's deeds have the same id.
- A deed that's dated after its grantor's death is taken as the estate's.

### Offers and answers
- A new offer has to differ in amount from the current one, and can't be dated before it. No answer carries over to it, even if it's higher. Only an offer with no answers can be retracted.
- Spare cents go to the largest remainders, and ties go by name. A tiny share may get $0.00.
- An answer is to the current offer. The person has to own a share at the end of its date, and not be recorded as dead by then. It can't be dated before the offer or their previous answer.
- A later answer replaces an earlier one, so a refusal withdraws a signature. A refusal also replaces a signature of the same date. It doesn't block a parcel, unless the policy needs that owner.
- A `sign` is refused if the owner's recorded answer has the same date, and is a refusal, or a signature for less than they turn out to have held that day.
- A signature is for the share that its signer held on its date, by the deeds on file when it's first entered. It goes on counting if they hold less. It doesn't pass with the land, so whoever receives a share has to sign for it.
- `erase` doesn't bring back an earlier answer. A signature that a mistaken refusal replaced has to be entered again, after the `erase`.
- An answer from someone who no longer owns a share still prevents a `retract`, or a closing of an earlier date.

### Payments and reports
- No two of a parcel's payments have the same id.
- Payments count toward the next closing even if it has a later date, or is for another offer. The total overpaid on a parcel is the sum of what each person has had beyond their due, including those who are no longer due anything.
- The people to contact are the known, living owners whose signatures don't count, including those who refused. Nobody is listed for a cleared parcel, or for one with a closing.
- The people to pay are those who are still owed a cent or more on a closed parcel.

### Sessions
- There's no default consent policy.
- No date may be in the future. A date is allowed once it has begun anywhere on Earth.
- `open` and `new` start in title mode. If either fails, or a line isn't a command, no parcel stays open, so that pasted lines can't land on the wrong one.
- A wrong token, a change that can't be saved or an hour's silence ends the session.
- `amend`, `void`, `erase`, `settle`, `reopen` and `unpay` keep no copy of what they replace. The log says which agent ran each change.

### Older records
- Two names on file that read alike stay two owners. Each is reached by its own spelling, and any other spelling reaches one of them. Where several own one parcel, one line gives all of their spellings, in `status`, `owners` and a report's title work.
- A death, or new contact details, applies to all who read alike. If they have different dates of death on file, each is shown with its own, but a closing or an answer goes by the earliest.
- A signature that an earlier build saved keeps the share that it was saved with, which may leave out a part that was sold later. To correct that, `erase` it and enter it again.
