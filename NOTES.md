# Notes

## Rules that must always hold
1. The owners' shares of a parcel are exact fractions, and add up to exactly one.
2. Nobody conveys more than they held on that date, in whatever order deeds are entered, amended or voided.
3. The owners' allotments of an offer add up to it, to the cent, and nobody's is off by a cent or more. The same goes for a closing's dues.
4. A parcel with unresolved ownership is never shown as cleared. That includes one where two owners' names read alike, or where any share is held under a name that stands for owners who haven't been found, whenever those names were saved.
5. A parcel is cleared only if its current owners' signatures on its current offer meet the company's policy. It's shown as closed only if its closing met the policy when it was entered, and isn't in doubt.
6. A stretch of a route, or a line of `mileposts`, is shown as cleared only if every foot of it lies on a cleared parcel, and as closed only if every foot lies on a closed one.
7. What the server has confirmed is never lost. A command that's refused changes nothing, and nor does one that only shows something.
8. Writing a full stop for a space, or at the end of a name, never makes a new person.
9. Without an `erase`, repeating accepted answers never undoes a refusal or enlarges a signature. Entering a recorded signature again never changes it.
10. A deed or death that's dated after an answer makes no difference to whether it's accepted, or to its share. A new one that's dated after a closing doesn't change the parcel's `status`.
11. No payment is accepted beyond what its payee is still owed, and only `unpay` removes one.
12. The lines of `mileposts` are in order along the route and never overlap, and every milepost is less than a hundredth of a mile from the place that it stands for.

## Other rules
- Ownership is unresolved if part of the parcel isn't traced to a known person, a current owner is recorded as dead, two current owners' names read alike, or a dispute isn't settled, however small the share.
- The consent policy is a file that sets the share of the parcel that has to sign, by the number of owners, and optionally a share so large that its holder has to sign. There's no default policy.
- The same name is the same person on every parcel, and keeps its first spelling. Case, kinds of space, invisible characters and the style of a letter, a quotation mark or a hyphen don't count. A full stop counts as a space. Other punctuation, accents, middle initials and look-alike letters from another alphabet tell people apart. Two people with one name need telling apart, as with "Jr".
- `i`, `I`, `ı` and `İ` are one letter, however the dot is typed. The quotation marks are Unicode's Quotation_Mark, with the grave and acute accents, U+02BB, U+02BC, U+2032 and U+2033. The dashes are its Dash, with U+2043. A soft hyphen is invisible, and isn't a dash. Two marks in a row aren't one, so `''` isn't `"`.
- The only warning of a misspelled name is "new name" in a deed's reply. There's no command to merge two people.
- Two names that are already on file, and would now be taken for one person, stay two owners. Each is reached by its own spelling, and any other spelling reaches one of them. A death, or new contact details, applies to both. Where several own one parcel, one line gives all of their spellings, in `status`, `owners` and a report's title work. A new closing goes by the owners on its date.
- A name with no letter or digit also stands for owners who haven't been found, like those that README.md lists. Any such name that's on file can convey and receive shares. It can't answer an offer or have an answer erased, and takes no death or contact details.
- A deed that conveys too much is refused. If the county's records really hold such a deed, the agent opens a dispute.
- Deeds of the same day take effect in the order that they were entered. An amended deed keeps its place, unless its date changes.
- A deed that's dated after its grantor's death is taken as the estate's.
- No date may be in the future. A date is allowed once it has begun anywhere on Earth.
- An answer is judged as of the end of its own date. The person has to own a share then, and not be recorded as dead by then. It can't be dated before the offer or their previous answer. A later answer replaces an earlier one, so a refusal withdraws a signature.
- A signature doesn't pass with the land. Whoever receives a share has to sign for it, even if the grantor had signed, and a signer's death makes the parcel unresolved. Only a closing outlasts those.
- A signature doesn't carry over to a new offer, even a higher one.
- A signature stops counting if its signer acquires any share after its date, or turns out to hold more than it's for. It goes on counting if they hold less.
- A `sign` is refused if the owner's recorded answer to that offer has the same date, and is a refusal, or a signature for less than they turn out to have held that day. It needs a later date, or an `erase` first. A refusal does replace a signature of the same date.
- `erase` doesn't bring back an earlier answer. A signature that a mistaken refusal replaced has to be entered again, after the `erase`.
- A refusal doesn't block a parcel, unless the policy needs that owner.
- A new offer has to differ in amount from the current one, and can't be dated before it. Only an offer with no answers can be retracted.
- Spare cents go to the largest remainders, and ties go by name. A tiny share may get $0.00.
- The people to contact are the known, living owners of uncleared parcels whose signatures don't count, including those who refused. Nobody is listed for a cleared parcel, or for one with a closing.
- `close` is accepted just when the parcel has no closing, the offer is current, no answer to it is dated after the closing, and the parcel would be cleared without the later deeds and deaths. An answer from someone who no longer owns a share counts as an answer.
- A closing fixes its date's owners, their shares and their dues, whether or not they signed. Until `reopen`, offers and answers can't be changed, and the policy doesn't matter.
- A closing is in doubt just while the deeds give other owners or shares on its date, one of its owners is recorded as dead by then, or a dispute is open.
- A second `died` for the same person is a correction of the date, and not a new death under rule 10. It may begin or end a closing's doubt.
- If two names on file read alike and have different dates of death, a closing or an answer goes by the earlier.
- A signature is for the share that its signer held on its date, by the deeds on file when it's first entered. One that an earlier build saved keeps the share that it was saved with, which may leave out a part that was sold later. To correct that, `erase` it and enter it again.
- A payment needs a closing that isn't in doubt, a date that isn't before it, and an id that no other payment on the parcel has. It's at most the payee's due, less their payments. Someone who has since sold or died is paid under their own name. A payment that's moved to a corrected name can't be dated before the new closing.
- Payments outlast `reopen`, and count toward the next closing, even one of a later date or for another offer. Overpaying one person doesn't lower what another is owed. The total overpaid on a parcel is the sum of what each person has had beyond their due, including those who are no longer due anything.
- The people to pay are those who are still owed a cent or more on a closed parcel.
- `mileposts` takes each end of a report's stretch to the nearest hundredth of a mile, and exactly halfway goes up. A stretch whose ends then meet is left out, and lines that touch and have the same words are joined.
- But a hundredth of a mile is shown as cleared, or as closed, only if all of it is. That takes in any feet of it that are outside FROM and TO, or past the end of the route. Otherwise it goes to the first of the report's stretches in it that's neither cleared nor closed, however short. If there's none, as where cleared meets closed, it's on no line. So a route of 5,000 feet that's all cleared is shown as `0.00-0.94 mi`.
- `mileposts` is refused just when `report` would be, which includes the limit on one report.
- `open` and `new` start in title mode. If either fails, or a line isn't a command, no parcel stays open, so that pasted lines can't land on the wrong one.
- A wrong token, a line of over 4,096 bytes, a change that can't be saved or an hour's silence ends the session.
- `amend`, `void`, `erase`, `settle`, `reopen` and `unpay` keep no copy of what they replace. The log says which agent ran each change.
- A parcel may have 5,000 transfers (a deed makes one for each grantee), a common denominator of 100 digits for all of its past and present shares, 100 open disputes, 100 offers, 20,000 answers and 20,000 payments. An offer is at most a trillion dollars.
- A route may have 10,000 crossings and 100,000,000 feet. One report may cover 100,000 transfers, disputes and payments, with or without a closing, and a larger route is reported in parts.
- The server holds up to 100,000 parcels, 1,000,000 names and 1,000 routes, and never removes one. An id takes up to 40 bytes, a name 120, and a description, a reason or contact details 400.
