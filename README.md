# Easement Signature Tracker

A TCP console where land agents trace who owns each parcel on a pipeline's route, and learn whose signatures are still needed. Agents enter dated deeds, offers and signatures. The server derives the owners, apportions each offer, applies the company's consent policy, and reports the cleared stretches and the people to contact. Once a parcel is closed, it tracks who has been paid.

## Running it

    stet build
    AGENTS=kim:change-this-to-a-random-token tmp/main --listen 127.0.0.1:7000 --policy policy.json

`AGENTS` lists each agent's name and token, with commas between agents. Records are saved in `data/`, or in the folder that `--data` names. Every agent may see and change everything. There's no encryption, so reach the server through an SSH tunnel or a private network.

Connect with `nc 127.0.0.1 7000`, and type a token. `help` lists the commands.

    token> change-this-to-a-random-token
    ok hello, kim (type help for the commands)
    > new P1 Lee farm
    ok opened P1: Lee farm
    P1 title> root 1921-04-02 Ada Lee
    ok recorded ROOT 1921-04-02 all from ?untraced to Ada Lee
      new name: Ada Lee
    P1 title> convey WILL-88 1968-09-30 all from Ada Lee to Bo Lee; Cy Lee; Di Ray
    ok recorded WILL-88 1968-09-30 all from Ada Lee to Bo Lee; Cy Lee; Di Ray
      new name: Bo Lee
      new name: Cy Lee
      new name: Di Ray
    P1 title> convey B12/340 1990-01-15 1/2 of share from Cy Lee to Bo Lee
    ok recorded B12/340 1990-01-15 1/2 of share from Cy Lee to Bo Lee
    P1 title> signing
    ok P1 is in signing mode
    P1 signing> offer 2025-03-01 10000
    ok offer 1 is $10,000.00
    P1 signing> sign 1 2025-03-09 Bo Lee
    ok Bo Lee signed offer 1
    P1 signing> contact Di Ray; 555-0100
    ok Di Ray (555-0100)
    P1 signing> route MAIN 2000
    ok MAIN is 2000 ft long
    P1 signing> cross MAIN 0 1320 P1
    ok MAIN crosses P1 at 0-1320 ft
    P1 signing> report MAIN
    ok MAIN has 0 of 2000 ft cleared
      stretches:
        0-1320 ft: P1, needs signatures (1/2 has signed, and the policy needs at least 3/4)
        1320-2000 ft: no parcel entered
      people to contact:
        Cy Lee (no contact details):
          P1: 1/6, $1,666.67, hasn't answered
        Di Ray (555-0100):
          P1: 1/3, $3,333.33, hasn't answered (must sign)
    P1 signing> sign 1 2025-03-20 Di Ray
    ok Di Ray signed offer 1
    P1 signing> report MAIN
    ok MAIN has 1320 of 2000 ft cleared
      stretches:
        0-1320 ft: cleared
        1320-2000 ft: no parcel entered

- A deed conveys `1/4 of parcel`, `1/2 of share` (of what the grantor held then) or `all`, in equal parts to its grantees. Its id is yours to choose, such as its book and page.
- Case doesn't make a new person, and a full stop counts as a space, so `J.R. Fox` is `j r fox`. `i`, `I`, `ı` and `İ` are one letter. All quotation marks and apostrophes are one mark, and so are all hyphens and dashes.
- **Other spellings stay apart,** such as `A&B` for `A & B`, `Jose` for `José` and `Smith Jones` for `Smith-Jones`. A death that's recorded for one misses the other, so watch for `new name` in a deed's reply.
- A name that begins with `?`, such as `?heirs of Cy`, stands for owners who haven't been found. A new parcel belongs to `?untraced`.
- Ownership is unresolved while such a name or someone who has `died` holds a share, while a `dispute` is open, or while two owners' names read alike. Convey the share on, `settle` the dispute, or see [two spellings](#two-spellings-on-one-parcel).
- `sign` and `refuse` are judged as of their own date, so they can be entered after a later sale or death. Entering a signature again never changes it. To undo a refusal, or to sign for more, takes a later date or an `erase`.
- A reply is a line that begins with `ok` or `error:`, then any indented lines, then a prompt.

## A route by milepost
`mileposts ROUTE [FROM TO]` gives a report's stretches in miles, for schedules and permit filings. FROM and TO are still in feet, and it's refused just when `report` would be.

    P1 signing> mileposts MAIN
    ok MAIN by milepost
      0.00-0.25 mi: cleared
      0.25-0.38 mi: no parcel entered

- Each end goes to the nearest hundredth of a mile (52.8 ft), and exactly halfway goes up. A stretch whose ends then meet is left out, and lines that touch and have the same words are joined. So a short stretch may be missing, and `report` has them all.
- **A cleared or closed line never takes in a foot that isn't.** Where the nearest milepost would do that, or lies past the route's end, the line stops at the one before. Had P1 ended at 1300 ft, the first line would be `0.00-0.24 mi: cleared`.
- The hundredth that it gives up goes to the first stretch there that's neither cleared nor closed, however short. So 20 unresolved feet between two cleared parcels get a line. If there's no such stretch, as where cleared meets closed between two mileposts, that hundredth is on no line.

## Closing and paying
A cleared parcel is judged afresh after every deed or death. A granted easement stays with the land, so close it:

    P1 signing> close 1 2025-04-01
    ok closed offer 1 on 2025-04-01
    P1 signing> pay 1001 2025-04-02 5000 Bo Lee
    ok recorded payment 1001 2025-04-02 $5,000.00 Bo Lee
    P1 signing> status
    ok closed
      offer 1 of 2025-03-01 is $10,000.00
      closed on 2025-04-01
      Bo Lee: 1/2, due $5,000.00, paid $5,000.00
      Cy Lee: 1/6, due $1,666.67, paid $0.00
      Di Ray: 1/3, due $3,333.33, paid $0.00
    P1 signing> report MAIN
    ok MAIN has 0 of 2000 ft cleared, and 1320 ft closed
      stretches:
        0-1320 ft: closed
        1320-2000 ft: no parcel entered
      people to pay:
        Cy Lee (no contact details):
          P1: $1,666.67
        Di Ray (555-0100):
          P1: $3,333.33

- `close OFFER DATE` needs the parcel to be cleared without the deeds and deaths after that date, and no answer to the offer to be later. It fixes that day's owners and each one's due, whether or not they signed. Later sales and deaths, and a changed policy, don't affect it.
- While there's a closing, `offer`, `retract`, `sign`, `refuse` and `erase` are refused. `reopen` removes it.
- A closing is **in doubt** while the deeds give other owners or shares on its date, one of its owners is recorded as dead by then, or a dispute is open. It then blocks its stretch, and nobody can be paid. Correct the records, or `reopen` and close again. A second `died` for one person corrects the date, and so may begin or end a doubt.
- `pay CHECK DATE DOLLARS NAME` records up to what that person is still owed, even if they've since sold or died. `payments` lists the payments, and `unpay CHECK` removes a mistaken one.
- Payments outlast `reopen`, and count toward the next closing. `status` marks anyone who has had more than their due as `(overpaid)`.
- While anyone is overpaid on a parcel, each of its lines under people to pay gives the total overpaid, and so does each accepted `pay`. The debt stands, since the server can't tell whether the two names are one person.

A payment stays under the name that it was made to. Say that Ann was paid by K1, her deed was corrected to Ann Lee, and the parcel was closed again. To move the payment, `unpay` it and enter it under the new name, with a date that isn't before the new closing:

    H signing> report R
    ok R has 0 of 100 ft cleared, and 100 ft closed
      stretches:
        0-100 ft: closed
      people to pay:
        Ann Lee (no contact details):
          H: $500.00 ($500.00 overpaid on this parcel)
    H signing> unpay K1
    ok removed payment K1 2025-02-02 $500.00 Ann
    H signing> pay K1 2025-02-02 500 Ann Lee
    ok recorded payment K1 2025-02-02 $500.00 Ann Lee

Records from before there were closings open as they are. Once they hold a closing or a payment, an earlier build won't start on them.

## Names that stand for unknown owners
A name also stands for owners who haven't been found if it has a question mark of any kind anywhere, or any of these as whole words:

- `unknown`
- `heirs`
- `estate`, unless the word before it is `real`
- `et al`
- `et ux`

Words are runs of letters and digits, and case and invisible characters don't count. A new name like that is refused unless it begins with a plain `?`, as in `?Estate of Cy Lee`. One that's already on file leaves ownership unresolved until its share is conveyed on.

**Other wording isn't caught.** `Heir of Cy Lee` and `Di Lee and others` pass for known owners, so begin such a name with `?` yourself.

To enter a real name that has one of the words, join the word to its neighbor: write `Lee Heirs LLC` as `LeeHeirs LLC`. If it's already on file with the space, `amend` its deeds to the joined name, which then has to sign.

## Two spellings on one parcel
An earlier build may have saved two names that now read alike. While both own a share of one parcel, its ownership is unresolved, since counting one person twice could lower the policy's bar. Both can still answer, and are listed to contact. An existing closing isn't affected.

If they're one person, `amend` the deed to the other spelling:

    C title> status
    ok ownership unresolved
      unresolved: ALİ DEMİR and Ali Demir may be one person
    C title> amend D2 1961-01-01 1/10 of parcel from Al Ray to Ali Demir
    ok amended D2 1961-01-01 1/10 of parcel from Al Ray to Ali Demir
      was: D2 1961-01-01 1/10 of parcel from Al Ray to ALİ DEMİR

If they're two people, amend it to a name that tells them apart, such as `Ali Demir Jr`. Where a later deed is from the old spelling, `amend` is refused, so convey what's left, as in `convey D3 1961-01-01 all from ALİ DEMİR to Ali Demir`, dated no earlier than that spelling's last deed. Either way, a signature that was for just one of the shares doesn't cover both.

## The consent policy
[policy.json](policy.json) is a sample, for the company to replace. The last tier whose `from_owners` a parcel reaches gives the share that has to sign, as `at_least` or `more_than`. Anyone who holds the optional `must_sign_from` or more has to sign as well. `(must sign)` marks an owner without whom the policy can't be met, even if everyone else signs. The file is read at startup, and then applies to every parcel that has no closing.

## What's proved, checked and tested
**Proved.** These rules hold whenever a command finishes without crashing, and they trust the store to return what was saved. They share four gaps, which are only tested:
- **Names.** Which spellings are one person, and which names stand for owners who haven't been found. A parcel can be wrongly cleared if one person is taken for two, or unknown heirs for a known owner.
- **Deaths.** Recording one, and looking up whether an owner has died, or had by a closing's or an answer's date.
- **What someone has been paid.** The total is proved to miss none of the parcel's payments. That it counts each just once, and none from another parcel, is only tested.
- **What's typed and printed.** Reading commands and the policy file, passing each command to the right parcel and person, and putting the answers into words. That includes a report's totals of feet, its title work and its grouping by person, and the lines below a status's heading.

The rules are:
- **Shares.** The owners' shares always add up to exactly one.
- **Deeds.** A deed conveys exactly the portion that it states, in equal parts to its grantees, and changes nobody else's share. The owners on any date are those that the deeds up to that date lead to.
- **Nobody conveys more than they held on that date,** after any entering, amending or voiding of deeds. Each edit changes just the deed that it names, and keeps the deeds in order of date. If its names are accepted and nobody would convey too much, it's refused only for a repeated or unknown id, or for the limit on transfers or on digits.
- **The parts of an offer** add up to it. Each owner gets one, which is less than a cent from their exact due.
- **Answers.** A new offer starts with none. Recording or erasing one changes nobody else's, and an earlier one never replaces a later one. An answer from a known person who was alive on its date is accepted exactly when the parcel has no closing, the deeds up to that date give them a share, the offer is current, neither it nor their last answer is later, and the limit on answers isn't reached. If their last answer has the same date, a signature also needs that to be a signature for no less than they held, and leaves it as it was. Any other signature is recorded for just the share that those deeds give. While an answer is on record, only a later date can undo a refusal, enlarge a signature, or make one count again once it has stopped counting.
- **Signatures.** An owner is counted exactly when their answer to the current offer is a signature, they hold no more than they signed for, and no deed that's dated after it gives them a share.
- **Verdicts.** A parcel with no closing is unresolved exactly when it has an open dispute, an owner who isn't found or is recorded as dead, or two owners whose names read alike. Otherwise it's cleared exactly when it has an offer and the counted signatures meet the policy. `status` is headed "cleared" just then.
- **Closing** is accepted exactly when the parcel has no closing, the offer is current, no answer to it is later, and the parcel is cleared without the later deeds and deaths. It fixes the shares that the deeds give on its date. The dues add up to the offer, and each is less than a cent from exact. No command on the parcel but `reopen` changes its closing, or the offer and answers while it has one.
- **Doubts.** `status` is headed "closed" exactly when there's a closing, the deeds up to its date give just its shares, none of its owners had died by then, and no dispute is open. A new deed that's dated after the closing never begins or ends a doubt.
- **A payment** is accepted exactly when the parcel is closed, its date isn't before the closing, its id is new on that parcel, the limit on payments isn't reached, and its payee is still owed that much. It adds just that payment. No command that edits a parcel, a person or a route removes or alters one, apart from `unpay`, which removes just the one that it names.
- **Stretches.** A report's stretches cover just what was asked for. Each foot is taken as cleared, closed, blocked or on no parcel according to the stored route and that parcel's verdict. No cleared stretch touches an unresolved parcel, a closed stretch touches only closed parcels, and no foot of a route is on two parcels.
- **Mileposts.** Every foot between a cleared line's mileposts is on a cleared parcel, and likewise for a closed one. Each milepost is less than a hundredth of a mile from the place that it stands for. The lines are in order, have some length and never overlap, and neighbors that touch are joined if they say the same. A cleared or closed stretch is shown on every hundredth that it fills, and any other on every hundredth that rounding gives it. So a short stretch may be missing, even an unresolved one.
- **People to contact** come from the report's parcels that aren't cleared and have no closing. They're exactly the known, living owners whose signatures don't count, once for each parcel. Each has the right share, part of the offer and answer, and is marked as having to sign exactly when the policy can't be met without them.
- **People to pay** are exactly those who are still owed something on one of the report's closed parcels, once for each parcel, with the amount that's owed. Each comes with an amount overpaid, which is above zero just if someone is overpaid on that parcel, and is no less than any one person's excess.

**Checked as the server runs**
- A parcel's deeds are replayed in full whenever they're edited or its owners are read. So saved deeds that conveyed too much would give no answer, and not a wrong one.
- Every change is checked not to remove a parcel, or to remove or rename a person.
- The common factors that keep shares exact are checked each time they're used.

**Only tested,** besides the four gaps above
- Recording disputes and crossings. The proofs start from those that are on file.
- That a death after a closing leaves its `status` alone, which reasons for doubt are listed, and the order of the payments.
- That `mileposts` is refused just when `report` is and changes nothing, which stretch gets a hundredth that a cleared or closed one gives up, and that such a line keeps its nearest milepost where its ground goes on past FROM or TO.
- That the amount overpaid is the exact total, and that `pay` gives it.
- That records from earlier builds still open.
- Who gets the spare cents, when the limit on digits is reached, and that valid offers and crossings are accepted. So is refusing an answer just if it's dated on or after a death.
- Signing in, agents who act at once, that a refused command changes nothing, and that confirmed entries survive crashes, power failures and a bad disk.

Generated sessions of deeds, offers, answers, disputes, deaths, closings and payments are run on both the server and a plain model (src/model.tests). The two have to agree on what's refused, and on every word of each status and report. They also have to agree on the mileposts of generated routes.

test/run.stet runs the built server at its largest sizes. slow/payments.stet enters a parcel's 20,000 payments, and is run by hand.
