# Easement Signature Tracker

A pipeline needs an easement, which is a right to cross, from the owners of each parcel on its route. Those parcels may have been divided among many heirs. This server gives land agents a console where they enter dated deeds, offers and signatures. It works out who owns what, divides each offer among the owners, and reports whose signatures the company's consent policy still needs. Once an easement is granted, it tracks who has been paid.

## Running it
Build the server and start it:

    stet build
    AGENTS=kim:change-this-to-a-random-token tmp/main --listen 127.0.0.1:7000 --policy policy.json

`AGENTS` lists each agent's name and token, with commas between agents. Records are saved in `data/`, or in the folder that `--data` names.

[policy.json](policy.json) is a sample consent policy, for the company to replace. The last tier whose `from_owners` a parcel reaches gives the share that has to sign, as `at_least` or `more_than`. Anyone who holds the optional `must_sign_from` or more has to sign as well. The file is read at startup, and then applies to every parcel that has no closing.

## Clearing a parcel
A parcel is *cleared* once its ownership is resolved and enough of its owners have signed the current offer. Connect from another terminal with `nc 127.0.0.1 7000`, and type what follows each prompt:

    token> change-this-to-a-random-token
    ok hello, kim (type help for the commands)
    > new P1 Lee farm
    ok opened P1: Lee farm
    P1 title> root 1921-04-02 Ada Lee
    ok recorded ROOT 1921-04-02 all from ?untraced to Ada Lee
      new name: Ada Lee
    P1 title> convey WILL-88 1968-09-30 all from Ada Lee to Bo Lee; Cy Lee; Di Ray
    ok recorded WILL-88 1968-09-30 all from Ada Lee to Bo Lee; Cy Lee; Di Ray
      new name: Bo Lee
      new name: Cy Lee
      new name: Di Ray
    P1 title> convey B12/340 1990-01-15 1/2 of share from Cy Lee to Bo Lee
    ok recorded B12/340 1990-01-15 1/2 of share from Cy Lee to Bo Lee
    P1 title> signing
    ok P1 is in signing mode
    P1 signing> offer 2025-03-01 10000
    ok offer 1 is $10,000.00
    P1 signing> sign 1 2025-03-09 Bo Lee
    ok Bo Lee signed offer 1
    P1 signing> contact Di Ray; 555-0100
    ok Di Ray (555-0100)
    P1 signing> route MAIN 2000
    ok MAIN is 2000 ft long
    P1 signing> cross MAIN 0 1320 P1
    ok MAIN crosses P1 at 0-1320 ft
    P1 signing> report MAIN
    ok MAIN has 0 of 2000 ft cleared
      stretches:
        0-1320 ft: P1, needs signatures (1/2 has signed, and the policy needs at least 3/4)
        1320-2000 ft: no parcel entered
      people to contact:
        Cy Lee (no contact details):
          P1: 1/6, $1,666.67, hasn't answered
        Di Ray (555-0100):
          P1: 1/3, $3,333.33, hasn't answered (must sign)
    P1 signing> sign 1 2025-03-20 Di Ray
    ok Di Ray signed offer 1
    P1 signing> report MAIN
    ok MAIN has 1320 of 2000 ft cleared
      stretches:
        0-1320 ft: cleared
        1320-2000 ft: no parcel entered

Each reply begins with `ok` or `error:`, and `help` lists all of the commands.

- A deed conveys `1/4 of parcel`, `1/2 of share` (of what the grantor held then) or `all`, in equal parts to its grantees. Its id is yours to choose, such as its book and page. `amend` corrects a deed, and `void` removes it.
- A name that begins with `?`, such as `?heirs of Cy`, stands for owners who haven't been found. A new parcel belongs to `?untraced`, and `root` enters its first known owners.
- Ownership is *unresolved* while such a name or someone who has `died` holds any share, or while a `dispute` is open. Convey the share on, or `settle` the dispute. [Older records](#older-records) may have one more cause.
- `sign` and `refuse` are judged as of their own date, so they can be entered after a later sale or death. Entering a signature again never changes it. To undo a refusal, or to sign for more, use a later date or `erase` the answer first.
- `(must sign)` marks an owner without whom the policy can't be met, even if everyone else signs.

## Closing and paying
A cleared parcel is judged afresh after every deed or death. But a granted easement stays with the land, so *close* the parcel, and then pay its owners:

    P1 signing> close 1 2025-04-01
    ok closed offer 1 on 2025-04-01
    P1 signing> pay 1001 2025-04-02 5000 Bo Lee
    ok recorded payment 1001 2025-04-02 $5,000.00 Bo Lee
    P1 signing> status
    ok closed
      offer 1 of 2025-03-01 is $10,000.00
      closed on 2025-04-01
      Bo Lee: 1/2, due $5,000.00, paid $5,000.00
      Cy Lee: 1/6, due $1,666.67, paid $0.00
      Di Ray: 1/3, due $3,333.33, paid $0.00
    P1 signing> report MAIN
    ok MAIN has 0 of 2000 ft cleared, and 1320 ft closed
      stretches:
        0-1320 ft: closed
        1320-2000 ft: no parcel entered
      people to pay:
        Cy Lee (no contact details):
          P1: $1,666.67
        Di Ray (555-0100):
          P1: $3,333.33

- `close OFFER DATE` needs the parcel to be cleared without the deeds and deaths after that date, and no answer to the offer may be later. It fixes that day's owners and each one's due, whether or not they signed. Later sales and deaths, and a changed policy, don't affect it.
- While there's a closing, `offer`, `retract`, `sign`, `refuse`, `erase` and `close` are refused. `reopen` removes it.
- A closing is *in doubt* while the deeds give other owners or shares on its date, one of its owners is recorded as dead by then, or a dispute is open. It then blocks its stretch, and nobody can be paid. Correct the records, or `reopen` and close again. A second `died` for one person corrects the date, and so may begin or end a doubt.
- `pay CHECK DATE DOLLARS NAME` records up to what that person is still owed, even if they've since sold or died. It can't be dated before the closing. `payments` lists the payments, and `unpay CHECK` removes a mistaken one.
- Payments outlast `reopen`, and count toward the next closing. `status` marks anyone who has had more than their due as `(overpaid)`. The parcel's lines under people to pay then give the total overpaid, and so does each accepted `pay`. What the others are owed doesn't change.
- A payment stays under the name that it was made to. If you correct that name and close again, `unpay` the payment and enter it under the new name, with a date that isn't before the new closing.

## A route by milepost
`mileposts ROUTE [FROM TO]` gives a report's stretches in miles, for schedules and permit filings. FROM and TO are still in feet, and it's refused just when `report` would be.

    P1 signing> mileposts MAIN
    ok MAIN by milepost
      0.00-0.25 mi: closed
      0.25-0.38 mi: no parcel entered

- Each end goes to the nearest hundredth of a mile (52.8 ft), and exactly halfway goes up. A stretch whose ends then meet is left out, and lines that touch and have the same words are joined.
- A cleared or closed line never takes in a foot that isn't. Where the nearest milepost would do that, or lies past the route's end, the line stops at the one before. Had P1 ended at 1300 ft, the first line would be `0.00-0.24 mi: closed`.
- The hundredth that it gives up goes to the first stretch there that's neither cleared nor closed, however short. If there's none, as where cleared meets closed between two mileposts, that hundredth is on no line.

## Names
The same name is the same person on every parcel. Case doesn't count, and a full stop counts as a space, so `J.R. Fox` is `j r fox`. `i`, `I`, `ı` and `İ` are one letter. All quotation marks and apostrophes are one mark, and so are all hyphens and dashes.

A name stands for owners who haven't been found if it has a question mark of any kind, or has `unknown`, `heirs`, `estate` (but not `real estate`), `et al` or `et ux` as whole words. A new name like that is refused unless it begins with a plain `?`, as in `?Estate of Cy Lee`. To enter a real name that has one of the words, join the word to its neighbor, as in `LeeHeirs LLC`.

## Backing up and restoring
Stop the server with Ctrl-C, copy the whole data folder, and start the server again. Give each copy a new name, and keep one on another machine. The server can't see these copies, so its log may still say that it knows of no backup.

    cp -a data ../easements-backup

To restore it, stop the server, set the present folder aside, and put a copy of the backup in its place. Don't mix the files of two folders. Then start the server, and enter again whatever came after the backup.

    mv data ../easements-damaged
    cp -a ../easements-backup data

## Limits
### Names
- **Other spellings are other people,** such as `A&B` and `A & B`, `Jose` and `José`, or `Smith Jones` and `Smith-Jones`. A death that's recorded for one misses the other, and an extra owner can lower the policy's bar. Watch for `new name` in a deed's reply, and `amend` a misspelling at once.
- **Two people with one name get no warning.** They're taken for one owner, with one signature. Give them names that differ, such as `John Lee` and `John Lee Jr`.
- **`died` is accepted for a misspelling that has been amended away,** and misses the real owner. After a death, check that `owners` says to convey the estate. If it doesn't, enter `alive` for the misspelling and `died` for the name that `owners` shows.
- **Shares that are typed after names become part of the names.** `root 1950-01-01 Gus 3/4; Hal 1/4` gives half each to `Gus 3/4` and `Hal 1/4`. For unequal shares, enter a deed for each owner in place of `root`, as in `convey R1 1950-01-01 3/4 of parcel from ?untraced to Gus`.
- **Other wording for unknown owners isn't caught.** `Heir of Cy Lee` and `Di Lee and others` pass for known owners, so begin such a name with `?` yourself.

### Corrections and reports
- **A name in the middle of a chain can't be amended until its later deeds are voided.** List them with `deeds`, `void` them from the last one back, `amend` the name, and enter them again.
- **A closing isn't put in doubt when an amended deed shows that its signer acquired the share after signing.** After you correct a deed's date on a closed parcel, `reopen` it and `close` it again. That's refused if it needs a new signature.
- **A reopened parcel shows what has been paid only in `payments`.** Look there before you make a new offer, since `status` and `report` leave it out until the next closing.
- **`mileposts` can leave out a short stretch,** even an unresolved one. Check `report`, which has them all.

### The server
- **Every agent may see and change everything, and there's no encryption.** Reach the server through an SSH tunnel or a private network.
- **A parcel with thousands of long names and signatures can swell the data folder by gigabytes.** Watch the free space while you enter one. Restart the server to shrink the folder, which loses nothing.
- **The largest report can take about 480 MB** of memory. Leave that much free for each agent who may ask for one at the same time, or report a long route in parts with `report ROUTE FROM TO`.
- **A data file that's cut short after a crash opens without its last entries,** and there may be no warning. A crash alone loses nothing that was confirmed, but an unfinished copy of its files can. So [back up](#backing-up-and-restoring) after a clean stop, and check the latest entries after you move or restore a folder.

### Sizes
The server refuses anything beyond these.

| What | The most | What to do |
|-|-|-|
| A parcel's deeds | 5,000 transfers (one for each grantee of a deed), and 100 digits in the common denominator of its past and present shares | Begin its chain with later owners. |
| A parcel's open disputes | 100 | Settle some, or describe several in one. |
| A parcel's offers, answers and payments | 100 offers, 20,000 answers and 20,000 payments | Remove mistaken ones, or go on under a new parcel id. |
| An offer | A trillion dollars | Check the amount. |
| A route | 10,000 crossings and 100,000,000 feet | Divide it into several routes. |
| One report | 100,000 transfers, disputes and payments | Ask for it in parts. |
| The server | 100,000 parcels, 1,000,000 names and 1,000 routes, none of which is ever removed | Give another project its own data folder. |
| Text | 40 bytes for an id, 120 for a name, and 400 for a description, a reason or contact details | Shorten it. |
| A line | 4,096 bytes, and a longer one ends the session | Enter a deed with many grantees as several. |

## Older records
Records that an earlier build saved open as they are. But once they hold a closing or a payment, a build from before there were closings won't start on them.

**A name for unknown owners may be on file without its `?`.** It leaves ownership unresolved until its share is conveyed on. If it's a real name, such as `Lee Heirs LLC`, `amend` its deeds to `LeeHeirs LLC`, which then has to sign.

**Two names on file may now read alike.** While both own a share of one parcel, its ownership is unresolved, and `status` has a line such as `ALİ DEMİR and Ali Demir may be one person`. Both can still answer, and are listed to contact. An existing closing isn't affected.

- If they're one person, `amend` the deed to the other spelling. A signature that was for just one of the shares doesn't cover both.
- If they're two people, amend it to a name that tells them apart, such as `Ali Demir Jr`.
- If a later deed prevents that, convey what's left, as in `convey D3 1961-01-01 all from ALİ DEMİR to Ali Demir`, dated no earlier than that spelling's last deed.

## What's proved and what's only tested
`stet prove` proves these rules for every command that finishes without crashing. The proofs trust the store to return what was saved, and `stet prove --list-claims` gives their exact terms.

- **Shares** add up to exactly one. The owners on any date are those that the deeds lead to, and nobody conveys more than they held, however deeds are entered, amended or voided.
- **An offer** is divided into an allotment for each owner. They add up to it, and each is less than a cent from exact. The same goes for a closing's dues.
- **An answer** is judged by the deeds up to its date. It changes nobody else's, and never replaces a later one. While it's on record, only a later date can undo a refusal or enlarge a signature.
- **A signature counts** exactly when it's on the current offer, its signer holds a share no larger than they signed for, and no later deed gives them any.
- **A parcel with no closing is cleared** exactly when its ownership is resolved, it has an offer, and the signatures that count meet the policy.
- **A closing** is accepted only for a parcel that's cleared as of its date. No command on the parcel but `reopen` changes it, and the parcel is shown as closed exactly while it isn't in doubt.
- **A payment** needs a closed parcel, and never takes its payee past their due. Of the commands that edit a parcel, a person or a route, only `unpay` removes one.
- **A report** gives each foot that was asked for its parcel's verdict. It finds exactly the people to contact and to pay, with the right amounts, and flags each debt on a parcel where someone is overpaid.
- **Mileposts** are in order, and less than a hundredth of a mile from their places. Every foot of a cleared line is on a cleared parcel, and likewise for a closed one.

Those proofs rely on four jobs that are only tested:

- Deciding which spellings are one person, and which names without a leading `?` stand for unknown owners. A mistake there could clear a parcel wrongly.
- Recording deaths, disputes and crossings, and looking up whether someone had died by a given date.
- Finding a parcel's payments. It's proved that none is missed, but not that each counts just once, or that none comes from another parcel.
- Reading commands and the policy file, passing each command to the right parcel and person, and putting replies into words. That includes a report's totals of feet, its title work, and the lines below the heading of `status`.

Some rules are checked as the server runs. It replays a parcel's deeds whenever they're used, checks the common factors that keep shares exact, and checks that no change removes a parcel, or removes or renames a person.

These are also only tested:

- Signing in, agents who act at once, and opening older records.
- That a refused command changes nothing, and that confirmed entries survive crashes, power failures and a bad disk.
- That an answer is refused from the day of a death, and that a later death affects neither an answer nor a closing.
- That valid offers and crossings are accepted, and when a share has too many digits.
- Who gets the spare cents, the exact total overpaid, the order of payments, and which reasons for doubt are listed.
- When `mileposts` is refused, that it changes nothing, and just where a cleared or closed line gives way to the next.

`stet test --scripts` runs the tests. Some run generated sessions on both the server and a plain model, which have to agree on what's refused and on every word of each status and report. test/run.stet runs the built server at its largest sizes. slow/payments.stet enters a parcel's 20,000 payments, and is run by hand.
