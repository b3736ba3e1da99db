# Easement Signature Tracker

A TCP console where land agents trace who owns each parcel on a pipeline's route, and learn whose signatures are still needed. Agents enter dated deeds, offers and signatures. The server derives the owners, apportions each offer, applies the company's consent policy, and reports the cleared stretches and the people to contact.

## Running it

    stet build
    AGENTS=kim:change-this-to-a-random-token tmp/main --listen 127.0.0.1:7000 --policy policy.json

`AGENTS` lists each agent's name and token, with commas between agents. Records are saved in `data/`, or in the folder that `--data` names. Every agent may see and change everything. There's no encryption, so reach the server through an SSH tunnel or a private network.

Connect with `nc 127.0.0.1 7000`, and type a token. `help` lists the commands.

    token> change-this-to-a-random-token
    ok hello, kim (type help for the commands)
    > new P1 Lee farm
    ok opened P1: Lee farm
    P1 title> root 1921-04-02 Ada Lee
    ok recorded ROOT 1921-04-02 all from ?untraced to Ada Lee
      new name: Ada Lee
    P1 title> convey WILL-88 1968-09-30 all from Ada Lee to Bo Lee; Cy Lee; Di Ray
    ok recorded WILL-88 1968-09-30 all from Ada Lee to Bo Lee; Cy Lee; Di Ray
      new name: Bo Lee
      new name: Cy Lee
      new name: Di Ray
    P1 title> convey B12/340 1990-01-15 1/2 of share from Cy Lee to Bo Lee
    ok recorded B12/340 1990-01-15 1/2 of share from Cy Lee to Bo Lee
    P1 title> signing
    ok P1 is in signing mode
    P1 signing> offer 2025-03-01 10000
    ok offer 1 is $10,000.00
    P1 signing> sign 1 2025-03-09 Bo Lee
    ok Bo Lee signed offer 1
    P1 signing> contact Di Ray; 555-0100
    ok Di Ray (555-0100)
    P1 signing> route MAIN 2000
    ok MAIN is 2000 ft long
    P1 signing> cross MAIN 0 1320 P1
    ok MAIN crosses P1 at 0-1320 ft
    P1 signing> report MAIN
    ok MAIN has 0 of 2000 ft cleared
      stretches:
        0-1320 ft: P1, needs signatures (1/2 has signed, and the policy needs at least 3/4)
        1320-2000 ft: no parcel entered
      people to contact:
        Cy Lee (no contact details):
          P1: 1/6, $1,666.67, hasn't answered
        Di Ray (555-0100):
          P1: 1/3, $3,333.33, hasn't answered (must sign)
    P1 signing> sign 1 2025-03-20 Di Ray
    ok Di Ray signed offer 1
    P1 signing> report MAIN
    ok MAIN has 1320 of 2000 ft cleared
      stretches:
        0-1320 ft: cleared
        1320-2000 ft: no parcel entered

- A deed conveys `1/4 of parcel`, `1/2 of share` (of what the grantor held then) or `all`, in equal parts to its grantees. Its id is yours to choose, such as its book and page.
- A name that begins with `?`, such as `?heirs of Cy`, stands for owners who haven't been found. A new parcel belongs to `?untraced`.
- Ownership is unresolved while such a name or someone who has `died` holds a share, or while a `dispute` is open. Convey the share on, or `settle` the dispute.
- A reply is a line that begins with `ok` or `error:`, then any indented lines, then a prompt.

## The consent policy
[policy.json](policy.json) is a sample, for the company to replace. The last tier whose `from_owners` a parcel reaches gives the share that has to sign, as `at_least` or `more_than`. Anyone who holds the optional `must_sign_from` or more has to sign as well. The file is read at startup, and then applies to every parcel.

## What's proved, checked and tested
**Proved**
- The owners' shares always add up to exactly one.
- A transfer from one owner to another goes through exactly when the grantor holds that much. It moves exactly that share, and changes nobody else's. A parcel's deeds are always in order of date.
- The payments add up to the offer. Each owner gets one, which is less than a cent from their exact due.
- A parcel is never judged cleared while it has an open dispute, or an owner who isn't found or is recorded as dead. Otherwise it's cleared exactly when it has an offer and the counted signatures meet the policy. Nobody is counted who didn't sign the current offer.
- A report's stretches cover all that was asked for, and every foot of a cleared stretch is on one of the parcels that the report took as cleared. No foot of a route is on two parcels.

**Checked on every edit.** Nobody conveys more than they held on that date: the parcel's deeds are replayed in full, and the edit is refused if any of them fails. The common factors that keep shares exact are also checked each time they're used.

**Only tested**
- Turning deeds into transfers, and so who the owners are on a date. It's compared with a plain model.
- Who gets the spare cents, and finding the share and the date that a signature has to cover.
- Reading commands and the policy file, matching names, passing each parcel's verdict to the report, the list of people to contact, and the wording of every reply.
- Signing in, agents who act at once, and that confirmed entries survive crashes, power failures and a bad disk.
