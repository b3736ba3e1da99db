# Reviews

## 2027-01-07, of commit 859620c
Two bugs, both in which names are one person. All examples use the sample policy.

### Bugs, worst first
**1. A Turkish name in capitals is a second person, so a dead owner's parcel stays cleared.**

    new P
    root 1950-01-01 Ayşe Yılmaz
    signing
    offer 2025-01-01 500
    sign 1 2025-01-05 Ayşe Yılmaz
    new Q
    root 1950-01-01 AYŞE YILMAZ
    died 2025-02-01 AYŞE YILMAZ
    open P
    status

- Right: `ok ownership unresolved`. README.md says that case doesn't make a new person, and SPEC.md that an unresolved parcel is never shown as cleared.
- Got: `ok cleared`. The only hint was `new name: AYŞE YILMAZ` after Q's root. `Ali Demir` and `ALİ DEMİR` do the same.

**2. Some styles of quotation mark make a second person, with the same result.** Enter the lines above with `Al "Bud" Ray` on P, and `Al 'Bud' Ray` on Q and in `died`.

- Right: `ok ownership unresolved`, as it is with `Al “Bud” Ray`. NOTES.md says that the style of a quotation mark doesn't count.
- Got: `ok cleared`. `Al „Bud“ Ray` and `Al «Bud» Ray` do the same.

### For the owner to decide
I saw each of these. The first is within the limits, though unlikely. The rest follow README.md or NOTES.md, but could hurt someone.

1. **One huge parcel can fill the disk.** With 4,980 owners whose names are 120 bytes long, their signatures on one offer took the data folder to 2.5 GB, and to 4.7 GB when entered more slowly. It didn't shrink while idle. A restart took such a folder back to 3 MB, with nothing lost. With 91-digit shares and eight agents, about 14,700 signatures on three offers took it to 79 GB, where I stopped. With names of up to 60 bytes, it stayed under 40 MB.
2. **Unknown owners in other words can be cleared.** `root 1950-01-01 Ann; Bo; Cy; Di; Heir of Ed` is cleared once the first four sign. `Cy Lee etal`, `Cy Lee etux`, `Cy Lee et vir`, `Est. of Cy`, `Estates of Cy and Di`, `Devisees of Cy`, `Cy Lee (deceased)`, `UNK` and `TBD` are also accepted as known people, and `Cy Lee and Di Lee` as one.
3. **A second spelling can clear a parcel.** Gil keeps 4/5 and signs. If the other two tenths both go to `Tom Ray`, Tom must sign. If one goes to `Tom Rey`, there are three owners, and it's cleared. `Lee LLC` and `Lee L.L.C.`, `Tom (Jr)` and `Tom (Jr.)`, and `Ka'ai` and `Kaʻai` (with an okina) are each two people too, and a death misses the other, as in bug 1.
4. **Correcting a name after paying asks for the money again.** Close for $500 and pay `Ann`. Then amend her deed to `Ann Lee`, reopen, sign and close. `report` lists Ann Lee as owed $500, and a second `pay` is accepted. Only `status` says that Ann is overpaid.
5. **Repeating a `sign` can shrink it, without a word.** Ann owns all, signs on 2025-01-05, and sells half on 2025-06-01. `close 1 2025-02-01` is accepted. But if the same `sign` line is entered again first, it answers `ok`, and that closing is refused, even after `erase` and a new `sign`.
6. **Repeating a `refuse` and a `sign` of one date can enlarge a signature.** Ann refuses and then signs on one day, for 1/2. An amended deed gives her all, and her `sign` alone is rightly refused. Pasting both lines again clears the parcel.
7. **A closing outlasts the grounds for its signature.** Ann signs on 2025-01-05, and it's closed on 2025-02-01. Amend her deed to 2025-01-20, so that she signed before she owned it, and it's still `closed`, with no doubt.
8. **`mileposts` can hide a short unresolved parcel.** A route of 1,340 ft whose last 20 are unresolved gives just `0.00-0.25 mi: cleared`. Between two cleared parcels, 5 ft with no parcel and then 20 unresolved show only as `no parcel entered`.
9. **`mileposts` doesn't always give the nearest milepost, as its ticket asks** (NOTES.md's open questions). Cleared to 1,300 ft and closed from there gives `0.00-0.24 mi: cleared` and `0.25-0.50 mi: closed`, which leaves a gap in a filing.

### Tried, with no fault found
- Odd dates, amounts, shares and feet, control characters, bad UTF-8, lines at the size limit, a line cut off by a hang-up, wrong tokens and bad policy files.
- 27,000 `mileposts` replies on 900 random routes, against a separate model written from NOTES.md's rules.
- Sixteen agents paying one person and conveying one share at once, and 2,000 pasted lines from a client that then closes its side.
- Stopping and killing the server during writes, a second server on the same data, and data reached through a link.
- A parcel of 5,000 deeds and signatures, a route over 10,000 parcels (0.3 s), and eight reports of 96,000 owners at once (under 3 s each).
