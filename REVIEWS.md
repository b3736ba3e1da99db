# Reviews

## 2027-01-07, of commit 859620c
Two bugs, both in which names are one person. All examples use the sample policy.

### Bugs, worst first
**1. A Turkish name in capitals is a second person, so a dead owner's parcel stays cleared.**

    new P
    root 1950-01-01 Ayşe Yılmaz
    signing
    offer 2025-01-01 500
    sign 1 2025-01-05 Ayşe Yılmaz
    new Q
    root 1950-01-01 AYŞE YILMAZ
    died 2025-02-01 AYŞE YILMAZ
    open P
    status

- Right: `ok ownership unresolved`. README.md says that case doesn't make a new person, and SPEC.md that an unresolved parcel is never shown as cleared.
- Got: `ok cleared`. The only hint was `new name: AYŞE YILMAZ` after Q's root. `Ali Demir` and `ALİ DEMİR` do the same.

**2. Some styles of quotation mark make a second person, with the same result.** Enter the lines above with `Al "Bud" Ray` on P, and `Al 'Bud' Ray` on Q and in `died`.

- Right: `ok ownership unresolved`, as it is with `Al “Bud” Ray`. NOTES.md says that the style of a quotation mark doesn't count.
- Got: `ok cleared`. `Al „Bud“ Ray` and `Al «Bud» Ray` do the same.

### For the owner to decide
I saw each of these. The first is within the limits, though unlikely. The rest follow README.md or NOTES.md, but could hurt someone.

1. **One huge parcel can fill the disk.** With 4,980 owners whose names are 120 bytes long, their signatures on one offer took the data folder to 2.5 GB, and to 4.7 GB when entered more slowly. It didn't shrink while idle. A restart took such a folder back to 3 MB, with nothing lost. With 91-digit shares and eight agents, about 14,700 signatures on three offers took it to 79 GB, where I stopped. With names of up to 60 bytes, it stayed under 40 MB.
2. **Unknown owners in other words can be cleared.** `root 1950-01-01 Ann; Bo; Cy; Di; Heir of Ed` is cleared once the first four sign. `Cy Lee etal`, `Cy Lee etux`, `Cy Lee et vir`, `Est. of Cy`, `Estates of Cy and Di`, `Devisees of Cy`, `Cy Lee (deceased)`, `UNK` and `TBD` are also accepted as known people, and `Cy Lee and Di Lee` as one.
3. **A second spelling can clear a parcel.** Gil keeps 4/5 and signs. If the other two tenths both go to `Tom Ray`, Tom must sign. If one goes to `Tom Rey`, there are three owners, and it's cleared. `Lee LLC` and `Lee L.L.C.`, `Tom (Jr)` and `Tom (Jr.)`, and `Ka'ai` and `Kaʻai` (with an okina) are each two people too, and a death misses the other, as in bug 1.
4. **Correcting a name after paying asks for the money again.** Close for $500 and pay `Ann`. Then amend her deed to `Ann Lee`, reopen, sign and close. `report` lists Ann Lee as owed $500, and a second `pay` is accepted. Only `status` says that Ann is overpaid.
5. **Repeating a `sign` can shrink it, without a word.** Ann owns all, signs on 2025-01-05, and sells half on 2025-06-01. `close 1 2025-02-01` is accepted. But if the same `sign` line is entered again first, it answers `ok`, and that closing is refused, even after `erase` and a new `sign`.
6. **Repeating a `refuse` and a `sign` of one date can enlarge a signature.** Ann refuses and then signs on one day, for 1/2. An amended deed gives her all, and her `sign` alone is rightly refused. Pasting both lines again clears the parcel.
7. **A closing outlasts the grounds for its signature.** Ann signs on 2025-01-05, and it's closed on 2025-02-01. Amend her deed to 2025-01-20, so that she signed before she owned it, and it's still `closed`, with no doubt.
8. **`mileposts` can hide a short unresolved parcel.** A route of 1,340 ft whose last 20 are unresolved gives just `0.00-0.25 mi: cleared`. Between two cleared parcels, 5 ft with no parcel and then 20 unresolved show only as `no parcel entered`.
9. **`mileposts` doesn't always give the nearest milepost, as its ticket asks** (NOTES.md's open questions). Cleared to 1,300 ft and closed from there gives `0.00-0.24 mi: cleared` and `0.25-0.50 mi: closed`, which leaves a gap in a filing.

### Tried, with no fault found
- Odd dates, amounts, shares and feet, control characters, bad UTF-8, lines at the size limit, a line cut off by a hang-up, wrong tokens and bad policy files.
- 27,000 `mileposts` replies on 900 random routes, against a separate model written from NOTES.md's rules.
- Sixteen agents paying one person and conveying one share at once, and 2,000 pasted lines from a client that then closes its side.
- Stopping and killing the server during writes, a second server on the same data, and data reached through a link.
- A parcel of 5,000 deeds and signatures, a route over 10,000 parcels (0.3 s), and eight reports of 96,000 owners at once (under 3 s each).

## 2027-01-07, second review, of commit 9785ade
The code is the same as in the review above, and this one looked where that didn't. It found no new kind of bug, only more marks that do what its bug 2 does. All examples use the sample policy.

### Bugs
**1. Some rare styles of hyphen and apostrophe also make a second person, so a dead owner's parcel stays cleared.** On Q and in `died`, the hyphen is U+2043.

    new P
    root 1950-01-01 Mary Smith-Jones
    signing
    offer 2025-01-01 500
    sign 1 2025-01-05 Mary Smith-Jones
    new Q
    root 1950-01-01 Mary Smith⁃Jones
    died 2025-02-01 Mary Smith⁃Jones
    open P
    status

- Right: `ok ownership unresolved`, as it is with a no-break hyphen or an em dash. NOTES.md says that the style of a hyphen or a quotation mark doesn't count.
- Got: `ok cleared`. A small em dash (U+FE58) does the same, and so do `O‛Brien` (U+201B) and `O′Brien` (U+2032) against `O'Brien`.

### For the owner to decide
I saw each of these. None breaks a rule in README.md or NOTES.md, but each could hurt someone.

1. **A death can be recorded for someone who owns nothing, without a word.** Enter `root 1950-01-01 Di Lea`, amend it to `Di Lee`, and have her sign. `died 2025-02-01 Di Lea` answers `ok`, and the parcel stays cleared. The misspelling also stays on file, so the next deed that has it gets no "new name" warning.
2. **A data file that's cut short after a crash opens without its last entries.** Clear a parcel, record its owner's death, kill the server, and cut that entry off the larger of `state.0` and `state.1`. The server starts, and shows `cleared`. The log has one line about it, and had none when I cut another file exactly between two lines. After a clean stop, the same cut is refused with exit code 4. README.md doesn't say how to back up or restore the folder.
3. **An easement can't be closed if a later sale or death was entered before its signature.** Lu signs on 2025-01-05, and sells all on 2025-06-01. With the deeds entered first, as SPEC.md has agents do, `sign 1 2025-01-05 Lu` is refused, and so is `close 1 2025-02-01`. After `died 2025-03-01 Lu`, the `sign` is refused too. The agent has to take back the true record, sign, and enter it again.
4. **A reopened parcel hides what has been paid.** Close for $500, pay Hal all of it, `reopen`, and offer $600. `status` and `report` list Hal for $600.00, and neither mentions the $500 until the parcel is closed again.
5. **Repeating a `sign` undoes a refusal of the same day.** Jo signs and then refuses on 2025-01-05. Pasting her `sign` line again answers `ok`, and clears the parcel.
6. **Two people with one name get no warning.** Two deeds that each give half to a different `John Lee` make one owner, whose one signature clears the parcel. The second man's `contact` replaces the first's, and the reply doesn't show what was lost.
7. **Shares that are typed after names become part of the names.** `root 1950-01-01 Gus 3/4; Hal 1/4` is accepted, and gives each of them 1/2. Only `new name: Gus 3/4` hints at it.
8. **A name in the middle of a chain can't be amended.** If D1 gives all to `Bo Rey`, and he conveys some by D2, then amending either deed to `Bo Ray` is refused. His later deeds have to be voided and typed again. README.md gives `amend` as the cure for a name like `Lee Heirs LLC`.
9. **More second spellings that a death misses:** `A & B Farms` and `A&B Farms`, and `Smith-Jones` with a soft hyphen (U+00AD) for its hyphen, as text from a PDF may have.
10. **Old records can be cleared by a second spelling.** If a build from before the rule on full stops saved `Tom Ray Jr` and `Tom Ray Jr.` with 1/20 each, they still count as two owners. So a signer with the other 9/10 clears the parcel alone, and nothing points the pair out.

### Tried, with no fault found
- About 180 cases of damage to the data files (removed, emptied, cut, zeroed, a bit flipped, line endings changed), after a clean stop and after a kill. Apart from item 2, the server either refused to start or had every record.
- Removing, replacing, moving or overwriting the data while it's in use. The server refuses changes from then on, or refuses to start again. But it confirmed one more entry after a move, which the copy left in its place lacked, and up to three after an overwrite.
- Running out of room to write: the change is refused, and nothing that was confirmed is lost.
- Records saved by three earlier builds (2da92c3, 9c47635 and 1f41d5b), and going back to those builds with and without a closing.
- 100,000 parcels and 1,000,000 names: both limits hold, `parcels` lists each once, and a restart takes 2.4 s and 165 MB.
- A report of 20 parcels, each with 4,681 owners and shares cut 310 times (1 s). Twenty agents who never read their reports, or 60 wrong tokens, don't hold up another agent.
- 64,000 random commands from eight agents at once, with no panic, and the same answers after a kill.
- An agent who's silent for over six minutes, the year 0000, German, Greek and Vietnamese names in capitals, and an accent typed as one character or two.
