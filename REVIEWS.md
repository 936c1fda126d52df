# Reviews

## 2027-01-08, of acc1563

One bug was found, and it's about speed. No wrong plan, wrong file or breach of access was seen.

### Bug: the endangered list takes minutes once the catalog is large
- **Input.** Register wpd (obsolete), rtf (at risk), odt (safe), `layout`, `notes`, `lift` and `modern`, as in TICKET.md's cases, and deposit 200,000 wpd originals. Read all of `/endangered?limit=200`, following `next`. Then register 2,000 more formats, `m0` to `m1999`, of which the first 100 are safe and the rest obsolete. Give each obsolete `mN` one converter to `m(N mod 100)` that loses `layout`. That's about the size of a public registry of formats. Read the list again.
- **Right answer.** The same list, in seconds. No item is in a new format or can be converted to one, and every item has the same plan of two steps.
- **What it did.** The first reading took 6 s. The second gave the same entries in 193 s, on an idle server. With 50,000 items the times were 2 s and 42 s. With 2,500 formats, 100 features and 20,000 random converters, it listed 872 of 25,000 items in 30 s. NOTES.md says that pages get shorter as the catalog grows, but not that the whole list gets slower.

### For the owner to decide
Each of these was seen. README.md or NOTES.md allows all but the last two.
1. **A file that has decayed counts as sound until someone downloads it.** With a byte of an odt original changed, its plan was still `safe` after a restart, and a repair got 409 `not_damaged`. The library may have dropped its backup before anyone finds out.
2. **A file that can't be opened is never marked, so it can't be repaired.** With a folder, or a link to the moved bytes, in the stored file's place, a download got 503, the file stayed unmarked, and a repair got 409.
3. **A brief outage leaves lasting marks.** While the linked folder of stored files was away, a stranger's `HEAD` marked a sound original. Once it was back the file downloaded whole, but `best` got 406. Each such file has to be cleared or repaired by itself.
4. **A loss that's added to a converter by mistake is permanent.** Adding `notes` to `lift` took a `safe` item to `no_route`, and taking it back got 409. Every copy that the converter made is affected.
5. **An original that names the wrong format can't be corrected.** One that was wrongly deposited as odt is `safe`, and not even a curator can withdraw it.
6. **One library can stop everyone's deposits.** With `STET_MEMORY=128M`, about 11,400 one-byte items with 55 features each did it, and another library's deposit got 507. No request removes them. Logins, marks, repairs and a restart still worked.
7. **An item with 200 copies, all withdrawn, is offered a route that nobody can follow.** The next copy gets 409, even from a curator.
8. **A route may lose more than another of the same length.** One that lost three inessential features in its second step was proposed over one that lost just one of those in its first.
9. **A curator can't second a library's withdrawal.** That got 409, and the library then reinstated the copy. The curator has to lift it and withdraw it again.
10. **A journal that's cut short after a kill opens with items missing.** With 100 acknowledged items, the server killed and its journal cut to under half, it started with 36. The log spoke only of 23 incomplete bytes. After a clean stop, the same cut is refused. This is how the store library starts, so it isn't counted as a bug, but README.md says nothing about backups.
11. **A repeated repair of a very large item doesn't get its first answer.** With 200 copies and 402 features (a reply of 1.9 MB), the same `idempotency-key` got 409 `already_done`. The repair was made once.

Two lines of NOTES.md describe the server library wrongly. Neither is counted as a bug in the program.
- It says that after five wrong passwords, one try is allowed every 30 s. The next tries were judged 1.5 s apart, on both `/login` and `/password`. One address had 32 guesses at the head curator's password judged in 45 s of sending.
- It says that a type that a browser could run is sent as text/plain, and any other as itself. SVG and XML were sent as themselves, and multipart/related as application/octet-stream. Downloads are sent as attachments with a sandbox policy.

### Also tried, with nothing wrong
All of it was on the built server.
- Stored files of 10 bytes, 64 KiB and 3 MB that were changed, cut, lengthened, zeroed, reordered, swapped for another's or removed, and the loss of their whole folder. Each was refused, marked and repaired.
- A hundred rounds of three repairs racing with 24 downloads, and a download that was resumed across a repair.
- Eight kills during uploads, after which all 1,465 acknowledged originals downloaded whole. A changed byte in the journal, and a second server on the same data.
- Withdrawals by a stranger and by another library. An `idempotency-key` used with other bytes, and by another account.
- Names of files and accounts in other scripts, malformed and repeated query fields, the largest file numbers, and chunked, compressed, partial and multipart bodies.
- Paging through 25,000 items, and 16 callers at once on `/endangered` with the largest catalog above.
