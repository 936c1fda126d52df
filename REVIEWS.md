# Reviews

## 2027-01-08, of acc1563

One bug was found, and it's about speed. No wrong plan, wrong file or breach of access was seen.

### Bug: the endangered list takes minutes once the catalog is large
- **Input.** Register wpd (obsolete), rtf (at risk), odt (safe), `layout`, `notes`, `lift` and `modern`, as in TICKET.md's cases, and deposit 200,000 wpd originals. Read all of `/endangered?limit=200`, following `next`. Then register 2,000 more formats, `m0` to `m1999`, of which the first 100 are safe and the rest obsolete. Give each obsolete `mN` one converter to `m(N mod 100)` that loses `layout`. That's about the size of a public registry of formats. Read the list again.
- **Right answer.** The same list, in seconds. No item is in a new format or can be converted to one, and every item has the same plan of two steps.
- **What it did.** The first reading took 6 s. The second gave the same entries in 193 s, on an idle server. With 50,000 items the times were 2 s and 42 s. With 2,500 formats, 100 features and 20,000 random converters, it listed 872 of 25,000 items in 30 s. NOTES.md says that pages get shorter as the catalog grows, but not that the whole list gets slower.

### For the owner to decide
Each of these was seen. README.md or NOTES.md allows all but the last two.
1. **A file that has decayed counts as sound until someone downloads it.** With a byte of an odt original changed, its plan was still `safe` after a restart, and a repair got 409 `not_damaged`. The library may have dropped its backup before anyone finds out.
2. **A file that can't be opened is never marked, so it can't be repaired.** With a folder, or a link to the moved bytes, in the stored file's place, a download got 503, the file stayed unmarked, and a repair got 409.
3. **A brief outage leaves lasting marks.** While the linked folder of stored files was away, a stranger's `HEAD` marked a sound original. Once it was back the file downloaded whole, but `best` got 406. Each such file has to be cleared or repaired by itself.
4. **A loss that's added to a converter by mistake is permanent.** Adding `notes` to `lift` took a `safe` item to `no_route`, and taking it back got 409. Every copy that the converter made is affected.
5. **An original that names the wrong format can't be corrected.** One that was wrongly deposited as odt is `safe`, and not even a curator can withdraw it.
6. **One library can stop everyone's deposits.** With `STET_MEMORY=128M`, about 11,400 one-byte items with 55 features each did it, and another library's deposit got 507. No request removes them. Logins, marks, repairs and a restart still worked.
7. **An item with 200 copies, all withdrawn, is offered a route that nobody can follow.** The next copy gets 409, even from a curator.
8. **A route may lose more than another of the same length.** One that lost three inessential features in its second step was proposed over one that lost just one of those in its first.
9. **A curator can't second a library's withdrawal.** That got 409, and the library then reinstated the copy. The curator has to lift it and withdraw it again.
10. **A journal that's cut short after a kill opens with items missing.** With 100 acknowledged items, the server killed and its journal cut to under half, it started with 36. The log spoke only of 23 incomplete bytes. After a clean stop, the same cut is refused. This is how the store library starts, so it isn't counted as a bug, but README.md says nothing about backups.
11. **A repeated repair of a very large item doesn't get its first answer.** With 200 copies and 402 features (a reply of 1.9 MB), the same `idempotency-key` got 409 `already_done`. The repair was made once.

Two lines of NOTES.md describe the server library wrongly. Neither is counted as a bug in the program.
- It says that after five wrong passwords, one try is allowed every 30 s. The next tries were judged 1.5 s apart, on both `/login` and `/password`. One address had 32 guesses at the head curator's password judged in 45 s of sending.
- It says that a type that a browser could run is sent as text/plain, and any other as itself. SVG and XML were sent as themselves, and multipart/related as application/octet-stream. Downloads are sent as attachments with a sandbox policy.

### Also tried, with nothing wrong
All of it was on the built server.
- Stored files of 10 bytes, 64 KiB and 3 MB that were changed, cut, lengthened, zeroed, reordered, swapped for another's or removed, and the loss of their whole folder. Each was refused, marked and repaired.
- A hundred rounds of three repairs racing with 24 downloads, and a download that was resumed across a repair.
- Eight kills during uploads, after which all 1,465 acknowledged originals downloaded whole. A changed byte in the journal, and a second server on the same data.
- Withdrawals by a stranger and by another library. An `idempotency-key` used with other bytes, and by another account.
- Names of files and accounts in other scripts, malformed and repeated query fields, the largest file numbers, and chunked, compressed, partial and multipart bodies.
- Paging through 25,000 items, and 16 callers at once on `/endangered` with the largest catalog above.

## 2027-01-08, a second review, of 00ace99

This looked where the first didn't. The code hasn't changed, so that one's findings stand. One more bug was found, and it took unusually full items to show it.

### Bug: marks fall behind when many files of full items are found missing, and a clean stop loses them
- **Input.** Register wpd (obsolete), odt (safe) and a converter between them that loses nothing. Deposit 100 wpd originals, give each 200 copies by that converter, and remove all of the stored files. As one reader, who needn't sign in, download file 0 of every item, then file 1 of every item, and so on. All 20,100 downloads get 503, in under 3 s. Wait a second.
- **Right answer.** Every file is marked, so each plan is `no_route`, `best` gets 406, and any file can be repaired. README.md and NOTES.md say that a mark is made within a second, and make exceptions only for a mark that can't be saved, as on a full disk, and for a server that's killed.
- **What it did.** Only 4,227 files were marked. All 100 plans were still `safe`, `best` redirected to a file whose download had failed, and a repair with the right bytes got 409 `not_damaged`. The marks were complete 14 s after the last download. With 500 such items that took 62 s, and with 100 read in a random order it took 8 s.
- **With a clean stop.** SIGTERM at that point ended the server with exit code 0, and the log said only that a background task had run out of time. After a restart, 8,005 files were marked and all 100 plans were `safe`, though every file of theirs had been found missing.
- **Where it didn't show.** The marks kept up when the files were read an item at a time, and in either order with 20 copies to an item. With 500 items of 50 copies, about 3,500 of 25,500 marks were late.

### For the owner to decide
Each of these was seen. They're numbered on from the first review's.

12. **The server starts as usual when its folder of stored files is empty,** as it would be if a disk weren't mounted. The log gave no warning, `/healthz` got 200, and a deposit got 201. With the real folder back in its place, that original got 503.
13. **A library's list overrides a feature that's essential for the whole collection.** A wpd that listed only `layout` was offered a converter that loses `notes`, and its plan said that nothing is lost. The library got 403 when it tried to correct its own list.
14. **A feature that's registered during an upload isn't protected for that item.** An essential `macros` was registered after the list had been sent, and the item was offered a converter that loses it. NOTES.md allows this, but the library couldn't have listed it.
15. **Adding a loss to an unavailable converter makes it available again,** unless the curator repeats `"available": false`. The next plan proposed it.
16. **A library can undo the effect of a curator's withdrawal.** It uploaded the withdrawn copy's bytes again, with the same parent and converter. The item was `safe` by the new copy, and readers were sent to it.
17. **A copy that's byte for byte its parent counts as converted.** The wpd's own bytes, uploaded as the rtf and then as the odt, made the item `safe`.
18. **An upload's own checksum is ignored.** A body that matched neither its `content-digest` nor its `content-md5` got 201, and an original can't be taken back.
19. **When memory is full, a library can't withdraw a botched copy.** That got 507, which README.md mentions only for uploads. A curator's withdrawal got 200 on one full server and 507 on another.
20. **Putting the library's own file in a stored file's place doesn't restore it.** A stored file has extra bytes at its end. Clearing the mark got 200, and the next download got 503. README.md doesn't say that restoring by hand needs a backup of the server's own file.
21. **A second repair under the first one's `idempotency-key` seems to work, and does nothing.** The file had been damaged again. The reply was the first 200, with `damaged` false, and only its `x-already-done` header showed that it was a repeat.
22. **A cursor that isn't one can give an empty list with no error.** `/endangered?from=null` and `?from=1` both gave no items and a null `next`, while items were endangered.

### Also tried, with nothing wrong
All of it was on the built server.
- Upgrades from builds of af104d6, c13cbea and 6b256f4, each killed with 150 random items. Items, plans, chosen files, downloads, sessions and an `idempotency-key` all carried over. Every item gained a later feature, and files marked earlier were repaired.
- A logout, a new password, a raised or lowered role, and SIGTERM, each during an upload. Bodies that were cut short, and an upload and a download that took 100 s.
- Twelve uploads at once under one key, a retry while the first try was stalled, a key reused for another name or item, and 300 uploads at once.
- About 300 ranges, including the edges of blocks, and conditional downloads. Repairs under paused downloads, and hundreds of paused readers with few file descriptors or little memory.
- The data folder and the journal replaced while in use, after which deposits got 503. Older or missing records beside newer stored files, which weren't deleted at the start.
- 20,000 originals damaged, marked and repaired, 16 at a time.
- 2,200 `feature` or `opens` fields in a query, paging through as many features, JSON fields that were repeated, null or misspelled, and punctuation in the names of files and accounts.
- A dismissed library's requests, a curator's changes to their own, a peer's and the head curator's role, and a `CURATOR_NAME` that a library already had.
