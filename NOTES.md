# Notes

## Open questions about the spec
None.

## Rules that must always hold
1. My original is never replaced or removed. I get back the bytes that I uploaded, and a stored file that's damaged or missing is never sent as if it were whole.
2. Every copy traces back to exactly one original, and no history is ever rewritten. Setting a file aside deletes nothing, and undoing that brings back the answers from before.
3. A feature that's lost in one conversion stays lost in all of that copy's descendants.
4. A proposed route never loses an essential feature, even if that means starting again from the original. If there's an acceptable route, I'm offered one, and none is shorter.
5. Only usable files count: no reader is directed to a withdrawn or damaged file, no plan starts from one, and none lowers its item's risk. A reader gets the most faithful usable file that they can open.
6. Only curators say what formats, converters and features are, and a converter's availability changes only when a curator's request says so.
7. Only my library or a curator can add to my items or repair their files.
8. Only a head curator's request can make anyone a curator.
9. An item's features are all registered, and it never counts as lacking one that was registered after its list was saved.
10. What's marked essential for an item is among its features, and saying what's essential never changes which features it has.
11. Every descendant of a withdrawn copy is withdrawn, and an original never is.
12. While a curator's withdrawal stands, no library can add that same copy again.
13. A file that a download has found damaged or missing is still known to be so after a clean stop.
14. Only a file that's marked as damaged is repaired. A repair that's refused or breaks off changes nothing, and one that succeeds leaves the item's other files as they were. A download that began before a repair never marks the repaired file.

## Other rules

### Accounts
- A curator can change the role only of someone below them. A head curator can give such a person any role. Anything else gets 403 `outranked`. So only a head curator can dismiss a curator, and a head curator can't be dismissed.
- Whoever runs the server can add a head curator without any request, by starting it with a new `CURATOR_NAME`. `CURATOR_PASSWORD` never resets an existing account's password, and nobody can reset another's.
- After five wrong passwords, tries are judged 1.5 s apart, and the others wait or get 429.
- An account's name can't have an @ in it, since no address is ever confirmed. Accounts are never deleted.

### The catalog
- A converter that was registered wrongly, or has been improved, is made unavailable and registered again under a new name.
- When a curator adds a loss to a converter, it applies to the copies that were already made with it, and to their descendants.
- A catalog name that makes its path ambiguous, such as `..` or one with a control character, gets 400 `odd_path` in place of `bad_name`. A path of over 4,096 bytes gets 414.

### Uploads
- An upload gets 400 `unknown_field` if its query has a field that the route doesn't take. An empty file is refused.
- Uploading the same bytes twice makes two items, unless both requests have the same `idempotency-key` header.
- A copy may name a damaged parent, but not a withdrawn one (422 `withdrawn_parent`). It may name a converter that's unavailable or loses an essential feature, and needn't follow a proposed route.
- A file counts against the quota of whoever uploads it, even a curator's copy of a library's item. Too many bytes get 403 `over_quota`, and too many files get 507 `too_many_files`.
- The limit of 200 copies binds curators too. An endangered item that has reached it is still offered a route, but its original has to be deposited again to follow it.

### Features
- An original whose features aren't listed is taken to have every registered feature.
- An item's list speaks for the features that were registered when it was saved, which for an upload is when the upload ends. Changing a feature isn't registering it. In data from before features were numbered, each list speaks for every feature in that data.
- A feature may be essential for one item or for the whole collection, and both count. One that's essential for the whole collection is essential only for the items that have it, and can't be waived for one of those.

### Withdrawals
- A file that isn't usable keeps its number, parent and losses, and counts toward the 200 copies and the quota.
- Withdrawing an original gets 422 `is_original`. So one that names the wrong format may keep its item off the endangered list.
- A withdrawn copy's descendants can each have their own withdrawal too. A second of a copy's own gets 409 `already_withdrawn`, even from a curator. Reinstating a copy that has none gets 409 `not_withdrawn`. No record is kept of one that's been lifted.
- A withdrawal is a curator's if its maker was a curator then, whatever their role is now. A library that tries to lift one gets 403 `outranked`.
- A withdrawal's reason is public, like the rest of its item. An unknown file gets 404 before another library gets 403 `not_your_item`.
- `withdrawn_bytes` goes by a copy's own withdrawal, and not an ancestor's. It's judged when the upload ends, after the other refusals. It doesn't bind a curator or a repair.

### Damage and repairs
- A download of a damaged or missing file gets 503, or breaks off if it has begun. That file is marked, and its descendants aren't. A `HEAD` that finds the damage marks it too. A file that can't be opened or read for another reason isn't marked.
- A clean stop waits for the marks to be saved, however long that takes.
- A mark stays even if the file now downloads whole. The bytes aren't checked when a curator clears it, so if they're still bad, the next download marks the file again. Clearing an unmarked file gets 409 `not_damaged`.
- Even a curator's repair has to have the bytes that were first uploaded, so a fresh conversion is a new copy.
- A repair is refused if its sender's role is lowered, or its file loses its mark, before the upload ends. It adds no file, so 200 copies don't stop it.
- No record is kept of who made a repair. The damaged bytes are deleted, so a download that had begun may fail.

### Readers
- The most faithful file is the one that has lost the fewest essential features, then the fewest features of any kind, then has been through the fewest conversions, and then is the newest. A reader who can open only copies that have lost an essential feature gets the best of those, and is told what it has lost.
- A download is an attachment, with a `content-security-policy` that sandboxes it. It has its format's media type, except that HTML, scripts, CSS and the like are sent as `text/plain`, and a multipart type as `application/octet-stream`. `image/svg+xml` and `application/xml` are sent as themselves.
- A `range` is honored only along with an `if-range` that has the file's current ETag, which a repair changes.

### Plans
- A route's length is the number of conversions still to be made. It may pass through obsolete formats. An item that can get no further than `at_risk` has `no_route`, and so does a `critical` one. No format can be `critical`.
- Of converters that lose equally few of the remaining features, a step takes the first by name.
- A page of endangered items ends early once its plans have searched 100,000 formats, converters and features in all. Each plan counts every feature, the formats that its item can reach in as many steps as the nearest safe one, and the available converters that it considers on the way.
