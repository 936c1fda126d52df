# Notes

## Open questions about the spec
None.

## Rules that must always hold
1. My original is never replaced or removed, and I get back the bytes that I uploaded.
2. Every copy traces back to exactly one original, and its history is never rewritten.
3. A feature that's lost in one conversion stays lost in all of that copy's descendants.
4. A proposed route never loses an essential feature, even if that means starting again from the original.
5. If there's an acceptable route, I'm offered one, and no acceptable route is shorter.
6. A reader gets a file that they can open, and no other usable file that they can open is more faithful.
7. Only curators say what formats, converters and features are, and no other library can add to my items.
8. An item's features are all registered, and those that are marked essential for it are among them.
9. A stored file that's damaged or missing is never sent as if it were whole.
10. An item never counts as lacking a feature that was registered after its list was saved.
11. Marking what's essential never changes which features an item has.
12. Only a head curator's request can make anyone a curator.
13. No reader is directed to a withdrawn or damaged file, no plan starts from one, and none lowers its item's risk.
14. Every descendant of a withdrawn copy is withdrawn, and an original never is.
15. Setting a file aside deletes nothing and rewrites no history, and undoing it brings back the answers from before.
16. Only my library or a curator can repair my item's files, and only those that are marked.
17. A repair that's refused or breaks off changes nothing, and one that succeeds leaves the item's other files as they were.
18. A download that began before a repair never marks the repaired file.
19. A file that a download has found damaged or missing is still known to be so after a clean stop.
20. While a curator's withdrawal stands, no library can add that same copy again.
21. A converter's availability changes only when a curator's request says so.

## Other rules
- No item or copy is ever deleted. A file is usable if it's neither withdrawn nor damaged. One that isn't keeps its number, parent and losses, can be downloaded by its number, and counts toward the 200 copies and the quota.
- An original can't be withdrawn (422 `is_original`), so one that names the wrong format may keep its item off the endangered list.
- A withdrawal covers the copy's descendants, each of which can also have its own. A second of its own gets 409 `already_withdrawn`, even from a curator. Reinstating lifts only the copy's own, and gets 409 `not_withdrawn` if it has none. No record is kept of one that's been lifted.
- Only a curator lifts a withdrawal that was made by someone who was then a curator, whatever their role is now. A library gets 403 `outranked`.
- A withdrawal's reason is public, like the rest of its item. An unknown file gets 404 before another library gets 403 `not_your_item`.
- A new copy can't name a withdrawn parent (422 `withdrawn_parent`), but may name a damaged one.
- A library's new copy gets 409 `withdrawn_bytes` if the item has one with the same parent, converter, size and SHA-256 whose own withdrawal only a curator can lift. That's judged when the upload ends, after the other refusals. It doesn't bind a curator or a repair, or touch a copy that's already stored.
- Nothing leaves the catalog. A converter's formats are fixed, and its losses can only grow, so one that was registered wrongly, or has been improved, is made unavailable and registered again under a new name.
- A curator can change the role only of someone below them, and give only `applicant` or `library`. A head curator can give any role to anyone below them. Anything else gets 403 `outranked`. So only a head curator can dismiss a curator, and a head curator can't be dismissed.
- Whoever runs the server can add a head curator without any request, by starting it with a new `CURATOR_NAME`. `CURATOR_PASSWORD` never resets an existing account's password.
- An account can change its own password, which ends all of its earlier sessions. A refusal leaves the password and the sessions as they were. After five wrong passwords, one try is allowed every 30 s, and the others wait or get 429. Nobody can reset another's password.
- A catalog name that makes its path ambiguous, such as `..` or one with a control character, gets 400 `odd_path` in place of `bad_name`. A path of over 4,096 bytes gets 414.
- An account's name can't have an @ in it, since no address is ever confirmed. Accounts are never deleted.
- An upload gets 400 `unknown_field` if its query has a field that the route doesn't take.
- An empty file is refused. The service never looks inside a file, so its format is the uploader's word.
- Uploading the same bytes twice makes two items, unless both requests have the same `idempotency-key` header.
- A file counts against the quota of whoever uploads it, even a curator's copy of a library's item, and stays there whoever repairs it. Too many bytes get 403 `over_quota`, and too many files get 507 `too_many_files`.
- An upload is judged again when it ends, so it's refused if its uploader's role was lowered, its parent was withdrawn, a limit was reached or the file that it repairs lost its mark meanwhile.
- A download has its format's media type, except that one that a browser could run, such as HTML, is sent as text/plain. A `range` is honored only along with `if-range`.
- A download of a damaged or missing file gets 503, or breaks off if it has begun. Within a second, however full its item is, that file is marked damaged, and its descendants aren't. A `HEAD` that finds the damage marks it too. Nothing else does, such as a reader who hangs up, or a file that can't be opened or read for another reason.
- A mark that can't be saved, as on a full disk, is tried again until it is. A clean stop saves every mark that's waiting, however long that takes. If the server is killed first, or a mark still can't be saved as it stops, the next download marks the file.
- Only a curator clears a mark without a repair, even if the file now downloads whole. The bytes aren't checked then, so if they're still bad, the next download marks the file again. An unmarked file gets 409 `not_damaged`.
- A repair has to have the size and SHA-256 that the file was first uploaded with, even from a curator. Other bytes get 422 `wrong_bytes`, and the file stays marked. A fresh conversion is a new copy.
- A repair removes the file's mark, and changes nothing else that's shown, so a withdrawn copy stays withdrawn. No record is kept of who made it. The damaged bytes are deleted, so a download that had begun may fail.
- A repair adds no file, so neither 200 copies nor a quota that's just full stops it.
- The limit of 200 copies binds curators too. An endangered item that has reached it is still offered a route, but its original has to be deposited again to follow it.
- A copy may name a converter that's unavailable or loses an essential feature. It needn't follow a proposed route.
- When a curator adds a loss to a converter, it applies to the copies that were already made with it, and to their descendants.
- An original whose features aren't listed is taken to have every registered feature, including those that are registered later.
- An item's list speaks only for the features that were registered when it was saved, which for an upload is when the upload ends. The item has every later one, until a curator saves a list without it. Changing a feature isn't registering it.
- In data from before features were numbered, each list speaks for every feature in that data.
- A feature may be marked essential for one item or for the whole collection, and both count. One that's essential for the whole collection is essential only for the items that have it, and can't be waived for one of those.
- The most faithful file is the one that has lost the fewest essential features, then the fewest features of any kind, then has been through the fewest conversions, and then is the newest. A reader who can open only copies that have lost an essential feature gets the best of those, and is told what it has lost.
- A route's length is the number of conversions still to be made. It may start from any usable file that has all the essential features, and may pass through obsolete formats, but has to end in a safe one. An item that can get no further than `at_risk` has `no_route`.
- Among routes of the same length, the one from the most faithful file is proposed, and each step takes the converter that loses the fewest of the remaining features. So another route of that length may lose fewer inessential features in all. Of converters that lose equally few, it takes the first by name.
- A page of endangered items ends early once its plans have searched 100,000 formats, converters and features in all. Each plan counts every feature, the formats that its item can reach in as many steps as the nearest safe one, and the available converters that it considers on the way. The rest of the catalog doesn't shorten a page or slow it.
- An item's risk is that of its safest usable file that has all the essential features. So a safe copy that has lost one doesn't take the item off the endangered list. If there's no such file, the risk is `critical`, which no format can have, and the plan is `no_route`.
