# Notes

## Open questions about the spec
- **Is the collection public?** The spec doesn't say who a reader is. Here anyone may read any item, with no account, so nothing restricted should be uploaded.
- **What is "essential" marked on?** Here a curator can mark a feature for the whole collection, or for one item, and both count.
- **What if a reader can only open copies that have lost an essential feature?** They get the best of those, and are told what it has lost, rather than nothing.
- **May anything be taken down?** The spec only says that originals are never replaced. Here no item or copy is ever removed. A botched copy is superseded by uploading the same conversion again, but each copy that was made from it has to be too. A copy that names the wrong converter, or an original in the wrong format, can't be corrected, and may keep its item off the endangered list. A curator could be allowed to withdraw a copy without deleting it.
- **Should a damaged file still count?** The spec doesn't mention decay. Here damage is noticed only when a file is downloaded, and is only logged. So that file is still chosen for readers, and can still keep its item off the endangered list. The alternative is a regular check of every file, which records those to pass over.
- **What if an endangered item has 200 copies?** Here it's still offered a route, but nobody can upload the result, so its original has to be deposited again. Curators could be let past the limit.
- **Is a move from `obsolete` to `at_risk` worth proposing?** Here a route has to end in a safe format, so an item that can get no further has `no_route`.
- **How large will the collection be?** Here all items' records are in memory. One library can fill it while inside its quota, and then every library's uploads get 507 until the server has more. The alternatives are a smaller quota, or the store's tables on disk, which are experimental and hard to go back from.
- **How is a stolen account recovered?** Here no password can be changed, and no head curator can be dismissed. A curator can appoint another, who can reinstate them, and only the log lists such accounts. The alternative is to add those routes, and let only a head curator appoint.

## Rules that must always hold
1. My original is never replaced or removed, and I get back the bytes that I uploaded.
2. Every copy traces back to exactly one original, and its history is never rewritten.
3. A feature that's lost in one conversion stays lost in all of that copy's descendants.
4. A proposed route never loses an essential feature, even if that means starting again from the original.
5. If there's an acceptable route, I'm offered one, and no acceptable route is shorter.
6. A reader gets a file that they can open, and no other that they can open is more faithful.
7. Only curators say what formats, converters and features are, and no other library can add to my items.
8. An item's features are all registered, and those that are marked essential for it are among them.
9. A stored file that's damaged or missing is never sent as if it were whole.
10. An item never counts as lacking a feature that was registered after its list was saved.
11. Marking what's essential never changes which features an item has.

## Other rules
- Nothing leaves the catalog. A converter's formats are fixed, and its losses can only grow, so one that was registered wrongly, or has been improved, is made unavailable and registered again under a new name.
- A curator can change the role only of someone below them, and give roles up to their own. So only a head curator can dismiss a curator.
- A catalog name that makes its path ambiguous, such as `..` or one with a control character, gets 400 `odd_path` in place of `bad_name`. A path of over 4,096 bytes gets 414.
- An account's name can't have an @ in it, since no address is ever confirmed. Accounts are never deleted.
- An upload gets 400 `unknown_field` if its query has a field that the route doesn't take.
- An empty file is refused. The service never looks inside a file, so its format is the uploader's word.
- Uploading the same bytes twice makes two items, unless both requests have the same `idempotency-key` header.
- A file counts against the quota of whoever uploads it, even a curator's copy of a library's item. Too many bytes get 403 `over_quota`, and too many files get 507 `too_many_files`.
- An upload is judged again when it ends, so it's refused if its uploader's role was lowered or a limit was reached meanwhile.
- A download has its format's media type, except that one that a browser could run, such as HTML, is sent as text/plain. A `range` is honored only along with `if-range`.
- A download of a damaged or missing file gets 503, or breaks off if it has begun.
- A copy may name a converter that's unavailable or loses an essential feature. It needn't follow a proposed route.
- When a curator adds a loss to a converter, it applies to the copies that were already made with it, and to their descendants.
- An original whose features aren't listed is taken to have every registered feature, including those that are registered later.
- An item's list speaks only for the features that were registered when it was saved, which for an upload is when the upload ends. The item has every later one, until a curator saves a list without it. Changing a feature isn't registering it.
- In data from before features were numbered, each list speaks for every feature in that data.
- A feature that's essential for the whole collection is essential only for the items that have it, and can't be waived for one of those.
- The most faithful file is the one that has lost the fewest essential features, then the fewest features of any kind, then has been through the fewest conversions, and then is the newest.
- A route's length is the number of conversions still to be made. It may start from any file that has all the essential features, and may pass through obsolete formats, but has to end in a safe one.
- Among routes of the same length, the one from the most faithful file is proposed, and each step takes the converter that loses the fewest of the remaining features. So another route of that length may lose fewer inessential features in all.
- A page of endangered items ends early if the catalog is large: it has at most 100,000 divided by the number of formats, features and converters.
- An item's risk is that of its safest file that has all the essential features. So a safe copy that has lost one doesn't take the item off the endangered list.
