# Aging File Format Watch

This is an HTTP service for libraries that hold files in formats that may soon be unreadable. It keeps each original with its converted copies, and plans conversions to safe formats that don't lose what matters.

Curators register formats, their risk, and converters with the features that each loses, such as layout or notes. They also say which features are *essential*. Member libraries upload originals, and copies that they've converted elsewhere, since the service converts nothing itself. An original and its copies are an *item*.

The service traces what each copy still preserves, proposes the shortest acceptable route for an endangered item, and sends a reader the most faithful file that they can open. It counts only *usable* files for that, which are those that haven't been withdrawn or marked as damaged.

**Anyone who can reach the server can read every item.** So upload nothing that's restricted.

## Running it

Build the server, and start it:

    stet build
    CURATOR_NAME=cora CURATOR_PASSWORD='a long password' tmp/main

It listens on 127.0.0.1:8080 and keeps its data in data/, unless you set `HOST`, `PORT` or `DATA`. The two settings above create the head curator, and are needed only once. Then run this in another shell. It needs curl and Python.

```sh
api=127.0.0.1:8080
field() { python3 -c "import json, sys; print(json.load(sys.stdin)['$1'])"; }

# The curator describes the formats, and says that notes must never be lost.
cora="Authorization: Bearer $(curl -s $api/login --json '{"name":"cora","password":"a long password"}' | field token)"
put() { curl -s -X PUT -H "$cora" "$api/$1" --json "$2"; echo; }
put formats/wpd '{"media_type":"application/vnd.wordperfect","risk":"obsolete"}'
put formats/rtf '{"media_type":"application/rtf","risk":"at_risk"}'
put formats/odt '{"media_type":"application/vnd.oasis.opendocument.text","risk":"safe"}'
put features/layout '{"essential":false}'
put features/notes '{"essential":true}'
put converters/quick '{"from":"wpd","to":"odt","loses":["notes"]}'
put converters/lift '{"from":"wpd","to":"rtf","loses":[]}'
put converters/modern '{"from":"rtf","to":"odt","loses":["layout"]}'

# A library joins, is admitted, and uploads an original and a hasty copy.
ann="Authorization: Bearer $(curl -s $api/join --json '{"name":"ann","password":"another password"}' | field token)"
put accounts/ann/role '{"role":"library"}'
item=$(curl -s -H "$ann" "$api/items?name=letter.wpd&format=wpd&feature=layout&feature=notes" --data-binary 'the original' | field id)
curl -s -H "$ann" "$api/items/$item/files?name=letter.odt&parent=0&converter=quick" --data-binary 'the copy'; echo

# That copy has lost the notes, so the plan starts again from the original: lift, and then modern.
curl -s -H "$ann" $api/endangered; echo

# A reader who can only open odt or pdf gets the copy.
curl -sL "$api/items/$item/best?opens=odt&opens=pdf"; echo
```

It prints each entry of the catalog as it's registered, and then Ann's account with its new role. The last three lines are the copy, the list of endangered items, and the file that the reader gets. They're shortened here:

```text
{"number":1,"name":"letter.odt","format":"odt",…,"preserves":["layout"],"lost":["notes"],"withdrawn":null,"damaged":false}
{"items":[{…,"name":"letter.wpd","risk":"obsolete","plan":{"status":"planned","route":{"start":0,"steps":[{"converter":"lift","from":"wpd","to":"rtf"},{"converter":"modern","from":"rtf","to":"odt"}],"preserves":["notes"],"lost":["layout"]}}}],"next":null}
the copy
```

## Looking after the server

- **Back up the data folder.** It has the only copy of the records and the files, and the server makes no backup by itself. You can stop the server and copy the whole folder, or use `stet deploy backup`, as its log suggests.
- **A damaged file can be brought back in two ways.** Its library can repair it, by uploading the same bytes again. Or you can restore it by hand, and have a curator clear its mark. That takes the server's own stored file, from blobs/ in a backup of the data folder. The library's file won't do, since a stored file also has checksums in it.
- **Each repair needs a new `idempotency-key`,** if it's sent with one. A repeat of an earlier key gets the earlier reply with an `x-already-done` header, and repairs nothing.
- **Check that the disk is mounted before you start.** The server starts and takes deposits even if its folder of stored files is empty. Each download of an earlier file then fails and marks it as damaged, and the new files are stored in the wrong place.
- **Watch its memory.** Items' records are kept in memory, at about 4 KB for one that lists 40 features. Once three quarters of the memory (or of `STET_MEMORY`) is in use, uploads get 507, and a withdrawal can too. One library can bring that about while inside its quota.
- **Items with no route are slow to list** if they can reach much of a large catalog. With 500 formats and 2,000 converters, 2,000 of them took 3 s, against 0.2 s when routes existed.
- **Take a backup before an upgrade.** Data from an earlier version opens as it is, but an earlier version may refuse what this one has saved.

## Routes

Whoever joins is an `applicant`, until a curator makes them a `library`. Only a `head_curator` makes anyone a `curator`. A curator may do all that a library may. Send the token from a login as a bearer token.

| Route | Who | What |
|-|-|-|
| `POST /join`, `POST /login` | anyone | `{name, password}` |
| `POST /logout` | signed in | Ends the session |
| `POST /password` | signed in | `{password, new_password}`. Answers as a login does. A wrong `password` gets 403 `bad_password`, and a new one is judged as in joining |
| `GET /accounts/:name` | curator | An account's id and role |
| `PUT /accounts/:name/role` | curator | `{role}` |
| `PUT /formats/:name` | curator | `{media_type, risk}`, where risk is `safe`, `at_risk` or `obsolete` |
| `PUT /features/:name` | curator | `{essential}`, for every item that has the feature |
| `PUT /converters/:name` | curator | `{from, to, loses}`, and `"available": false` to stop it being proposed. If `available` is left out, a registered converter stays as it was, and a new one is available. Null gets 400 |
| `GET /formats`, `/features`, `/converters` | anyone | The catalog |
| `POST /items?name=&format=&feature=` | library | Uploads the body as an original. Repeat `feature` for each that it has |
| `POST /items/:id/files?name=&parent=&converter=` | the item's library, or a curator | Uploads the body as a copy of file number `parent`. The original is 0. A library that sends a copy again after a curator has withdrawn it gets 409 `withdrawn_bytes` |
| `PUT /items/:id/files/:number` | the item's library, or a curator | Repairs a file that's marked damaged, and removes its mark. The body has to be the bytes that were first uploaded, or it gets 422 `wrong_bytes`. An unmarked file gets 409 `not_damaged`. Answers with the item |
| `PUT /items/:id/features` | curator | `{features, essential}` replaces the item's list, and what's essential for it alone. If `features` is left out or null, its features stay as they are. An essential one that it lacks gets 422 `not_a_feature` |
| `PUT /items/:id/files/:number/withdrawal` | the item's library, or a curator | `{reason}`, of 1 to 500 bytes, withdraws a copy and its descendants. Answers with the item |
| `DELETE /items/:id/files/:number/withdrawal` | the same, but only a curator if a curator withdrew it | Lifts the copy's own withdrawal. Answers with the item |
| `DELETE /items/:id/files/:number/damage` | curator | Clears the file's mark without a repair, once its stored bytes have been restored by hand. Answers with the item |
| `GET /items` | anyone | All items, oldest first |
| `GET /items/:id` | anyone | Each file, with its parent, its SHA-256, what it `preserves` and has `lost`, whether it's `damaged`, and `withdrawn`, which is null or the nearest withdrawal's `{file, by, at, reason}` |
| `GET /items/:id/files/:number` | anyone | A file's bytes, even if it isn't usable. If they're found damaged or missing, the download fails and the file is marked |
| `GET /items/:id/best?opens=` | anyone | A 307 to the most faithful usable file in those formats, which its body describes, or else 406 |
| `GET /items/:id/plan` | library | `status` is `safe`, `planned` or `no_route`, and `route` has the file to `start` from and the `steps` |
| `GET /endangered` | library | Each item that has no usable safe file with all of its essential features, and its risk and plan. The risk is `critical` if no usable file has them all |
| `GET /damaged` | library | `{id, library, name, files}` for each item that has marked files |
| `GET /healthz` | anyone | Whether the server is ready |

A list is `{items, next}`, and takes a `limit` of up to 200. Pass `next` as `from` until it's null, even after a short or empty page. `/items`, `/endangered` and `/damaged` also take `library`, which has to be an account's id, as a login returns it, or it gets 422 `unknown_library`. After that, a `from` that's neither empty nor some item's id gets 400 `bad_cursor` on those three. An error is `{error, message}`.

A curator's withdrawal keeps out only the same bytes, from the same parent and by the same converter. Other bytes, or another parent or converter, are still taken on the uploader's word. If the item already has the same copy twice, each needs its own withdrawal.

## Limits

| What | Limit |
|-|-|
| A file | 1 GiB |
| An item | 200 copies |
| An account's quota | 1 TiB, in a million files |
| A password | From 8 characters to 4,096 bytes |
| A name in the catalog | Up to 64 of a-z, 0-9, `.`, `_` and `-`, beginning with a letter or digit. Any other gets 400 `bad_name` |

## What's proved

In short, three things are proved:

- No request removes or rewrites the record of an original or a copy. Only a curator changes the catalog, and only an item's library or a curator adds, withdraws or repairs its copies.
- A feature that's lost in a conversion stays lost, and a proposed route is a shortest one that keeps every essential feature.
- The file that's chosen for a reader is the most faithful usable one that they can open.

Signing in, storing and sending the bytes, noticing damage, quotas and paging are only tested. `stet prove` checks the proofs, and `stet test --scripts` runs the tests. The rest of this page has the details.

The proofs are about the service's records, and not the bytes on disk. So a file that has decayed counts as usable, and can keep its item `safe`, until a download marks it as damaged. The proofs trust the store library, and don't show that a request finishes, or how soon.

### Every change to the saved data

These rules hold whichever route makes the change (src/state/). All but the last are also checked as each change is made.

- No request, not even a repair, removes a file's record or changes its name, format, size, SHA-256, uploader, time of upload, parent or converter.
- Nothing leaves the catalog. A converter keeps its formats, and its losses can only grow.
- Only a curator changes the catalog, marks a feature essential or changes an item's features. Only a library or a curator deposits an item, and only that item's library or a curator adds a copy. Each file names the account that added it.
- Only an item's library or a curator withdraws or reinstates its copies. A withdrawal is of a copy, and records its maker and whether they were then a curator. Only a curator lifts a curator's withdrawal.
- While a curator's withdrawal of a copy stands, no library adds one to that item with the same parent, converter, size and SHA-256.
- Only an item's library or a curator repairs its files. A repair is of a marked file, and removes the mark. Only a curator clears a mark without one.
- Every format, feature and converter that's saved in an item or a converter is registered. What's marked essential for an item is among its features, and a copy's converter leads from its parent's format to its own.
- When a feature is registered, every item gains it. Otherwise an item's features change only when a curator saves a new list for it.

### Particular changes

These say that a change does its own job, and nothing more.

- Sending `essential` without `features` replaces what's marked essential for that item, and leaves its features as they were (src/curation.stet).
- Nobody below a head curator gives a role above `library` (src/accounts.stet). The limits in package.stet keep other modules from setting an account's role. That joining makes an applicant is only tested.
- Withdrawing or reinstating a copy changes nothing in its item but that copy's own withdrawal. Withdrawing it and then reinstating it leaves the item as it was (src/withdrawals.stet).
- When a download's report of damage is saved, it marks that file and changes nothing else. A report about the bytes from before a repair marks nothing (src/damage.stet). Which downloads make a report, and that it names the bytes that they read, is only tested.
- Clearing a file's mark changes nothing else in its item (src/damage.stet).
- A repair gives its file the uploaded bytes, removes its mark, and changes nothing else in the item (src/repairs.stet). That they're stored under a new name is checked on every call.

Both groups of changes take the caller's account and role as given. Signing in is only tested, and so is whose role a curator may change. It's also only tested that a valid request is accepted, and that the change is saved to the item and file that it names.

### The answers

These say that tracing, planning and choosing a reader's file follow from the records.

- Every copy's parents lead back to its own item's original. A file has lost just what the catalog says is lost by the converters between it and the original, so a loss is in all of its descendants (src/lineage.stet). That a parent is an earlier file is checked at run time.
- Every descendant of a withdrawn copy is withdrawn, and an original never is (src/lineage.stet).
- A reply gives each file its own name, format, size, SHA-256, uploader, parent, converter and mark of damage, as they were saved, and its nearest withdrawal (src/replies.stet).
- A file's `lost` lists the item's features that it has lost, and its `preserves` lists the rest (src/replies.stet). The same goes for the file that a plan ends in (src/curation.stet).
- A proposed route starts from a usable file that has every essential feature, uses available converters that fit together and lose nothing essential, and ends in a safe format. If there's such a route, one is proposed, and none is shorter (src/planning.stet).
- Of the shortest such routes, the one that's proposed starts from the most faithful file. Where it has a choice of steps, it takes the one that loses the fewest of the remaining features. Another may still lose fewer inessential features in all.
- An item's risk is that of its safest usable file that has every essential feature, and is `critical` exactly when there's none (src/fidelity.stet). A plan's `status` is `safe` exactly when that risk is, and `no_route` exactly when there's no acceptable route.
- An item qualifies for `/endangered` exactly when its risk isn't `safe` (src/curation.stet). It qualifies for `/damaged` exactly when it has marked files, and its entry gives their numbers in order (src/damage.stet). That the pages show every item that qualifies, for all libraries or for one, is only tested.
- If a reader can open any usable file, the most faithful of those is chosen, by the whole order in NOTES.md, ties included. If they can open the original and it isn't marked, that's the one. A withdrawn or marked file is never chosen.

These proofs cover working out an answer. That the server answers about the item and file that were asked for, and sends that answer as JSON, is only tested, mostly by comparing its replies with a slow model on generated collections (src/replies.tests).

## What's only tested

Most of these are tried on the real server, with a simulated network, disk and clock. The scripts in test/ try the rest on the built program.

- A download is the bytes that were uploaded, with that file's name and media type. A stored file that's damaged or missing is never sent as if it were whole, which rests on the checksums that the store tests as it sends (src/reading.tests).
- Such a download marks its file within a second, and a reader who hangs up doesn't (src/damage.tests, test/set_aside.py). A clean stop saves every mark that's waiting. Both are tried on all the files of 100 full items (test/many_marks.py). Marks can still use a small reserve when memory is too full for uploads (test/full_memory.py). A mark waits while the disk or that reserve is full. If the server is killed first, or there's still no room as it stops, the next download makes it.
- Withdrawals and marks survive a restart, and undoing them brings back the same replies. Earlier data opens with nothing set aside (src/set_aside.tests).
- A repaired file downloads whole, and a download that began earlier doesn't mark it. A repair that's refused or breaks off changes nothing, and one that's answered survives a crash, a power loss or a full disk. Of two repairs of a file at the same time, just one is made (src/repairs.tests, test/set_aside.py).
- A repaired file counts once, against its first uploader's quota, even if that's just full (src/quotas.tests).
- A new copy can't name a withdrawn parent (src/withdrawals.tests).
- `withdrawn_bytes` comes after the quota's refusals, and uses up no `idempotency-key` (src/quotas.tests, src/withdrawn_bytes.tests).
- An acknowledged original or copy survives a crash, a power loss or a full disk, and a retry with the same `idempotency-key` adds no other (src/uploads.tests).
- Uploads at the same time are all kept. One that's under way is refused if its uploader is dismissed, its parent is withdrawn, its item gets a 200th copy or its account's quota is used up. Quotas are tested at a few bytes and files, and not at their real size.
- A list that's just been saved gives an item those features and no others, and lists from before features were numbered keep their meaning (src/features.tests).
- A converter's availability is what a curator last said it was (src/catalog_routes.tests).
- A new password ends all of the account's earlier sessions, and a refusal changes nothing. Of two changes at the same time, just one is made (src/passwords.tests).
- A catalog of 2,000 formats and 5,700 converters that no item can reach leaves the endangered list of 20,000 items the same, and at most four times as slow (test/large_catalog.py).
- Paging, the work that goes into a page, the order of lists and the codes of refusals are only tested too.

Nothing checks that a file is what its uploader says, or looks for decay in a file that nobody downloads.
