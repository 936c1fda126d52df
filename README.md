# Aging File Format Watch

An HTTP preservation store. Curators register formats, their risk, and converters with the features that each loses. Member libraries upload originals, and copies that they've converted elsewhere. The service traces what each copy still preserves, proposes the shortest acceptable route for an endangered item, and sends a reader the most faithful file that they can open.

**Anyone who can reach the server can read every item.** NOTES.md has that and the other open questions.

## Running it

    stet build
    CURATOR_NAME=cora CURATOR_PASSWORD='a long password' tmp/main

It listens on 127.0.0.1:8080 and keeps its data in data/, unless you set `HOST`, `PORT` or `DATA`. The two settings above create the head curator, and are needed only once. Then, in another shell:

```sh
api=127.0.0.1:8080
field() { python3 -c "import json, sys; print(json.load(sys.stdin)['$1'])"; }

# The curator describes the formats, and says that notes must never be lost.
cora="Authorization: Bearer $(curl -s $api/login --json '{"name":"cora","password":"a long password"}' | field token)"
put() { curl -s -X PUT -H "$cora" "$api/$1" --json "$2"; echo; }
put formats/wpd '{"media_type":"application/vnd.wordperfect","risk":"obsolete"}'
put formats/rtf '{"media_type":"application/rtf","risk":"at_risk"}'
put formats/odt '{"media_type":"application/vnd.oasis.opendocument.text","risk":"safe"}'
put features/layout '{"essential":false}'
put features/notes '{"essential":true}'
put converters/quick '{"from":"wpd","to":"odt","loses":["notes"]}'
put converters/lift '{"from":"wpd","to":"rtf","loses":[]}'
put converters/modernize '{"from":"rtf","to":"odt","loses":["layout"]}'

# A library joins, is admitted, and uploads an original and a hasty copy.
ann="Authorization: Bearer $(curl -s $api/join --json '{"name":"ann","password":"another password"}' | field token)"
put accounts/ann/role '{"role":"library"}'
item=$(curl -s -H "$ann" "$api/items?name=letter.wpd&format=wpd&feature=layout&feature=notes" --data-binary 'the original' | field id)
curl -s -H "$ann" "$api/items/$item/files?name=letter.odt&parent=0&converter=quick" --data-binary 'the copy'; echo

# That copy has lost the notes, so the plan starts again from the original: lift, and then modernize.
curl -s -H "$ann" $api/endangered; echo

# A reader who can only open odt or pdf gets the copy.
curl -sL "$api/items/$item/best?opens=odt&opens=pdf"; echo
```

## Routes

Whoever joins is an `applicant`, until a curator makes them a `library` or a `curator`. A curator may do all that a library may. Send the token from a login as a bearer token.

| Route | Who | What |
|-|-|-|
| `POST /join`, `POST /login` | anyone | `{name, password}` |
| `POST /logout` | signed in | Ends the session |
| `GET /accounts/:name` | curator | An account's id and role |
| `PUT /accounts/:name/role` | curator | `{role}` |
| `PUT /formats/:name` | curator | `{media_type, risk}`, where risk is `safe`, `at_risk` or `obsolete` |
| `PUT /features/:name` | curator | `{essential}`, for every item that has the feature |
| `PUT /converters/:name` | curator | `{from, to, loses}`, and `"available": false` to stop it being proposed |
| `GET /formats`, `/features`, `/converters` | anyone | The catalog |
| `POST /items?name=&format=&feature=` | library | Uploads the body as an original. Repeat `feature` for each that it has |
| `POST /items/:id/files?name=&parent=&converter=` | the item's library, or a curator | Uploads the body as a copy of file number `parent`. The original is 0 |
| `PUT /items/:id/features` | curator | `{features, essential}` replaces both of the item's lists. Without `features`, it has them all |
| `GET /items` | anyone | All items, oldest first |
| `GET /items/:id` | anyone | Each file, with its parent, its SHA-256, and what it `preserves` and has `lost` |
| `GET /items/:id/files/:number` | anyone | A file's bytes |
| `GET /items/:id/best?opens=` | anyone | A 307 to the most faithful file in those formats, which its body describes, or else 406 |
| `GET /items/:id/plan` | library | `status` is `safe`, `planned` or `no_route`, and `route` has the file to `start` from and the `steps` |
| `GET /endangered` | library | Each item that has no safe file with all of its essential features, and its plan |
| `GET /healthz` | anyone | Whether the server is ready |

A list is `{items, next}`, and takes a `limit` of up to 200. Pass `next` as `from` until it's null, even after an empty page. `/items` and `/endangered` also take `library`, an account's id. An error is `{error, message}`.

Names in the catalog are up to 64 of a-z, 0-9, `.`, `_` and `-`. A file may be 1 GiB, an item may have 200 copies, and an account may store 1 TiB in a million files.

## What's proved

These are about the calls that return, and take the store library's word for what it does.

- No request replaces or removes the record of an original or of a copy, and every copy's parents lead back to its own item's original (src/state.stet, src/lineage.stet).
- A file is traced as having lost just what the conversions between it and the original lose, so a loss is in all of its descendants. No request takes a loss off a converter.
- A proposed route starts from a file that has every essential feature, uses available converters that fit together and lose none, and ends in a safe format. If there's such a route, one is proposed, and none is shorter (src/planning.stet).
- An item counts as safe exactly when one of its files is in a safe format and has every essential feature (src/fidelity.stet).
- If a reader can open any file, one that they can open is chosen. No other that they can open has lost fewer essential features, or as few of those and fewer in all. If they can open the original, that's the one.

**Checked on every change,** and tested: who may change the catalog, deposit an item, add a copy or change an item's features, and that a copy's parent is an earlier file whose format its converter reads.

**Only tested:** that the replies show those answers, and that downloads are the bytes that were uploaded; ties between files or routes; telling `at_risk` items from `obsolete` ones; paging; accounts and roles; uploads at the same time; and that an acknowledged original survives a crash, a power loss or a full disk. Routes and readers' files are also compared with a slow model.

Nothing checks that a file is what its uploader says, or rereads stored files to look for decay.
