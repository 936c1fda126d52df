// Serving readers, through the real server.
import json
import server/scenarios { TestClient, anonymous, kill, remove_file, start, write_file }
import ./scenes {
  StoredBytes, admit, best_file, convert_all, deposit, deposit_letter, lose_files, repair,
  set_essential, set_up_catalog, set_up_small_catalog, stored_by, upload, with_server,
}

with scenarios

// ## Choosing a reader's file

test "a reader is sent to the most faithful file that they can open" {
  with_server(() => {
    cora = set_up_catalog()
    item = deposit(cora)
    convert_all(cora, item, [
      (0, "strip"),
      (1, "dress"),
      (0, "lift"),
      (3, "modern"),
      (4, "flatten"),
    ])
    expect best_file(item, "opens=rtf&opens=wpd") == 0
    expect best_file(item, "opens=odt&opens=rtf") == 3
    expect best_file(item, "opens=txt&opens=odt&opens=unheard-of") == 4

    // Both txt files have lost two features, and file 1 went through fewer conversions.
    expect best_file(item, "opens=txt") == 1

    var browser = anonymous().with_cookies()
    expect browser.get("{item}/best?opens=odt").body == "by modern"
    expect anonymous().get("{item}/best?opens=pdf").status() == 406
    expect anonymous().get("{item}/best").status() == 400
    expect anonymous().get("/items/none/best?opens=txt").status() == 404
  })
}

test "an essential feature outweighs the others, and a reader is told what's lost" {
  with_server(() => {
    cora = set_up_catalog()
    item = deposit(cora)
    convert_all(cora, item, [(0, "strip"), (0, "lift"), (2, "modern")])
    set_essential(cora, item, ["layout"])
    expect best_file(item, "opens=odt&opens=txt") == 1

    last_resort = anonymous().get("{item}/best?opens=odt")
    expect last_resort.status() == 307 and last_resort.header("location") == "{item}/files/3"
    expect last_resort.json_at("lost") == `["layout"]`
  })
}

test "uploading the same conversion again supersedes the earlier copy" {
  with_server(() => {
    cora = set_up_catalog()
    item = deposit(cora)
    convert_all(cora, item, [(0, "strip"), (0, "strip")])
    expect best_file(item, "opens=txt") == 2
  })
}

// ## Downloads

test "a download is a sandboxed attachment, and some media types are sent as others" {
  with_server(() => {
    cora = set_up_small_catalog()
    (item, _) = deposit_letter(admit(cora, "ann"), [])
    for (media_type, sent_as) in [
      ("text/html", "text/plain"),
      ("multipart/related", "application/octet-stream"),
      ("image/svg+xml", "image/svg+xml"),
      ("application/xml", "application/xml"),
    ] {
      body = json.object().put("media_type", media_type).put("risk", "obsolete").finish()
      expect cora.put("/formats/wpd", body).status() == 200
      download = anonymous().get("{item}/files/0")
      expect download.header("content-type") == sent_as and download.body == "the letter"
      expect download.header("content-disposition").starts_with("attachment;")
      expect download.header("content-security-policy").starts_with("sandbox")
    }
  })
}

test "a range is sent only if the request has the file's ETag, which a repair changes" {
  with_server(() => {
    ann = admit(set_up_small_catalog(), "ann")
    (item, files) = deposit_letter(ann, [])
    (url, reader) = ("{item}/files/0", anonymous().with_header("range", "bytes=4-"))
    whole = reader.get(url)
    expect whole.status() == 200 and whole.body == "the letter"

    resumer = reader.with_header("if-range", whole.header("etag"))
    rest = resumer.get(url)
    expect rest.status() == 206 and rest.body == "letter"

    lose_files(item, files, [0])
    expect repair(ann, item, 0, "the letter").status() == 200
    afresh = resumer.get(url)
    expect afresh.status() == 200 and afresh.body == "the letter"
  })
}

// ## Downloads of files that have been damaged on the server's disk

data Stored { url: Text, bytes: StoredBytes }

fn store_original(library: TestClient, contents: Str) -> Stored {
  var id = ""
  bytes = stored_by(() => {
    id = upload(library, "/items?name=a&format=wpd", contents).text_at("id")
  })

  Stored { url: "/items/{id}/files/0", bytes }
}

fn Stored.is_refused(self) -> Bool { anonymous().get(@url).status() == 503 }

test "a file is refused if any of its bytes has changed, or if it's cut short anywhere" {
  with_server(() => {
    file = store_original(set_up_catalog(), "Dear Ann")
    for at in 0..file.bytes.on_disk.size {
      file.bytes.flip_bit(at)
      expect file.is_refused()
      write_file(file.bytes.path, file.bytes.on_disk[..at])
      expect file.is_refused()
    }
  })
}

test "a file that's missing or overwritten is refused until it's put back" {
  with_server(() => {
    cora = set_up_catalog()
    (file, other) = (store_original(cora, "Dear Ann"), store_original(cora, "Dear Bob"))
    expect anonymous().get(file.url).body == "Dear Ann"
    match each("missing", "zeroed", "mixed up") {
      "missing" => remove_file(file.bytes.path)
      "zeroed" => write_file(file.bytes.path, List.filled(file.bytes.on_disk.size, u8(0)))
      else => write_file(file.bytes.path, other.bytes.on_disk)
    }

    expect file.is_refused()
    kill()
    start([])
    expect file.is_refused() and anonymous().get(other.url).body == "Dear Bob"

    write_file(file.bytes.path, file.bytes.on_disk)
    expect anonymous().get(file.url).body == "Dear Ann"
  })
}

test "a long download breaks off if it meets damage, and can't be resumed over it" {
  with_server(() => {
    contents = "0123456789".repeat(60_000)
    file = store_original(set_up_catalog(), contents)
    resumer = anonymous()
      .with_header("if-range", anonymous().get(file.url).header("etag"))
      .with_header("range", "bytes=599000-")
    expect resumer.get(file.url).body == contents[599_000..]

    file.bytes.flip_bit(599_500)
    expect anonymous().get(file.url).end is :truncated
    expect resumer.get(file.url).status() == 503
  })
}
