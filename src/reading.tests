// Downloads of files that have been damaged on the server's disk.
import server/scenarios {
  TestClient, anonymous, kill, read_file_bytes, remove_file, start, write_file,
}
import ./scenes { set_up_catalog, upload, uploads_on_disk, with_server }

with scenarios

// `on_disk` is what the store wrote at `path`, which includes its checksums.
data Stored { url: Text, path: Text, on_disk: List<u8> }

fn store_original(library: TestClient, contents: Str) -> Stored {
  earlier = uploads_on_disk()
  id = upload(library, "/items?name=a&format=wpd", contents).text_at("id")
  path = uploads_on_disk().first_where(path => not earlier.has(path)) else panic("it was stored")
  on_disk = read_file_bytes(path) else panic("it was listed")
  Stored { url: "/items/{id}/files/0", path, on_disk }
}

fn Stored.flip_bit(self, at: Int) {
  var damaged = copy @on_disk
  damaged[at] ^= 1
  write_file(@path, damaged)
}

fn Stored.is_refused(self) -> Bool { anonymous().get(@url).status() == 503 }

test "a file is refused if any of its bytes has changed, or if it's cut short anywhere" {
  with_server(() => {
    file = store_original(set_up_catalog(), "Dear Ann")
    for at in 0..file.on_disk.size {
      file.flip_bit(at)
      expect file.is_refused()
      write_file(file.path, file.on_disk[..at])
      expect file.is_refused()
    }
  })
}

test "a file that's missing or overwritten is refused until it's put back" {
  with_server(() => {
    cora = set_up_catalog()
    (file, other) = (store_original(cora, "Dear Ann"), store_original(cora, "Dear Bob"))
    expect anonymous().get(file.url).body == "Dear Ann"
    match each("missing", "zeroed", "mixed up") {
      "missing" => remove_file(file.path)
      "zeroed" => write_file(file.path, List.filled(file.on_disk.size, u8(0)))
      else => write_file(file.path, other.on_disk)
    }

    expect file.is_refused()
    kill()
    start([])
    expect file.is_refused() and anonymous().get(other.url).body == "Dear Bob"

    write_file(file.path, file.on_disk)
    expect anonymous().get(file.url).body == "Dear Ann"
  })
}

test "a long download breaks off if it meets damage, and can't be resumed over it" {
  with_server(() => {
    contents = "0123456789".repeat(60_000)
    file = store_original(set_up_catalog(), contents)
    resumer = anonymous()
      .with_header("if-range", anonymous().get(file.url).header("etag"))
      .with_header("range", "bytes=599000-")
    expect resumer.get(file.url).body == contents[599_000..]

    file.flip_bit(599_500)
    expect anonymous().get(file.url).end is :truncated
    expect resumer.get(file.url).status() == 503
  })
}
