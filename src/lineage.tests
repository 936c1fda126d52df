// What a copy preserves, through the real server.
import server/scenarios
import ./scenes { admit, convert_all, deposit, register_converter, set_up_catalog, with_server }

with scenarios

test "a lost feature stays lost, even after a lossless conversion to a richer format" {
  with_server(() => {
    ann = admit(set_up_catalog(), "ann")
    item = deposit(ann, "format=wpd&feature=notes&feature=layout")
    convert_all(ann, item, [(0, "strip"), (1, "dress"), (0, "lift"), (3, "modern")])
    shown = ann.get(item)
    for number, (preserves, lost) in [
      (`["layout","notes"]`, `[]`),
      (`["layout"]`, `["notes"]`),
      (`["layout"]`, `["notes"]`),
      (`["layout","notes"]`, `[]`),
      (`["notes"]`, `["layout"]`),
    ] {
      expect shown.json_at("files.{number}.preserves") == preserves
      expect shown.json_at("files.{number}.lost") == lost
    }
  })
}

test "a loss that's discovered later shows in existing copies and their descendants" {
  with_server(() => {
    cora = set_up_catalog()
    item = deposit(cora)
    convert_all(cora, item, [(0, "lift"), (1, "modern")])
    register_converter(cora, "lift", "wpd", "rtf", ["notes"])
    shown = cora.get(item)
    expect shown.json_at("files.0.lost") == `[]` and shown.json_at("files.1.lost") == `["notes"]`
    expect shown.json_at("files.2.lost") == `["layout","notes"]`
  })
}
