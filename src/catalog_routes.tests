// A converter's availability, through the real server.
import json
import server/scenarios { kill, start }
import ./scenes {
  admit, convert, deposit, register_converter, register_feature, register_format, set_up_catalog,
  with_server,
}

with scenarios

// The first is registered already, and the second isn't.
type Name = lift | new
type Said = nothing | null | available(Bool)
data Put { name: Name, said: Said, adds_loss: Bool, is_by_library: Bool }
type Action = put(Put) | use(Name) | change_format | restart

fn Put.body(self, loses: [Text]) -> Text {
  available: Text = match @said {
    :nothing => ""
    :null => `,"available":null`
    :available(value) => ",\"available\":{value}"
  }

  "\{\"from\":\"wpd\",\"to\":\"rtf\",\"loses\":{json.encode(loses)}{available}}"
}

test "a converter's availability is what a curator last said, or true if none has" (
  actions: List<Action>,
) {
  with_server(() => {
    cora = set_up_catalog()
    ann = admit(cora, "ann")
    item = deposit(ann)
    register_converter(cora, "lift", "wpd", "rtf", [], available: false)
    var expected = Map.of_pairs([(Name.lift, false)]), loses = List<Text>()
    for at, action in actions {
      match action {
        :put(put) => {
          if put.adds_loss {
            register_feature(cora, "{at}", essential: false)
            loses.push("{at}")
          }

          sender = if put.is_by_library { ann } else { cora }
          status = sender.put("/converters/{put.name.name}", put.body(loses)).status()
          expect status
            == if put.is_by_library { 403 } else if put.said is :null { 400 } else { 200 }
          if status == 200 {
            edit is_available = expected.get_or_insert(put.name, true)
            if put.said is :available(value) { is_available = value }
          }
        }
        :use(name) => { _ = convert(ann, item, 0, name.name) }
        :change_format => { register_format(cora, "rtf", "safe") }
        :restart => {
          kill()
          start([])
        }
      }

      listed = json.decode<Page<ConverterReply>>(cora.get("/converters").body).items
      for name in Name.all {
        expect listed.first_where(shown => shown.name == name.name)?.available == expected.get(name)
      }
    }
  })
}
