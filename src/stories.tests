// Helpers for the tests that follow one item through many steps.
import server/scenarios { TestClient, anonymous }
import ./scenes { plan }

// `item` is the only one, and `ann` is its library.
pub data Story { cora: TestClient, ann: TestClient, item: Text }

// The item's risk, and then its plan.
pub fn Story.outlook(self) -> Text {
  list = @ann.get("/endangered")
  risk = if list.int_at("items.size") == 0 { "safe" } else { list.text_at("items.0.risk") }
  "{risk}: {plan(@ann, @item)}"
}

pub fn Story.best(self, opens: Str) -> Int? {
  reply = anonymous().get("{@item}/best?{opens}")
  if reply.status() == 406 { none } else { reply.int_at("number") }
}

pub fn Story.listed_damage(self) -> Text { @ann.get("/damaged").json_at("items.0.files") }

pub fn Story.answers(self) -> List<Text> {
  about_item = ["", "/plan", "/best?opens=wpd", "/best?opens=rtf", "/best?opens=odt"]
  about_item.map(path => @ann.get("{@item}{path}").body)
    + ["/items", "/endangered", "/damaged"].map(path => @ann.get(path).body)
}
