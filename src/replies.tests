// Sets up a generated collection through the real server's routes, and compares what they reply
// with the slow model.
import json
import server/scenarios { Reply, TestClient, anonymous }
import ./model { ModelFile, World, names }
import ./scenes {
  StoredBytes, clear_mark, convert, converter_body, deposit_with_copies, log_in, lose_files,
  register_feature, register_format, reinstate, repair, set_essential, stored_by, with_server,
  withdraw,
}

with scenarios

fn sorted_names(mask: Int) -> List<Text> { names(mask).keys().sorted() }

fn register_features(curator: TestClient, world: World, mask: Int) {
  for name in names(mask) {
    register_feature(curator, name, essential: names(world.essential_for_all).has(name))
  }
}

// Returns the item's path, and each file's bytes.
fn set_up(curator: TestClient, world: World) -> (Text, List<StoredBytes>) {
  for id, risk in world.risks { register_format(curator, "{id}", risk.name) }

  register_features(curator, world, 7 & ~world.later)
  (item, original) = deposit_with_copies(curator, [], "format=0")
  var body = json.object().put("essential", sorted_names(world.own_essentials() & ~world.later))
  if world.listed() is some(mask) { body = body.put("features", sorted_names(mask)) }
  expect curator.put("{item}/features", body.finish()).status() == 200
  if world.later != 0 {
    register_features(curator, world, world.later)
    set_essential(curator, item, sorted_names(world.own_essentials()))
  }

  for id, converter in world.converters {
    loses = sorted_names(converter.loses)
    described =
      converter_body("{converter.from}", "{converter.to}", loses, not converter.is_retired)
    expect curator.put("/converters/{id}", described).status() == 200
  }

  var copies = List<StoredBytes>()
  for at, file in world.files()[1..] {
    copies.push(stored_by(() => {
      expect_file(convert(curator, item, file.parent, "{file.converter}"), "", world, at + 1)
    }))
  }

  (item, original + copies)
}

// `prefix` is the path to a file or a route in the reply's JSON.
fn expect_features(reply: Reply, prefix: Str, world: World, file: ModelFile) {
  (preserves, lost) = (world.features() & ~file.lost, world.features() & file.lost)
  expect reply.json_at("{prefix}preserves") == json.encode(sorted_names(preserves))
  expect reply.json_at("{prefix}lost") == json.encode(sorted_names(lost))
}

fn expect_file(reply: Reply, prefix: Str, world: World, number: Int) {
  file = world.files()[number]
  expect reply.int_at("{prefix}number") == number
  expect reply.text_at("{prefix}format") == "{file.format}"
  expect reply.json_at("{prefix}parent") == if number == 0 { "null" } else { "{file.parent}" }
  expect reply.json_at("{prefix}damaged") == "{file.is_damaged}"
  if file.withdrawn_with is some(withdrawn) {
    expect reply.int_at("{prefix}withdrawn.file") == withdrawn
    expect reply.text_at("{prefix}withdrawn.reason") == "reason {withdrawn}"
  } else {
    expect reply.json_at("{prefix}withdrawn") == "null"
  }

  expect_features(reply, prefix, world, file)
}

fn expect_item(reply: Reply, world: World) {
  expect reply.json_at("features") == json.encode(sorted_names(world.features()))
  expect reply.json_at("essential") == json.encode(sorted_names(world.essential()))
  expect reply.int_at("files.size") == world.files().size
  for number in 0..world.files().size { expect_file(reply, "files.{number}.", world, number) }
}

fn expect_plan(reply: Reply, world: World) {
  if not world.has_route() {
    expect reply.body == `{"status":"no_route","route":null}`
    return
  }

  expect reply.text_at("status") == if world.risk() is :safe { "safe" } else { "planned" }
  steps = List.filled_by(
    reply.int_at("route.steps.size"),
    at => reply.text_at("route.steps.{at}.converter"),
  )
  for at, name in steps {
    expect reply.text_at("route.steps.{at}.from") == "{world.converter(name).from}"
    expect reply.text_at("route.steps.{at}.to") == "{world.converter(name).to}"
  }

  last_file = world.expect_best_route(reply.int_at("route.start"), steps)
  expect_features(reply, "route.", world, last_file)
}

fn expect_endangered(reply: Reply, world: World, plan: Reply) {
  if world.risk() is :safe {
    expect reply.int_at("items.size") == 0
  } else {
    expect reply.text_at("items.0.risk") == world.risk().name
    expect reply.json_at("items.0.plan") == plan.body
  }
}

fn expect_best_file(item: Str, world: World, opens: [Int]) {
  query = opens.map(format => "opens={format}").join("&")
  reply = anonymous().get("{item}/best?{query}")
  if world.most_faithful(file => opens.has(file.format)) is some(number) {
    expect reply.status() == 307 and reply.header("location") == "{item}/files/{number}"
    expect_file(reply, "", world, number)
  } else {
    expect reply.status() == 406
  }
}

fn expect_answers(cora: TestClient, item: Str, world: World) {
  expect_item(anonymous().get(item), world)

  plan = cora.get("{item}/plan")
  expect_plan(plan, world)
  expect_endangered(cora.get("/endangered"), world, plan)

  for format in 0..6 { expect_best_file(item, world, [format]) }
  expect_best_file(item, world, [1, 2, 3, 4, 5])
}

fn set_aside(cora: TestClient, item: Str, files: [StoredBytes], world: World) {
  for number in world.withdrawn() {
    expect withdraw(cora, item, number, "reason {number}").status() == 200
  }

  lose_files(item, files, world.damaged().keys())
}

// Compares them before any file is set aside, while some are, and once that's been undone.
fn expect_replies(world: World) {
  (cora, whole) = (log_in("cora"), world.with_nothing_set_aside())
  (item, files) = set_up(cora, whole)
  expect_answers(cora, item, whole)
  before = anonymous().get(item).body

  set_aside(cora, item, files, world)
  expect_answers(cora, item, world)

  for number in world.withdrawn() { expect reinstate(cora, item, number).status() == 200 }
  for number in world.damaged() { expect clear_mark(cora, item, number).status() == 200 }
  expect_answers(cora, item, whole)
  expect anonymous().get(item).body == before
}

test "the server's replies agree with the model" (world: World) {
  with_server(() => expect_replies(world))
}

test "they also agree where there are many ties to break" (world: World) {
  with_server(() => expect_replies(world.with_ties()))
}

test "they also agree after each repair" (drawn: World, decay: u8) {
  with_server(() => {
    var world = World { ..drawn, decays: [decay] + drawn.decays }
    cora = log_in("cora")
    (item, files) = set_up(cora, world.with_nothing_set_aside())
    set_aside(cora, item, files, world)
    for number in world.damaged() {
      contents: Text = if number == 0 {
        "the original"
      } else {
        "by {world.files()[number].converter}"
      }

      world = world.with_repaired(number)
      expect_item(repair(cora, item, number, contents), world)
      expect_answers(cora, item, world)
    }
  })
}
