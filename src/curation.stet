// The routes for looking after items.
import error
import json { Json }
import server/http { Request, Response, Staff }
import server/verbs { Verbs }
import ./access { Library }
import ./catalog { Catalog }
import ./features { has_feature, is_essential }
import ./fidelity { ItemRisk }
import ./item { Item }
import ./lineage { would_lose }
import ./listing { Pager, WantedItems }
import ./paging { Page }
import ./planning { Route }
import ./replies
import ./state { State, database }

pub fn add_routes(edit router: http.Router<Text>) {
  router.write("PUT /items/:id/features", set_features)
  router.read("GET /items/:id/plan", show_plan)
  router.read("GET /endangered", list_endangered)
}

// ## Features

data FeaturesBody is Json { features: List<Text>?, essential: List<Text> }

// The item as it is once a curator has sent this for it.
fn curated(catalog: Catalog, item: Item, body: FeaturesBody) -> Item {
  claim if succeeds and body.features is none {
    every feature: Text {
      has_feature(catalog, result, feature) == has_feature(catalog, item, feature)
    }
  }

  claim if succeeds {
    every feature: Text {
      result.marked_essential.has(feature) == body.essential.has(feature)
    }
  }

  claim if succeeds and result.features is some(listed) {
    result.marked_essential.all(name => {
      listed.has(name)
        or (catalog.features.get(name) is some(row) and row.number > result.listed_through)
    })
  }

  var next = Item { ..item, marked_essential: Set.of(body.essential) }
  catalog.check_features(next.marked_essential)
  if body.features is some(names) {
    listed = Set.of(names)
    catalog.check_features(listed)
    next.features = listed
    next.listed_through = catalog.features.size()
  }

  if not Set.of(features.all_of(catalog, next)).has_all(next.marked_essential) {
    fail error.new(422, "An essential feature has to be one of the item's.", code: "not_a_feature")
  }

  next
}

fn set_features(curator: Staff<Text>, request: Request, id: Str, body: FeaturesBody) -> Response {
  database.write(request, curator, (state, tx) => {
    access.check_curator(tx)
    item = curated(state.catalog, state.item(id), body)
    state.put_item(id, item)
    http.json_of(200, replies.item(state.catalog, id, item))
  })
}

// ## Plans

type PlanStatus = safe | planned | no_route

data StepReply { converter: Text, from: Text, to: Text }

// `preserves` and `lost` are those of the file that the route ends in.
data RouteReply { start: Int, steps: List<StepReply>, preserves: List<Text>, lost: List<Text> }

data PlanReply { status: PlanStatus, route: RouteReply? }
PlanReply is Json { writes_null = true }

// `rows_read` is how much of the catalog its search took.
data Plan { reply: PlanReply, rows_read: Int }

spec fn describes_step(reply: StepReply, catalog: Catalog, name: Text) -> Bool {
  catalog.converters.row(name) is some(converter)
    and reply.converter == name
    and reply.from == converter.from
    and reply.to == converter.to
}

spec fn describes_route(reply: RouteReply, catalog: Catalog, item: Item, route: Route) -> Bool {
  reply.start == route.start
    and reply.steps.size == route.steps.size
    and (every at, step in reply.steps { describes_step(step, catalog, route.steps[at]) })
    and every feature: Text {
      reply.lost.has(feature)
          == (has_feature(catalog, item, feature)
            and would_lose(catalog, item, route.start, route.steps, feature))
        and reply.preserves.has(feature)
          == (has_feature(catalog, item, feature)
            and not would_lose(catalog, item, route.start, route.steps, feature))
    }
}

fn plan_for(catalog: Catalog, item: Item) -> Plan {
  claim if planning.shortest_route(catalog, item).route is some(route) {
    result.reply.route is some(shown) and describes_route(shown, catalog, item, route)
  } else {
    result.reply.route is none
  }

  claim (result.reply.status is :no_route) == (result.reply.route is none)
  claim (result.reply.status is :safe) == fidelity.has_complete_file(catalog, item, :safe)

  // Nobody is told to give up while there's a way, or to lose something essential.
  claim every route: Route {
    if planning.is_acceptable(catalog, item, route) { result.reply.status is not :no_route }
  }

  claim every feature: Text {
    if result.reply.route is some(shown) and is_essential(catalog, item, feature) {
      not shown.lost.has(feature)
    }
  }

  // A complete file in a safe format is a route with no steps, so no other can be the shortest.
  prove every start in 0..=item.copies.size {
    if fidelity.is_usable_file(item, start)
        and fidelity.keeps_essentials(catalog, item, start)
        and catalog.formats.row(item.file(start).format)?.risk == :safe {
      planning.is_acceptable(catalog, item, Route { start, steps: [] })
    }
  }

  search = planning.shortest_route(catalog, item)
  rows_read = search.rows_read
  route = search.route
    else return Plan { reply: PlanReply { status: :no_route, route: none }, rows_read }

  var lost = copy lineage.losses(catalog, item)[route.start], steps = List<StepReply>()
  for done, name in route.steps {
    invariant every feature: Text {
      lost.has(feature) == would_lose(catalog, item, route.start, route.steps[..done], feature)
    }

    converter = catalog.converter(name)
    lost.add_all(converter.loses)
    steps.push(StepReply { converter: name, from: converter.from, to: converter.to })
  }

  item_features = features.all_of(catalog, item)
  reply = PlanReply {
    status: if steps.is_empty() { :safe } else { :planned },
    route: RouteReply {
      start: route.start,
      steps,
      preserves: item_features.filter(feature => not lost.has(feature)),
      lost: item_features.filter(feature => lost.has(feature)),
    },
  }

  Plan { reply, rows_read }
}

fn show_plan(_: Library, request: Request, id: Str) -> PlanReply {
  database.read(request, state => plan_for(state.catalog, state.item(id)).reply)
}

// ## Endangered items

data Endangered is Json { id: Text, library: Text, name: Text, risk: ItemRisk, plan: PlanReply }

fn feature_count(catalog: Catalog) -> Int { max(catalog.features.size(), 1) }

// If it makes a plan, it adds the rows of the catalog that it read for that to `rows_searched`.
fn endangered_entry(catalog: Catalog, id: Str, item: Item, edit rows_searched: Int) -> Endangered? {
  // An item is left off the list only if it's safe, and not because nothing can be done for it.
  claim (result is none) == fidelity.has_complete_file(catalog, item, :safe)
  claim if result is some(entry) {
    entry.id == id
      and entry.risk is not :safe
      and (entry.risk is :at_risk) == fidelity.has_complete_file(catalog, item, :at_risk)
      and (entry.risk is :critical) == fidelity.lacks_complete_file(catalog, item)
      and (entry.risk is not :critical or entry.plan.status is :no_route)
  }

  risk = fidelity.risk(catalog, item)
  if risk is :safe { return none }
  Plan { reply: plan, rows_read } = plan_for(catalog, item)
  rows_searched += rows_read + feature_count(catalog)
  Endangered { id, library: item.library(), name: item.original.name, risk, plan }
}

// A plan may search all that its item can reach in the catalog, and tracing a file goes over every
// feature. So pages get shorter as those grow, or they'd run out of time.
const rows_searched_per_page = 100_000
const features_traced_per_page = 1_000_000

fn endangered_page(state: State, wanted: WantedItems) -> Page<Endangered> {
  max_files =
    (features_traced_per_page / feature_count(state.catalog)).clamp(1, listing.files_per_page)
  var pager = Pager<Endangered>(state, wanted, max_files), rows_searched = 0
  while rows_searched < rows_searched_per_page {
    (id, item) = pager.next_item(state) else break
    pager.add(endangered_entry(state.catalog, id, item, edit rows_searched) else continue)
  }

  pager.finish()
}

fn list_endangered(_: Library, request: Request, wanted: WantedItems) -> Page<Endangered> {
  wanted.check_library()
  database.read(request, state => endangered_page(state, wanted))
}
