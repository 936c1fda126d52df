// The routes for looking after items.
import error
import json { Json }
import server/http { Request, Response, Staff }
import server/verbs { Verbs }
import ./replies
import ./state { database }

pub fn add_routes(edit router: http.Router<Text>) {
  router.write("PUT /items/:id/features", set_features)
}

data FeaturesBody is Json { features: List<Text>?, essential: List<Text> }

fn set_features(curator: Staff<Text>, request: Request, id: Str, body: FeaturesBody) -> Response {
  features = body.features.map(names => Set.of(names))
  essential = Set.of(body.essential)
  database.write(request, curator, (state, _) => {
    var item = state.item(id)
    state.catalog.check_features(essential)
    if features is some(listed) {
      state.catalog.check_features(listed)
      if not listed.has_all(essential) {
        fail error.new(
          422,
          "An essential feature has to be one of the item's.",
          code: "not_a_feature",
        )
      }
    }

    item.features = features
    item.marked_essential = essential
    state.items.put(id, item)
    http.json_of(200, replies.item(state.catalog, id, item))
  })
}
