// Withdrawals and damage together, as an item's files are set aside and brought back.
import json
import server/scenarios { anonymous, kill, remove_file, send_sigterm, start, wait }
import ./main
import ./scenes {
  StoredBytes, admit, before_and_after_restart, clear_mark, convert, damage_files, deposit_letter,
  deposit_with_copies, expect_download_to_fail, log_in, lose_files, marks_of, refusal,
  register_converter, reinstate, repair, set_essential, set_up_small_catalog, uploads_on_disk,
  with_server, withdraw, withdrawals_of,
}
import ./stories { Story }

with scenarios

fn Story.withdraw_a_parent(self) {
  withdrawer = @cora.get("/accounts/{@ann.name}").text_at("id")
  expect withdraw(@ann, @item, 1, "botched").status() == 200
  before_and_after_restart(() => {
    expect withdrawals_of(@item) == "- 1 1 - -"
    shown = anonymous().get(@item)
    for number in [1, 2] {
      expect shown.text_at("files.{number}.withdrawn.by") == withdrawer
      expect shown.text_at("files.{number}.withdrawn.reason") == "botched"
    }

    expect @outlook() == "at_risk: planned 3 modern" and @best("opens=odt") == 4
    expect anonymous().get("{@item}/files/2").body == "by modern"
  })
}

fn Story.be_refused(self) {
  before = @answers()
  expect refusal(withdraw(@ann, @item, 0)) == "422 is_original"
  expect refusal(withdraw(@ann, @item, 1)) == "409 already_withdrawn"
  expect withdraw(@ann, @item, 9).status() == 404
  expect withdraw(@ann, @item, 3, "").status() == 400
  expect refusal(reinstate(@ann, @item, 2)) == "409 not_withdrawn"
  expect refusal(convert(@ann, @item, 1, "modern")) == "422 withdrawn_parent"
  expect refusal(withdraw(admit(@cora, "bo"), @item, 3)) == "403 not_your_item"
  expect @answers() == before
}

fn Story.reinstate_both(self) {
  expect withdraw(@cora, @item, 2).status() == 200 and withdrawals_of(@item) == "- 1 2 - -"
  expect reinstate(@ann, @item, 1).status() == 200 and withdrawals_of(@item) == "- - 2 - -"
  expect @outlook() == "at_risk: planned 3 modern"
  expect refusal(reinstate(@ann, @item, 2)) == "403 outranked"
  expect reinstate(@cora, @item, 2).status() == 200
}

fn Story.damage_the_safe_copy(self, files: [StoredBytes]) {
  damage_files(@item, files, [2])
  before_and_after_restart(() => {
    expect marks_of(@item) == [2] and @listed_damage() == "[2]"
    expect @outlook() == "at_risk: planned 3 modern" and @best("opens=odt") == 4
  })
}

fn Story.become_critical(self, files: [StoredBytes]) {
  lose_files(@item, files, [0, 3])
  expect @listed_damage() == "[0,2,3]" and @outlook() == "at_risk: planned 1 modern"
  expect @best("opens=wpd") is none and @best("opens=wpd&opens=rtf") == 1

  expect withdraw(@ann, @item, 1).status() == 200
  expect @outlook() == "critical: no_route" and @best("opens=wpd&opens=rtf&opens=odt") == 4
}

fn Story.be_rescued(self, files: [StoredBytes]) {
  files[0].restore()
  expect anonymous().get("{@item}/files/0").body == "the original" and marks_of(@item).has(0)
  expect clear_mark(@ann, @item, 0).status() == 403
  expect clear_mark(@cora, @item, 0).status() == 200
  expect refusal(clear_mark(@cora, @item, 0)) == "409 not_damaged"
  expect @outlook() == "obsolete: planned 0 lift modern"

  added = convert(@ann, @item, 3, "modern")
  expect added.status() == 201 and added.int_at("number") == 5
  expect @outlook() == "safe: safe 5" and @listed_damage() == "[2,3]"
}

test "an item's answers follow its files as they're set aside and brought back" {
  with_server(() => {
    cora = set_up_small_catalog()
    register_converter(cora, "quick", "wpd", "odt", ["notes"])
    ann = admit(cora, "ann")
    (item, files) = deposit_with_copies(
      ann,
      [(0, "lift"), (1, "modern"), (0, "lift"), (0, "quick")],
      "format=wpd&feature=layout&feature=notes",
    )

    story = Story { cora, ann, item }
    expect story.outlook() == "safe: safe 2"
    before = story.answers()
    story.withdraw_a_parent()
    story.be_refused()
    story.reinstate_both()
    expect story.answers() == before

    story.damage_the_safe_copy(files)
    story.become_critical(files)
    story.be_rescued(files)
  })
}

test "marks from before and after an item was last saved all count, and outlast a restart" {
  with_server(() => {
    cora = set_up_small_catalog()
    ann = admit(cora, "ann")
    (item, files) = deposit_letter(ann, [(0, "lift", "one copy"), (0, "lift", "another")])
    story = Story { cora, ann, item }
    lose_files(item, files, [2])
    expect withdraw(ann, item, 1).status() == 200
    lose_files(item, files, [0])
    send_sigterm()
    start([])
    expect story.listed_damage() == "[0,2]" and story.outlook() == "critical: no_route"

    summary = json.object()
      .put("id", item.trim_prefix("/items/"))
      .put("library", cora.get("/accounts/ann").text_at("id"))
      .put("name", "letter.wpd")
      .put("format", "wpd")
      .put("copies", 2)
      .finish()
    expect ann.get("/items").json_at("items.0") == summary

    set_essential(cora, item, ["layout"])
    expect story.listed_damage() == "[0,2]"
    expect repair(ann, item, 0, "the letter").status() == 200
    kill()
    start([])
    expect story.listed_damage() == "[2]" and story.outlook() == "obsolete: no_route"
  })
}

// The server wrote this before files could be set aside, for the catalog and the item of the test
// above. Only its padding has been left out.
const earlier_data = embed "before_set_aside/"

test "data from before files could be set aside opens with none set aside" {
  // A scene can't check a real password's hash, so it's test/set_aside.py that signs in as Ann.
  settings = ["CURATOR_NAME=hedda", "CURATOR_PASSWORD=hedda password"]
  scenarios.run(main.main, settings: settings, files: earlier_data, () => {
    hedda = log_in("hedda")
    item = "/items/{hedda.get("/items").text_at("items.0.id")}"
    expect withdrawals_of(item) == "- - - - -"
    for number in 0..5 {
      expect hedda.get(item).json_at("files.{number}.damaged") == "false"
    }

    expect hedda.get("/damaged").int_at("items.size") == 0

    story = Story { cora: hedda, ann: hedda, item }
    expect story.outlook() == "safe: safe 2"
    story.withdraw_a_parent()

    before = story.answers()
    for path in uploads_on_disk() { remove_file(path) }
    expect_download_to_fail(item, 0)
    wait(1s)
    expect repair(hedda, item, 0, "the original").status() == 200 and story.answers() == before
    expect anonymous().get("{item}/files/0").body == "the original"
  })
}
