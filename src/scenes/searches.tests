import json
import keys { FakeKeys }
import server/scenarios
import ./lists { ids_in }
import ./steps { hired, save_search, with_results }

with scenarios
with Keys, KeyChecks = FakeKeys.with_keys([("DATABASE_URL", "".bytes)])

test "a saved search is run, narrowed, replaced and deleted" {
  with_results(root => {
    expect save_search(root, "mine", `spindle = "s2" or id = 1`, sort: "-id") == 204
    expect ids_in(root.get("/results?saved=mine")) == [5, 4, 2, 1]
    expect ids_in(root.get("/results?saved=mine&sort=id&filter=id%3E1")) == [2, 4, 5]

    expect save_search(root, "mine", `verdict = "failed"`) == 204
    expect ids_in(root.get("/results?saved=mine")) == [2]
    expect root.get("/searches").int_at("items.size") == 1

    expect root.delete("/searches/mine").status() == 204
    expect root.get("/results?saved=mine").status() == 404
  })
}

test "a search with a mistake isn't saved" {
  with_results(root => {
    expect save_search(root, "mine", `jiont = "hub"`) == 400
      and save_search(root, "mine", "", sort: "torque") == 400
    expect root.get("/searches").int_at("items.size") == 0
  })
}

test "each engineer's searches are their own" {
  with_results(root => {
    quinn = hired(root, "quinn", "quality_engineer")
    _ = save_search(root, "mine", "id = 1")
    expect quinn.get("/results?saved=mine").status() == 404
    expect quinn.delete("/searches/mine").status() == 404

    expect save_search(quinn, "mine", "id = 2") == 204
    expect ids_in(root.get("/results?saved=mine")) == [1]
  })
}
