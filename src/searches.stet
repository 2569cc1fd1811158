// Each engineer saves searches under names of their own.
import error
import json { Json }
import sql { Row }
import server/db { Page, Tx }
import server/http
import server/owned
import server/verbs { Verbs }
import ./access { Engineer }
import ./criteria
import ./names { Name }

pub fn add_routes(edit router: http.Router<Text>) {
  router.change("PUT /searches/:name", save_search)
  router.read("GET /searches", list_searches)
  router.change("DELETE /searches/:name", delete_search)
}

data NewSearch is Json { filter: Text, sort: Text = "" }
pub data SavedSearch is Json, Row { name: Text, filter: Text, sort: Text }

fn save_search(engineer: Engineer, edit tx: Tx, name: Name, new: NewSearch) {
  // This finds any mistake now, and not in the middle of a recall.
  _ = criteria.checked(engineer, criteria.parse_filter(new.filter), new.sort)

  tx.execute("""
    insert into {access.own_searches(engineer)} (name, "filter", sort)
    values ({name}, {new.filter}, {new.sort})
    on conflict (owner_id, name) do update set "filter" = excluded."filter", sort = excluded.sort
    """)
}

fn list_searches(engineer: Engineer, paging: owned.Wanted<100>) -> Page<SavedSearch> {
  db.page<SavedSearch>(access.own_searches(engineer), "name", paging.page())
}

fn delete_search(engineer: Engineer, edit tx: Tx, name: Name) {
  tx.must_change("delete from {access.own_searches(engineer)} where name = {name}")
}

pub fn find(engineer: Engineer, name: Name) -> SavedSearch {
  db.one<SavedSearch>("select * from {access.own_searches(engineer)} where name = {name}")
    else fail error.not_found("you have no saved search of that name")
}
