import server/scenarios { Reply }
import ./main { add_term, join_team, join_translators, log_in, submit_texts, with_server }

with scenarios

// Returns one field of each item on a page.
fn listed(page: Reply, list: Str, field: Str) -> List<Text> {
  List.filled_by(page.int_at("{list}.size"), at => page.text_at("{list}.{at}.{field}"))
}

test "each list is paged from its last reply's next, 1 to 200 items at a time" {
  with_server(() => {
    (admin, ann, tim) = (log_in("admin"), join_team("ann", "tax"), join_translators("tim"))
    for (name, text) in [("a", "One"), ("b", "Two"), ("c", "Three")] {
      _ = submit_texts(ann, [("key", text)], ["fr"], "/teams/tax/catalogs/{name}")
      add_term(name.repeat(3), ["mot"])
    }

    for (reader, path, list, field, items) in [
      (ann, "/teams/tax/catalogs", "catalogs", "name", ["a", "b", "c"]),
      (tim, "/languages/fr/jobs", "jobs", "text", ["One", "Two", "Three"]),
      (tim, "/languages/fr/glossary", "terms", "term", ["aaa", "bbb", "ccc"]),
      (admin, "/people", "people", "name", ["admin", "ann", "tim"]),
    ] {
      first = reader.get("{path}?limit=2")
      expect listed(first, list, field) == [items[0], items[1]]

      last = reader.get("{path}?limit=2&from={first.text_at("next").percent_encode()}")
      expect listed(last, list, field) == [items[2]] and last.json_at("next") == "null"
      if list == "jobs" {
        expect first.int_at("total") == 3 and last.int_at("total") == 3
      }

      for (limit, status) in [(200, 200), (0, 400), (201, 400)] {
        expect reader.get("{path}?limit={limit}").status() == status
      }
    }
  })
}
