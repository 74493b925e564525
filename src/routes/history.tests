import server/scenarios { anonymous }
import /src/scenes { admin, entries, nightly, put_group, reader, sales_rule, submit, with_server }

with scenarios

test "the history's parameters combine, and `next` leads to the following page" {
  with_server(() => {
    _ = put_group("wiki", sales_rule)
    _ = put_group("crm", sales_rule)
    _ = submit("bo:sales ann:sales")
    _ = submit("bo:legal ann:sales")

    pages: List<(Text, List<Int>, Int)> = [
      ("", [1, 2, 3, 4, 5, 6], 6),
      ("after=4&limit=10000", [5, 6], 6),
      ("limit=1", [1], 1),
      ("group=crm", [1, 2, 5], 5),
      ("person=bo&limit=2", [2, 4], 4),
      ("person=bo&limit=2&after=5", [6], 6),
      ("person=bo&limit=2&after=6", [], 6),
      ("group=wiki&person=bo", [4, 6], 6),
      ("group=wiki&person=bo&after=4", [6], 6),
      ("group=nope", [], 0),
      ("person=b", [], 0),
      ("after={Int.max_value()}", [], Int.max_value()),
    ]

    for (query, seqs, next) in pages {
      expect entries(query).map(it => it.seq) == seqs
      expect reader().get("/history?{query}").int_at("next") == next
    }
  })
}

test "a bad or unknown parameter is refused, and named" {
  with_server(() => {
    for query in [
      "limit=0", "limit=10001", "limit=", "after=-1", "after=x", "after=1&after=2", "group=",
      "person=", "person=a%20b", "persn=bo", "at",
    ] {
      reply = reader().get("/history?{query}")
      expect reply.status() == 400
      expect reply.text_at("field") == query.cut('=').0
    }
  })
}

test "any role can read the history, but only with a token" {
  with_server(() => {
    for caller in [admin(), nightly(), reader()] {
      expect caller.get("/history").body.trim() == `{"entries":[],"next":0}`
    }

    expect anonymous().get("/history").status() == 401
  })
}
