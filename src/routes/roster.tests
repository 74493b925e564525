import server/scenarios { anonymous, power_loss, start }
import /src/scenes { admin, client, nightly, put_group, reader, submit, with_server }

with scenarios

test "a roster is compared with the last one, even after a power loss" {
  with_server(() => {
    expect submit("ann:sales bo:sales cy:legal").int_at("hired") == 3
    power_loss()
    start([])
    report = submit("ann:sales bo:legal di:legal ed:legal")
    expect report.int_at("people") == 4 and report.int_at("hired") == 2
    expect report.int_at("transferred") == 1 and report.int_at("departed") == 1
  })
}

test "each part of a new job is saved, and a later group is worked out from it" {
  (job, condition) = each(
    ("legal:oslo:1", `"departments":["legal"]`),
    ("sales:lima:1", `"locations":["lima"]`),
    ("sales:oslo:2", `"min_level":2`),
  )

  with_server(() => {
    _ = submit("ann:sales:oslo:1 bo:sales:oslo:1")
    for transferred in [1, 0] {
      expect submit("ann:{job} bo:sales:oslo:1").int_at("transferred") == transferred
    }

    expect put_group("crm", `{"name":"moved",` + condition + "}").json_at("joined") == `["ann"]`
  })
}

const ann = `{"people":[{"id":"ann","department":" SALES ","location":"oslo","level":1}]}`

test "case and spacing don't make a transfer" {
  with_server(() => {
    _ = submit("ann:Sales")
    expect nightly().put("/roster", ann).int_at("transferred") == 0
  })
}

test "a roster with one bad entry is refused whole" {
  with_server(() => {
    expect submit("ann:sales bo:sales ann:legal").text_at("field") == "people[2].id"
    expect submit("ann:sales bo:").text_at("field") == "people[1].department"
    expect submit("ann:sales a/b:sales").text_at("field") == "people[1].id"
    expect nightly().put("/roster", `{}`).status() == 400
    expect submit("ann:sales").int_at("hired") == 1
  })
}

test "only the nightly job or an administrator submits a roster" {
  with_server(() => {
    expect anonymous().put("/roster", ann).status() == 401
    expect client("stranger").put("/roster", ann).status() == 401
    expect reader().put("/roster", ann).status() == 403
    expect admin().put("/roster", ann).status() == 200
  })
}
