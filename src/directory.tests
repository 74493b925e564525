// Runs generated histories on the server and on a plain model of one group, and compares them. The
// model shares no code with the server.
import server/scenarios { Reply, kill, start, wait }
import ./scenes { admin, grant_for, put_group, reader, submit, with_server }

type Desk = sales | legal | support | gone
type Who = Int where 0 <= it <= 3
type Quarters = Int where 0 <= it <= 4

type Action =
  | send_roster([Desk; 4])
  | move_one(Who, Desk)
  | edit_policy(admits_legal: Bool, threshold: Quarters)
  | confirm_hold_of(Who)
  | grant(Who)
  | end_handover(Who)
  | next_day
  | crash

type Actions = List<Action> where 8 <= it.size <= 16

// Times are in days, and a support lasts while today is before its end.
data Employee {
  desk: Desk = :sales,
  has_rule: Bool = true,
  admitted_at: Desk = :sales,
  owed_until: Int = 0,
  is_held: Bool = false,
  hold: Text = "",
  handover_end: Int = 0,
  exception_end: Int = 0,
}

data Model {
  staff: List<Employee> = List.filled(4, Employee {}),
  admits_legal: Bool = false,
  threshold: Int,
  today: Int = 0,
}

fn Employee.let_go(edit self) {
  is_transfer = @has_rule and @desk != :gone and @desk != @admitted_at
  @handover_end = if is_transfer { @owed_until } else { 0 }
  @has_rule = false
  @is_held = false
}

// The reply is read only for the id that the server gave a new hold.
fn Model.review(edit self, threshold: Int, reply: Reply, hold_path: Str) {
  var staying = 0, leaving = List<Int>()
  for who in 0..4 {
    edit person = @staff[who]
    in_handover = @today < person.handover_end
    if person.desk == :sales or (person.desk == :legal and @admits_legal) {
      if person.has_rule or in_handover { staying += 1 }
      person.has_rule = true
      person.admitted_at = person.desk
      person.handover_end = 0
      person.is_held = false
    } else if person.has_rule or (in_handover and person.desk == :gone) {
      leaving.push(who)
    } else {
      person.is_held = false
    }
  }

  for who in leaving {
    edit person = @staff[who]
    if person.is_held { continue }
    person.owed_until = if person.desk == person.admitted_at { 0 } else { @today + 2 }
    if leaving.size > (staying + leaving.size) * threshold / 4 {
      person.is_held = true
      person.hold = reply.text_at(hold_path)
    } else {
      person.let_go()
    }
  }
}

fn Model.send_roster(edit self) {
  var entries = List<Text>()
  for who, person in @staff {
    if person.desk != :gone { entries.push("p{who}:{person.desk.name}") }
  }

  @review(@threshold, submit(entries.join(" ")), "groups.0.hold")

  // Every roster is sent twice.
  before = reader().get("/groups/crm/members").body
  expect submit(entries.reversed().join(" ")).int_at("groups.size") == 0
  expect reader().get("/groups/crm/members").body == before
}

fn put_policy(admits_legal: Bool, threshold: Int) -> Reply {
  legal_rule = if admits_legal { `,{"name":"legal","departments":["legal"]}` } else { "" }
  put_group("crm", "{scenes.sales_rule}{legal_rule}", percent: 25 * threshold)
}

fn Model.act(edit self, action: Action) {
  match action {
    :send_roster(desks) => {
      for who, desk in desks { @staff[who].desk = desk }
      @send_roster()
    }
    :move_one(who, desk) => {
      @staff[who].desk = desk
      @send_roster()
    }
    :edit_policy(admits_legal, threshold) => {
      @admits_legal = admits_legal
      @review(min(@threshold, threshold), put_policy(admits_legal, threshold), "hold")
      @threshold = threshold
    }
    :confirm_hold_of(who) => {
      hold = copy @staff[who].hold  // It may be out of date.
      if hold == "" { return }
      var status = 404
      for edit person in @staff {
        if person.is_held and person.hold == hold {
          person.let_go()
          status = 200
        }
      }

      expect admin().post("/groups/crm/holds/{hold}/confirm", "").status() == status
    }
    :grant(who) => {
      _ = grant_for(24h, "crm", "p{who}")
      @staff[who].exception_end = @today + 1
    }
    :end_handover(who) => {
      status = if @today < @staff[who].handover_end { 204 } else { 404 }
      expect admin().delete("/groups/crm/handovers/p{who}").status() == status
      @staff[who].handover_end = 0
    }
    :next_day => {
      wait(24h)
      @today += 1
    }
    :crash => {
      kill()
      start([])
    }
  }

  for edit person in @staff {
    if not person.has_rule and person.handover_end <= @today { person.is_held = false }
  }
}

fn Model.expect_same_members(self) {
  for who, person in @staff {
    kinds = [
      ("rule", person.has_rule),
      ("handover", @today < person.handover_end),
      ("exception", @today < person.exception_end),
    ]

    reply = reader().get("/groups/crm/members/p{who}")
    expect reply.status() == if kinds.any(kind => kind.1) { 200 } else { 404 }
    for (kind, is_there) in kinds {
      expect reply.body.contains("\"kind\":\"{kind}\"") == is_there
    }

    expect reply.body.contains(`"hold":`) == person.is_held
  }
}

test "the server agrees with a plain model" (threshold: Quarters, actions: Actions) with scenarios {
  set_time_limit(120s)
  with_server(() => {
    var model = Model { threshold }
    _ = put_policy(false, threshold)
    model.send_roster()
    for action in actions {
      model.act(action)
      model.expect_same_members()
    }
  })
}
