// Runs generated histories on the server and on a plain model of two groups, and compares every
// report and every read. The model shares no code with the server.
import json { Json }
import server/scenarios { Reply, kill, start, wait }
import ./scenes {
  admin, confirm, entries, grant_for, list_at, put_group, reader, submit, with_server,
}
import ./history { Cause, Change, Entry }

type Department = sales | legal
type Location = oslo | lima
type Level = Int where 1 <= it <= 2
data Desk is Json { department: Department = :sales, location: Location = :oslo, level: Level = 1 }

table Condition | json: Str {
  sales         | `"departments":["sales"]`
  oslo          | `"locations":["oslo"]`
  junior        | `"max_level":1`
  narrow        | `"departments":["sales"],"locations":["oslo"],"max_level":1`
  senior        | `"min_level":2`
}

fn Desk.meets(self, condition: Condition) -> Bool {
  match condition {
    :sales => @department == :sales
    :oslo => @location == :oslo
    :junior => @level == 1
    :narrow => self == Desk {}
    :senior => @level == 2
  }
}

type Who = Int where 0 <= it <= 3
type Which = crm | wiki
type Days = Int where 0 <= it <= 3
type Quarters = Int where 0 <= it <= 4
data Settings { rule: Condition, second_rule: Condition?, handover: Days, threshold: Quarters }

type Move = stay | change_department | change_location | change_level | leave_or_return

type Action =
  | send_roster([Move; 4])
  | move_one(Who, Move)
  | take_off(Who)
  | edit_policy(Which, Settings)
  | confirm_hold_of(Which, Who)
  | confirm_all
  | grant(Which, Who)
  | revoke(Which, Who)
  | end_handover(Which, Who)
  | next_day
  | crash

type Actions = List<Action> where 12 <= it.size <= 20

data Employee { desk: Desk = Desk {}, has_left: Bool = false }

// One person's place in one group. Times are in days, and a support lasts while today is before its
// end.
data Seat {
  has_rule: Bool = false,
  rules: List<Text> = [],
  admitted_at: Desk = Desk {},
  owed_until: Int = 0,
  is_held: Bool = false,
  hold: Text = "",
  handover_end: Int = 0,
  aside_rules: List<Text> = [],  // of a handover that an edit interrupted
  aside_end: Int = 0,
  exception_end: Int = 0,
}

data Team {
  name: Text,
  settings: Settings,
  seats: List<Seat> = List.filled(4, Seat {}),
  used_holds: Set<Text> = Set(),
}

data Model { began: Moment, staff: List<Employee>, teams: List<Team>, today: Int = 0 }

fn Employee.make(edit self, move: Move) {
  match move {
    :stay => {}
    :change_department => @desk.department = if @desk.department == :sales {
      :legal
    } else {
      :sales
    }
    :change_location => @desk.location = if @desk.location == :oslo { :lima } else { :oslo }
    :change_level => @desk.level = 3 - @desk.level
    :leave_or_return => @has_left = not @has_left
  }
}

fn Settings.rules(self) -> List<Condition> {
  Condition.all.filter(rule => rule == @rule or rule == @second_rule)
}

fn Seat.let_go(edit self, person: Employee, today: Int) {
  is_transfer = @has_rule and not person.has_left and person.desk != @admitted_at
  @handover_end = if is_transfer and today < @owed_until { @owed_until } else { 0 }
  if not person.has_left and @handover_end < @aside_end {
    @handover_end = @aside_end
    @rules = @aside_rules
  }

  @aside_end = 0
  @has_rule = false
  @is_held = false
}

data Report is Json {
  group: Text,
  joined: List<Text> = [],
  left: List<Text> = [],
  handed_over: List<Text> = [],
  restored: List<Text> = [],
  held: List<Text> = [],
  hold: Text? = none,
}

fn Report.add_let_go(edit self, who: Int, seat: Seat, today: Int) {
  if today < seat.handover_end {
    @handed_over.push("p{who}")
  } else if seat.exception_end <= today {
    @left.push("p{who}")
  }
}

// `new_hold` is the id that the server gave, which is all that the model takes from it.
fn Team.review(
  edit self,
  staff: [Employee],
  today: Int,
  threshold: Int,
  new_hold: Text?,
  is_edit: Bool = false,
) -> Report {
  if new_hold is some(hold) { expect @used_holds.add(hold) }

  var report = Report { group: @name }, staying = 0, leaving = List<Int>()
  for who, person in staff {
    rules = @settings.rules().filter(rule => not person.has_left and person.desk.meets(rule))
    edit seat = @seats[who]
    in_handover = today < seat.handover_end
    if not rules.is_empty() {
      if seat.is_held or in_handover { report.restored.push("p{who}") }
      if seat.has_rule or in_handover {
        staying += 1
      } else if seat.exception_end <= today {
        report.joined.push("p{who}")
      }

      if is_edit and (seat.is_held or in_handover) {
        if seat.is_held { seat.let_go(person, today) }
        seat.aside_rules = seat.rules
        seat.aside_end = seat.handover_end
      }

      seat.has_rule = true
      seat.rules = rules.map(rule => copy rule.name)
      seat.admitted_at = person.desk
      seat.handover_end = 0
      seat.is_held = false
    } else if seat.has_rule or (in_handover and person.has_left) {
      leaving.push(who)
    } else if seat.is_held {
      seat.is_held = false
      report.restored.push("p{who}")
    }
  }

  for who in leaving {
    edit seat = @seats[who]
    if seat.is_held { continue }
    is_by_edit = not staff[who].has_left and staff[who].desk == seat.admitted_at
    seat.owed_until = if is_by_edit { 0 } else { today + @settings.handover }
    if leaving.size > (staying + leaving.size) * threshold / 4 {
      seat.is_held = true
      seat.hold = new_hold else "a new id"
      report.held.push("p{who}")
      report.hold = seat.hold
    } else {
      seat.let_go(staff[who], today)
      report.add_let_go(who, seat, today)
    }
  }

  report
}

fn Model.send_roster(edit self, moves: [Move]) {
  var entries = List<Text>()
  for who, move in moves {
    @staff[who].make(move)
    Employee { desk, has_left } = @staff[who]
    if not has_left {
      entries.push("p{who}:{desk.department.name}:{desk.location.name}:{desk.level}")
    }
  }

  reports = json.decode<List<Report>>(submit(entries.join(" ")).json_at("groups"))
  for edit team in @teams {
    report = copy reports.first_where(it => it.group == team.name) else Report { group: team.name }
    expect report == team.review(@staff, @today, team.settings.threshold, report.hold)
  }

  // Every roster is sent twice.
  before = member_lists()
  expect submit(entries.reversed().join(" ")).int_at("groups.size") == 0
  expect member_lists() == before
}

// A departure touches only that person's seat.
fn Team.take_off(edit self, who: Int, person: Employee, today: Int, new_hold: Text?) -> Report {
  if new_hold is some(hold) { expect @used_holds.add(hold) }

  others = @seats[..who] + @seats[who + 1..]
  staying = others.count(it => it.has_rule and not it.is_held)
  leaving = others.count(it => it.is_held) + 1

  var report = Report { group: @name }
  edit seat = @seats[who]
  if seat.is_held or not (seat.has_rule or today < seat.handover_end) { return report }
  seat.owed_until = 0
  if leaving > (staying + leaving) * @settings.threshold / 4 {
    seat.is_held = true
    seat.hold = new_hold else "a new id"
    report.held.push("p{who}")
    report.hold = seat.hold
  } else {
    seat.let_go(person, today)
    report.add_let_go(who, seat, today)
  }

  report
}

fn Model.take_off(edit self, who: Int) {
  reply = scenes.take_off("p{who}")
  expect reply.status() == if @staff[who].has_left { 404 } else { 200 }
  if @staff[who].has_left { return }

  @staff[who].has_left = true
  expect reply.int_at("people") == @staff.count(it => not it.has_left)
  reports = json.decode<List<Report>>(reply.json_at("groups"))
  for edit team in @teams {
    report = copy reports.first_where(it => it.group == team.name) else Report { group: team.name }
    expect report == team.take_off(who, @staff[who], @today, report.hold)
  }
}

fn member_lists() -> List<Text> {
  Which.all.map(which => copy reader().get("/groups/{which.name}/members").body)
}

fn put_policy(name: Str, settings: Settings) -> Reply {
  rules = settings.rules().map(rule => "\{\"name\":\"{rule.name}\",{rule.json}}")
  put_group(name, rules.join(","), 24 * settings.handover, 25 * settings.threshold)
}

// The hold may be out of date.
fn Team.confirm_hold_of(edit self, one: Int, staff: [Employee], today: Int) {
  hold = copy @seats[one].hold
  if hold == "" { return }
  var report = Report { group: @name }, status = 404
  for who, person in staff {
    edit seat = @seats[who]
    if seat.is_held and seat.hold == hold {
      seat.let_go(person, today)
      report.add_let_go(who, seat, today)
      status = 200
    }
  }

  reply = confirm(@name, hold)
  expect reply.status() == status
  if status == 200 { expect json.decode<Report>(reply.body) == report }
}

fn Model.act(edit self, action: Action) {
  match action {
    :send_roster(moves) => @send_roster(moves)
    :move_one(who, move) =>
      @send_roster(List.filled_by(4, i => if i == who { move } else { :stay }))
    :take_off(who) => @take_off(who)
    :edit_policy(which, settings) => {
      edit team = @teams[Int(which)]
      threshold = min(team.settings.threshold, settings.threshold)
      team.settings = settings
      report = json.decode<Report>(put_policy(team.name, settings).body)
      expect report == team.review(@staff, @today, threshold, report.hold, is_edit: true)
    }
    :confirm_hold_of(which, who) => @teams[Int(which)].confirm_hold_of(who, @staff, @today)
    :confirm_all => for edit team in @teams {
      for who in 0..4 {
        if team.seats[who].is_held { team.confirm_hold_of(who, @staff, @today) }
      }
    }
    :grant(which, who) => {
      _ = grant_for(24h, which.name, "p{who}")
      @teams[Int(which)].seats[who].exception_end = @today + 1
    }
    :revoke(which, who) => {
      edit seat = @teams[Int(which)].seats[who]
      status = if @today < seat.exception_end { 204 } else { 404 }
      expect admin().delete("/groups/{which.name}/exceptions/p{who}").status() == status
      seat.exception_end = 0
    }
    :end_handover(which, who) => {
      edit seat = @teams[Int(which)].seats[who]
      status = if @today < seat.handover_end { 204 } else { 404 }
      expect admin().delete("/groups/{which.name}/handovers/p{who}").status() == status
      seat.handover_end = 0
    }
    :next_day => {
      wait(24h)
      @today += 1
    }
    :crash => {
      kill()
      start([])
    }
  }

  for edit team in @teams {
    for edit seat in team.seats {
      if not seat.has_rule and seat.handover_end <= @today { seat.is_held = false }
    }
  }
}

// A support as it's shown, but with its end as a day.
data Reason { kind: Text, rules: List<Text> = [], end: Int? = none, hold: Text? = none }
data ShownSupport is Json { kind: Text, rules: List<Text> = [], until: Moment?, hold: Text? }

fn Seat.reasons(self, today: Int) -> List<Reason> {
  hold: Text? = if @is_held { @hold } else { none }
  var found = List<Reason>()
  if @has_rule { found.push(Reason { kind: "rule", rules: @rules, hold }) }
  found.push(Reason { kind: "handover", rules: @rules, end: @handover_end, hold })
  found.push(Reason { kind: "exception", end: @exception_end })
  found.filter(reason => today < (reason.end else today + 1))
}

// Reads a list of members or of memberships, each of which is named by its field `name`.
fn Model.reasons_in(self, reply: Reply, list: Str, name: Str) -> List<(Text, List<Reason>)> {
  List.filled_by(reply.int_at("{list}.size"), i => {
    (reply.text_at("{list}.{i}.{name}"), @reasons_from(reply.json_at("{list}.{i}.supports")))
  })
}

fn Model.reasons_from(self, supports: Str) -> List<Reason> {
  json.decode<List<ShownSupport>>(supports).map(it => {
    end = it.until.map(until => (until - @began).seconds() / 24h.seconds())
    Reason { kind: it.kind, rules: it.rules, end, hold: it.hold }
  })
}

fn Action.cause(self) -> Cause {
  match self {
    :send_roster(_) | :move_one(_, _) => :roster
    :take_off(_) => :departure
    :edit_policy(_, _) => :edit
    :confirm_hold_of(_, _) | :confirm_all => :confirm
    :grant(_, _) => :grant
    :revoke(_, _) => :revoke
    :end_handover(_, _) => :end_handover
    :next_day | :crash => :expiry
  }
}

// A system that copies the groups by following the history.
data Follower { seen: List<Entry> = [], supports: Map<(Text, Text), Text> = Map() }

fn Follower.follow(edit self, cause: Cause) {
  for entry in entries("after={@seen.size}") {
    was = copy @supports.get((entry.group, entry.person)) else "[]"
    now = json.encode(entry.supports)
    change: Change = if was == "[]" { :joined } else if now == "[]" { :left } else { :changed }
    expect was != now and entry.change == change and entry.cause == cause
    expect entry.seq == @seen.size + 1 and (@seen.last()?.at else entry.at) <= entry.at
    @supports[(entry.group, entry.person)] = now
    @seen.push(entry)
  }
}

fn Model.expect_same_history(self, follower: Follower) {
  for team in @teams {
    members = List.filled_by(4, who => ("p{who}", team.seats[who].reasons(@today)))
    for (person, reasons) in members {
      expect @reasons_from(follower.supports.get((team.name, person)) else "[]") == reasons
    }

    replayed = @reasons_in(list_at(team.name, Clock.now()), "members", "person")
    expect replayed == members.filter(it => not it.1.is_empty())
  }
}

fn Model.expect_same_members(self) {
  for team in @teams {
    members = List.filled_by(4, who => ("p{who}", team.seats[who].reasons(@today)))
    listed = reader().get("/groups/{team.name}/members")
    expect @reasons_in(listed, "members", "person") == members.filter(it => not it.1.is_empty())

    for who, (person, reasons) in members {
      reply = reader().get("/groups/{team.name}/members/{person}")
      expect reply.status() == if reasons.is_empty() { 404 } else { 200 }
      if reasons.is_empty() { continue }
      expect reply.json_at("on_roster") == "{not @staff[who].has_left}"
      expect listed.body.contains(reply.body.trim())
    }
  }
}

fn Model.expect_same_people(self) {
  for who, person in @staff {
    memberships = @teams
      .map(team => (copy team.name, team.seats[who].reasons(@today)))
      .filter(it => not it.1.is_empty())

    reply = reader().get("/people/p{who}")
    if person.has_left and memberships.is_empty() {
      expect reply.status() == 404
    } else {
      expect @reasons_in(reply, "memberships", "group") == memberships
      expect reply.json_at("job") == if person.has_left { "null" } else { json.encode(person.desk) }
    }
  }
}

data ShownHold is Json { group: Text, hold: Text, people: List<Text> }

fn Model.expect_same_holds(self) {
  var holds = Map<(Text, Text), List<Text>>()
  for team in @teams {
    for who, seat in team.seats {
      if seat.is_held {
        holds.get_or_insert((team.name, seat.hold), []).push("p{who}")
      }
    }
  }

  shown = json.decode<List<ShownHold>>(reader().get("/holds").json_at("holds"))
  expect shown.size == holds.size
  for it in shown { expect holds.get((it.group, it.hold)) == it.people }
}

test "the server agrees with a plain model" (crm: Settings, wiki: Settings, actions: Actions)
    with scenarios {
  set_time_limit(120s)
  with_server(() => {
    var model = Model {
      began: Clock.now(),
      staff: List.filled(4, Employee {}),
      teams: [Team { name: "crm", settings: crm }, Team { name: "wiki", settings: wiki }],
    }

    for team in model.teams { _ = put_policy(team.name, team.settings) }
    model.act(:move_one(0, :stay))
    var follower = Follower {}
    follower.follow(:roster)
    for action in actions {
      model.act(action)
      follower.follow(action.cause())
      model.expect_same_history(follower)
      model.expect_same_members()
      model.expect_same_people()
      model.expect_same_holds()
    }

    expect entries() == follower.seen
    expect entries("group=wiki&person=p1")
      == follower.seen.filter(it => it.group == "wiki" and it.person == "p1")
  })
}
