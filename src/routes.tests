// Plays generated actions on the server and on a plain model of NOTES.md, and compares them. The
// model shares no sums with the server, so don't merge the two.
import calls { Seen }
import extra/data_table { Query }
import server/scenarios { kill, start, TestClient, wait }
import ../share/parts { cover, element, is_reached, Part, PartId, probe, small_list }
import ../share/ruling { Ruling, Status }
import ../share/values { Euros }
import ./account { signed_in }
import ./claims { PartVersion }
import ./desk { Desk, limescale }
import ./machines { change_part }
import ./main { play }

table Firm | code: Str | title: Str | cents_per_hour: Int {
  berg     | "BER"     | "Berg"     | 7_200
  rossi    | "ROS"     | "Rossi"    | 5_000
}

// There are few of each thing, so that actions often meet.
table Plate | typed: Str | machine: Int {
  first     | "A-100"    | 1
  retyped   | "a 100"    | 1
  second    | "A-200"    | 2
}

table Pick | id: PartId {
  lid      | cover
  heater   | element
  sensor   | probe
}

// A pair that names the same part twice ticks just that one.
type Picks = (Pick, Pick)

// A `u8` chooses one of the claims so far.
type Action =
  | send(Firm, Plate, Picks)
  | correct(Firm, u8, Picks)
  | withdraw(Firm, u8)
  | rule(u8, Pick, is_approved: Bool)
  | approve_rest(u8)
  | settle(u8)
  | reprice(Pick)
  | next_month
  | crash

type Actions = List<Action> where it.size <= 24

data PlainClaim {
  id: Text,
  firm: Firm,
  machine: Int,
  replaced: List<PartId>,
  listed: List<Part>,
  approvals: Map<PartId, Bool> = Map(),
  status: Status = :waiting,
  month: Int? = none,
  sent_in: Int,  // The model's months each have one day.
  corrections: Int = 0,
}

data PlainDesk { listed: List<Part> = small_list(), claims: List<PlainClaim> = [], month: Int = 3 }

// Returns the minutes, and the cents for parts and for labor.
fn PlainClaim.amounts(self) -> (Int, Int, Int) {
  paid = @replaced.filter(id => @status is not :withdrawn and @approvals.get(id) != false)
  var minutes = 0, for_parts = 0
  for step in @listed {
    if paid.any(id => is_reached(@listed, id, step.id)) { minutes += step.details.minutes }
    if paid.has(step.id) { for_parts += step.details.price.units }
  }

  (minutes, for_parts, (minutes * @firm.cents_per_hour + 30) / 60)
}

fn PlainClaim.total(self) -> Euros { Euros.units(@amounts().1 + @amounts().2) }

fn ticks(picks: Picks) -> List<PartId> {
  Pick.all.filter(it => it == picks.0 or it == picks.1).map(it => it.id)
}

// Returns whether the action is allowed.
fn PlainDesk.play(edit self, action: Action) -> Bool {
  match action {
    :send(firm, plate, picks) => {
      own = @claims.filter(it => it.firm == firm)
      if own.any(it => it.machine == plate.machine and it.status is not :withdrawn) { return false }
      if own.count(it => it.sent_in == @month) == 200 { return false }
      id = "{firm.code}-{(own.size + 1).zero_pad(4)}"
      @claims.push(PlainClaim {
        id,
        firm,
        machine: plate.machine,
        replaced: ticks(picks),
        listed: @listed,
        sent_in: @month,
      })
    }
    :correct(firm, which, picks) => {
      edit chosen = @claims[@index(which)]
      if chosen.firm != firm or chosen.status is not :waiting { return false }
      is_repriced = @listed.any(step => {
        not chosen.listed.has(step) and chosen.replaced.any(id => is_reached(@listed, id, step.id))
      })

      if chosen.replaced == ticks(picks) and not is_repriced { return true }
      if chosen.corrections == 20 { return false }
      chosen.corrections += 1
      chosen.replaced = ticks(picks)
      chosen.listed = @listed
    }
    :withdraw(firm, which) => {
      edit chosen = @claims[@index(which)]
      if chosen.firm != firm or chosen.status is not :waiting { return false }
      chosen.status = :withdrawn
    }
    :rule(which, pick, is_approved) => {
      edit chosen = @claims[@index(which)]
      if chosen.status is :settled | :withdrawn or not chosen.replaced.has(pick.id) { return false }
      chosen.approvals[pick.id] = is_approved
      chosen.status = :in_review
    }
    :approve_rest(which) => {
      edit chosen = @claims[@index(which)]
      if chosen.status is :settled | :withdrawn { return false }
      for id in chosen.replaced { _ = chosen.approvals.get_or_insert(id, true) }
      chosen.status = :in_review
    }
    :settle(which) => {
      edit chosen = @claims[@index(which)]
      if chosen.status is not :in_review or chosen.approvals.size < chosen.replaced.size {
        return false
      }

      chosen.status = :settled
      chosen.month = @month
    }
    :reprice(pick) => for edit part in @listed {
      if part.id == pick.id {
        part.details.price += 1.01
        part.details.minutes += 1
      }
    }
    :next_month => @month = min(@month + 1, last_month)
    :crash => {}
  }

  true
}

const last_month = 5

fn PlainDesk.index(self, which: u8) -> Int { Int(which) % @claims.size }
fn PlainDesk.id(self, which: u8) -> Text { @claims[@index(which)].id }

fn person_at(desk: Desk, firm: Firm) -> TestClient {
  if firm is :rossi { desk.ann } else { desk.bo }
}

// Fails if the server refuses the action. `model` is as it was before.
fn play_on_server(edit desk: Desk, model: PlainDesk, action: Action) {
  match action {
    :send(firm, plate, picks) => _ = desk.send(person_at(desk, firm), ticks(picks), plate.typed)
    :correct(firm, which, picks) =>
      _ = person_at(desk, firm).send(desk.correction(model.id(which), ticks(picks)))
    :withdraw(firm, which) =>
      person_at(desk, firm).send(Server.filing.withdraw(desk.seen(model.id(which))))
    :rule(which, pick, is_approved) => {
      versions = desk.shown(model.id(which)).part_versions
      seen = versions.first_where(it => it.part == pick.id)
        else PartVersion { ..versions[0], part: pick.id, ruling: none }
      given = if is_approved { Ruling.approved } else { limescale }
      desk.ida.send(Server.assessing.rule(Seen.of(seen), given))
    }
    :approve_rest(which) => desk.ida.send(Server.assessing.approve_rest(desk.seen(model.id(which))))
    :settle(which) => desk.ida.send(Server.assessing.settle(desk.seen(model.id(which))))
    :reprice(pick) => change_part(desk.ida, desk.machine, pick.id, it => {
      it.price += 1.01
      it.minutes += 1
    })
    :next_month => if model.month < last_month {
      kill()
      wait(24h * if model.month == 4 { 30 } else { 31 })
      start([])
      desk = Desk { ..desk, ida: signed_in("ida"), ann: signed_in("ann"), bo: signed_in("bo") }
    }
    :crash => {
      kill()
      start([])
    }
  }
}

fn compare_claims(person: TestClient, visible: [PlainClaim]) {
  listed = person.send(Server.claim_list.page(:everything, Query { sort: "id", page_size: 50 }))
  expect listed.rows.map(row => (copy row.id, row.status, row.amount))
    == visible.map(it => (copy it.id, it.status, it.total()))
  expect person.send(Server.claim_list.backlog()).amount
    == visible.filter(it => it.status is :waiting | :in_review).sum(it => it.total())
}

fn compare_spreadsheet(person: TestClient, visible: [PlainClaim], month: Int) {
  expected = visible.filter(it => it.month == month).map(it => {
    (minutes, for_parts, for_labor) = it.amounts()
    amounts = "{minutes},{Euros.units(for_parts)},{Euros.units(for_labor)},{it.total()}"
    "{it.firm.title},{it.id},Bar Roma,2027-0{month}-01,{amounts}"
  })

  expect person.get("/payments/2027-0{month}/csv").body.lines()[1..].map(line => Text(line))
    == expected
}

fn agrees_with_model(actions: [Action]) {
  var desk = Desk(), model = PlainDesk {}
  opening: List<Action> = [
    :send(:rossi, :first, (:heater, :sensor)),
    :send(:berg, :first, (:lid, :sensor)),
  ]

  // Whatever is still open at the end gets settled, so that the spreadsheets have rows.
  closing =
    List.filled_by(8, at => u8(at)).flat_map(at => [Action.approve_rest(at), Action.settle(at)])
  for action in opening + actions + closing {
    var is_accepted = true
    play_on_server(edit desk, model, action) catch e {
      expect e.kind is :invalid | :forbidden | :not_found
      is_accepted = false
    }

    expect is_accepted == model.play(action)
    compare_claims(desk.ida, model.claims.sorted_by(it => it.id[..]))
  }

  everything = model.claims.sorted_by(it => it.id[..])
  for month in 2..=last_month { compare_spreadsheet(desk.ida, everything, month) }
  for firm in Firm.all {
    own = everything.filter(it => it.firm == firm)
    compare_claims(person_at(desk, firm), own)
    for month in 2..=last_month { compare_spreadsheet(person_at(desk, firm), own, month) }
  }
}

test "the server agrees with a plain model" (actions: Actions) with scenarios {
  set_time_limit(5m)
  play(() => agrees_with_model(actions))
}

test "it agrees about claims that are repriced, ruled on and settled in different months"
    with scenarios {
  set_time_limit(2m)
  play(() => agrees_with_model([
    :rule(0, :heater, false),
    :reprice(:lid),
    :correct(:berg, 1, (:heater, :heater)),
    :approve_rest(1),
    :settle(1),
    :send(:rossi, :retyped, (:lid, :lid)),
    :send(:rossi, :second, (:lid, :lid)),
    :withdraw(:rossi, 2),
    :send(:rossi, :second, (:lid, :heater)),
    :approve_rest(0),
    :next_month,
    :settle(0),
    :rule(0, :heater, true),
    :crash,
    :next_month,
  ]))
}

test "it agrees about what counts as a correction, at the limit" (actions: Actions) with scenarios {
  set_time_limit(5m)
  used_up = List.filled_by(19, n => {
    Action.correct(
      :rossi,
      0,
      if n % 2 == 0 { (Pick.lid, Pick.lid) } else { (Pick.lid, Pick.sensor) },
    )
  })

  play(() => agrees_with_model(used_up + actions))
}
