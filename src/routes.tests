// Plays generated actions on the server and on a plain model of its rules, and compares them. The
// model shares no sums with the server, so don't merge the two.
import calls { CallError, ExportCall, Seen }
import extra/data_table { Query }
import server/scenarios { kill, start, TestClient, wait }
import ../share/parts { cover, element, is_reached, Part, PartDetails, PartId, probe, small_list }
import ../share/ruling { Ruling, Status }
import ../share/values { Euros }
import ../share/visit { Visit }
import ./account { signed_in }
import ./claims { PartVersion }
import ./desk { Desk, limescale, opening }
import ./machines { change_part, put_on, take_off }
import ./main { play }
import ./pages { sheet_rows }
import ./on_record
import ./people { id_of, moving }
import ./saved_claim { day, sample_visit }

table Firm | code: Str | title: Str | cents_per_hour: Int {
  berg     | "BER"     | "Berg"     | 7_200
  rossi    | "ROS"     | "Rossi"    | 5_000
}

// There are few of each thing, so that actions often meet.
table Plate | typed: Str | machine: Int | installed_in: Int | visited_on: Str {
  first     | "A-100"    | 1            | 2026              | "2027-02-25"
  retyped   | "a 100"    | 1            | 2025              | "2027-02-25"
  revisited | "A100"     | 1            | 2024              | "2027-02-26"
  second    | "A-200"    | 2            | 2023              | "2027-02-25"
}

table Pick | id: PartId {
  lid      | cover
  heater   | element
  sensor   | probe
}

// A pair that names the same part twice ticks just that one.
type Picks = (Pick, Pick)

// A `u8` chooses one of the claims and adjustments so far. With no Firm, it's the assessor who
// acts.
type Action =
  | send(Firm, Plate, Picks)
  | correct(Firm, u8, Picks)
  | withdraw(Firm?, u8)
  | adjust(Firm?, u8, Picks)
  | change_sides(Firm, u8, adjusts: Picks?)  // Its person, as an assessor, adjusts or withdraws.
  | rule(u8, Pick, is_approved: Bool)
  | approve_rest(u8)
  | settle(u8)
  | reprice(Pick)
  | add_back(Pick)  // It's removed from the list and added back, and so is whatever is behind it.
  | next_month
  | crash

type Actions = List<Action> where it.size <= 24

data PlainClaim {
  id: Text,
  firm: Firm,
  plate: Plate,
  replaced: List<PartId>,
  listed: List<Part>,
  approvals: Map<PartId, Bool> = Map(),
  status: Status = :waiting,
  month: Int? = none,
  settled_for: (Int, Int, Int) = (0, 0, 0),
  sent_in: Int,  // The model's months each have one day.
  corrections: Int = 0,
  adjusts: Text? = none,
  is_assessors: Bool = false,
  has_added_back_step: Bool = false,  // since it was sent or corrected
}

data PlainDesk { listed: List<Part> = small_list(), claims: List<PlainClaim> = [], month: Int = 3 }

// The claim and its settled adjustments, in order, up to the one that's named.
fn PlainDesk.settled_before(self, claim_id: Str, id: Str) -> List<PlainClaim> {
  end = @claims.find_where(it => it.id == id) else @claims.size
  @claims[..end].filter(it => (it.adjusts else it.id) == claim_id and it.status is :settled)
}

fn latest_approval(settled: [PlainClaim], id: PartId) -> Bool? {
  (try settled.last_where(it => it.replaced.has(id))).approvals.get(id)
}

// Returns the minutes, and the cents for parts and for labor.
fn PlainDesk.amounts(self, it: PlainClaim) -> (Int, Int, Int) {
  if it.status is :withdrawn { return (0, 0, 0) }
  earlier = @settled_before(it.adjusts else it.id, it.id)
  paid = Pick.all.map(pick => pick.id).filter(id => {
    stands = latest_approval(earlier, id) == true
    if it.replaced.has(id) { it.approvals.get(id) else (not stands) } else { stands }
  })

  var left = it.worth(paid)
  for other in earlier {
    (minutes, for_parts, for_labor) = other.settled_for
    left = (left.0 - minutes, left.1 - for_parts, left.2 - for_labor)
  }

  left
}

fn PlainClaim.worth(self, paid: [PartId]) -> (Int, Int, Int) {
  var minutes = 0, for_parts = 0
  for step in @listed {
    if paid.any(id => is_reached(@listed, id, step.id)) { minutes += step.details.minutes }
    if paid.has(step.id) { for_parts += step.details.price.units }
  }

  (minutes, for_parts, (minutes * @firm.cents_per_hour + 30) / 60)
}

fn PlainDesk.total(self, it: PlainClaim) -> Euros { Euros.units(@amounts(it).1 + @amounts(it).2) }

fn ticks(picks: Picks) -> List<PartId> {
  Pick.all.filter(it => it == picks.0 or it == picks.1).map(it => it.id)
}

// Returns whether the action is allowed.
fn PlainDesk.play(edit self, action: Action) -> Bool {
  match action {
    :send(firm, plate, picks) => {
      own = @claims.filter(it => it.firm == firm and it.adjusts is none)
      same_day =
        own.filter(it => it.plate.visited_on == plate.visited_on and it.status is not :withdrawn)
      if same_day.any(it => it.plate.machine == plate.machine) { return false }
      if own.count(it => it.sent_in == @month) == 200 { return false }
      id = "{firm.code}-{(own.size + 1).zero_pad(4)}"
      @claims.push(PlainClaim {
        id,
        firm,
        plate,
        replaced: ticks(picks),
        listed: @listed,
        sent_in: @month,
      })
    }
    :correct(firm, which, picks) => {
      edit chosen = @claims[@index(which)]
      if chosen.firm != firm or chosen.status is not :waiting { return false }
      if chosen.adjusts is not none { return false }
      is_repriced = @listed.any(step => {
        not chosen.listed.has(step) and chosen.replaced.any(id => is_reached(@listed, id, step.id))
      })

      is_relisted = is_repriced or chosen.has_added_back_step
      if chosen.replaced == ticks(picks) and not is_relisted { return true }
      if chosen.corrections == 20 { return false }
      chosen.corrections += 1
      chosen.replaced = ticks(picks)
      chosen.listed = @listed
      chosen.has_added_back_step = false
    }
    :withdraw(firm, which) => {
      edit chosen = @claims[@index(which)]
      is_theirs = if chosen.is_assessors { firm is none } else { firm == chosen.firm }
      if not is_theirs or chosen.status is not :waiting { return false }
      chosen.status = :withdrawn
    }
    :adjust(firm, which, picks) => return @adjust(firm, copy @claims[@index(which)], ticks(picks))
    :change_sides(firm, which, adjusts) => {
      // A firm has one person, who sent all of its claims.
      if @claims[@index(which)].firm == firm { return false }
      picks = adjusts else return @play(:withdraw(none, which))
      return @play(:adjust(none, which, picks))
    }
    :rule(which, pick, is_approved) => {
      edit chosen = @claims[@index(which)]
      if chosen.status is :settled | :withdrawn or not chosen.replaced.has(pick.id) { return false }
      chosen.approvals[pick.id] = is_approved
      chosen.status = :in_review
    }
    :approve_rest(which) => {
      edit chosen = @claims[@index(which)]
      if chosen.status is :settled | :withdrawn { return false }
      for id in chosen.replaced { _ = chosen.approvals.get_or_insert(id, true) }
      chosen.status = :in_review
    }
    :settle(which) => {
      amounts = @amounts(@claims[@index(which)])
      edit chosen = @claims[@index(which)]
      if chosen.status is not :in_review or chosen.approvals.size < chosen.replaced.size {
        return false
      }

      chosen.status = :settled
      chosen.month = @month
      chosen.settled_for = amounts
    }
    :reprice(pick) => for edit part in @listed {
      if part.id == pick.id {
        part.details.price += 1.01
        part.details.minutes += 1
      }
    }
    // It's the same part to every visit, so this changes no amount.
    :add_back(pick) => for edit it in @claims {
      if it.replaced.any(id => is_reached(it.listed, id, pick.id)) { it.has_added_back_step = true }
    }
    :next_month => @month = min(@month + 1, last_month)
    :crash => {}
  }

  true
}

fn PlainDesk.adjust(edit self, firm: Firm?, first: PlainClaim, named: List<PartId>) -> Bool {
  if first.adjusts is not none or first.status is not :settled { return false }
  others = @claims.filter(it => it.adjusts == first.id)
  if others.any(it => it.status is :waiting | :in_review) { return false }
  id = "{first.id}-A{others.size + 1}"
  settled = @settled_before(first.id, id)
  if firm is none {
    if named.any(part => latest_approval(settled, part) is none) { return false }
  } else {
    if firm != first.firm or others.count(it => not it.is_assessors) == 3 { return false }
    if named.any(part => latest_approval(settled, part) == true) { return false }

    // From March 1 to June 1 is 92 days, and two months are under 90.
    if settled.all(it => it.month == @month - 3) { return false }
  }

  // Each step is as it was for the first settled one that needed it, or else as it's listed now.
  listed = @listed.map(step => {
    with_it =
      settled.first_where(it => it.replaced.any(part => is_reached(it.listed, part, step.id)))
    with_it?.listed.first_where(it => it.id == step.id) else step
  })

  @claims.push(PlainClaim {
    id,
    firm: first.firm,
    plate: first.plate,
    replaced: named,
    listed,
    sent_in: @month,
    adjusts: first.id,
    is_assessors: firm is none,
  })

  true
}

const last_month = 6
const newest: u8 = 255

fn PlainDesk.index(self, which: u8) -> Int {
  if which == newest { @claims.size - 1 } else { Int(which) % @claims.size }
}

fn PlainDesk.id(self, which: u8) -> Text { @claims[@index(which)].id }

fn person_at(desk: Desk, firm: Firm?) -> TestClient {
  match firm {
    some(:rossi) => desk.ann
    some(:berg) => desk.bo
    none => desk.ida
  }
}

// The model knows a part by its number, as a person does, and the server has ids of its own.
fn id_among(shown: [Part], id: PartId) -> PartId {
  shown.last_where(it => it.details.number == "P-{id}")?.id else id
}

fn listed_ids(desk: Desk, ids: [PartId]) -> List<PartId> {
  listed = desk.ida.send(Server.machines.parts_list(desk.machine)).parts
  ids.map(id => id_among(listed, id))
}

fn opening_from_form(desk: Desk, claim_id: Str, picks: Picks) -> ExportCall<Text> {
  choices = desk.ida.send(Server.adjusting.choices(claim_id)) catch _ {
    return opening(ticks(picks), claim_id)  // It can't be adjusted, so this should be refused.
  }

  opening(ticks(picks).map(id => id_among(choices.steps, id)), claim_id)
}

fn add_back(desk: Desk, model: PlainDesk, pick: Pick) {
  moved = model.listed.filter(it => is_reached(model.listed, it.id, pick.id))
  for id in reverse listed_ids(desk, moved.map(it => it.id)) {
    _ = take_off(desk.ida, desk.machine, id)
  }

  for it in moved {
    behind = listed_ids(desk, it.details.behind)
    _ = put_on(desk.ida, desk.machine, PartDetails { ..it.details, behind })
  }
}

// Fails if the server refuses the action. `model` is as it was before.
fn play_on_server(edit desk: Desk, model: PlainDesk, action: Action) {
  match action {
    :send(firm, plate, picks) => _ = person_at(desk, firm).send(Server.filing.send(Visit {
      ..sample_visit(desk.machine, listed_ids(desk, ticks(picks)), plate.typed),
      installed_on: day("{plate.installed_in}-05-10"),
      visited_on: day(plate.visited_on),
    }))
    :correct(firm, which, picks) => _ =
      person_at(desk, firm).send(desk.correction(model.id(which), listed_ids(desk, ticks(picks))))
    :withdraw(firm, which) =>
      person_at(desk, firm).send(Server.filing.withdraw(desk.seen(model.id(which))))
    :adjust(firm, which, picks) =>
      _ = person_at(desk, firm).send(opening_from_form(desk, model.id(which), picks))
    :change_sides(firm, which, adjusts) => {
      (person, id) = (person_at(desk, firm), model.id(which))
      as_assessor(firm, () => if adjusts is some(picks) {
        _ = person.send(opening_from_form(desk, id, picks))
      } else {
        person.send(Server.filing.withdraw(desk.seen(id)))
      })
    }
    :rule(which, pick, is_approved) => {
      shown = desk.shown(model.id(which))
      id = shown.statement.parts.first_where(it => it.number == "P-{pick.id}")?.id else pick.id
      seen = shown.part_versions.first_where(it => it.part == id)
        else PartVersion { ..shown.part_versions[0], part: id, ruling: none }
      given = if is_approved { Ruling.approved } else { limescale }
      desk.ida.send(Server.assessing.rule(Seen.of(seen), given))
    }
    :approve_rest(which) => desk.ida.send(Server.assessing.approve_rest(desk.seen(model.id(which))))
    :settle(which) => desk.ida.send(Server.assessing.settle(desk.seen(model.id(which))))
    :reprice(pick) => change_part(desk.ida, desk.machine, listed_ids(desk, [pick.id])[0], it => {
      it.price += 1.01
      it.minutes += 1
    })
    :add_back(pick) => add_back(desk, model, pick)
    :next_month => if model.month < last_month {
      kill()
      wait(24h * if model.month == 4 { 30 } else { 31 })
      start([])
      desk = Desk { ..desk, ida: signed_in("ida"), ann: signed_in("ann"), bo: signed_in("bo") }
    }
    :crash => {
      kill()
      start([])
    }
  }
}

// The firm's person is an assessor for just this act, even if it's refused.
fn as_assessor(firm: Firm, act: fn() fails CallError) {
  admin = signed_in("admin")
  id = id_of(admin, if firm is :rossi { "ann" } else { "bo" })
  admin.send(Server.people.set_role(id, :assessor))
  var refusal: CallError? = none
  act() catch e { refusal = e }
  admin.send(Server.people.set_role(id, :dealer))
  _ = admin.send(moving(id, none, firm.code))
  if refusal is some(e) { fail e }
}

// `visible` is in the order of sending. Every visit is in February 2027, and the warranty is two
// years.
fn compare_notices(person: TestClient, visible: [PlainClaim]) {
  for shown in visible {
    earlier = visible.filter(it => {
      it.adjusts is none
        and it.status is not :withdrawn
        and it.plate.machine == shown.plate.machine
        and it.plate.installed_in < shown.plate.installed_in
    })

    expected = earlier.sorted_by(it => it.plate.installed_in).first().map(it => {
      year = it.plate.installed_in
      (
        copy it.id,
        day("{year}-05-10"),
        if year < 2025 { some(day("{year + 2}-05-10")) } else { none },
      )
    })

    moved = person.send(Server.on_record.notice(shown.id))
    expect moved.map(
      it => (copy it.on_record.claim_id, it.on_record.installed_on, it.warranty_ended_on)
    ) == expected
  }
}

fn compare_claims(person: TestClient, model: PlainDesk, visible: [PlainClaim]) {
  listed = person.send(Server.claim_list.page(:everything, Query { sort: "id", page_size: 50 }))
  expect listed.rows.map(row => (copy row.id, row.status, row.amount))
    == visible.map(it => (copy it.id, it.status, model.total(it)))
  expect person.send(Server.claim_list.backlog()).amount
    == visible.filter(it => it.status is :waiting | :in_review).sum(it => model.total(it))
}

// By the rows that the server lists, a visit is paid what one claim would be.
fn compare_visits(desk: Desk, model: PlainDesk) {
  listed = desk.ida.send(Server.claim_list.page(:settled, Query { page_size: 50 })).rows
  for first in model.claims.filter(it => it.adjusts is none and it.status is :settled) {
    settled = model.settled_before(first.id, "")
    approved = Pick.all.map(it => it.id).filter(id => latest_approval(settled, id) == true)
    (_, for_parts, for_labor) = settled[settled.size - 1].worth(approved)
    whole = Euros.units(for_parts + for_labor)
    expect listed.filter(row => row.id.starts_with(first.id)).sum(row => row.amount) == whole
    expect desk.paid_in_all(first.id) == whole
  }
}

fn compare_spreadsheet(person: TestClient, visible: [PlainClaim], month: Int) {
  expected = visible.filter(it => it.month == month).map(it => {
    (minutes, for_parts, for_labor) = it.settled_for
    amounts = "{minutes},{Euros.units(for_parts)},{Euros.units(for_labor)},{Euros.units(for_parts + for_labor)}"
    "{it.firm.title},{it.id},Bar Roma,2027-0{month}-01,{amounts}"
  })

  expect sheet_rows(person, "2027-0{month}") == expected
}

fn agrees_with_model(actions: [Action]) {
  var desk = Desk(), model = PlainDesk {}
  first: List<Action> = [
    :send(:rossi, :first, (:heater, :sensor)),
    :send(:berg, :first, (:lid, :sensor)),
  ]

  // Whatever is still open at the end gets settled, so that the spreadsheets have rows.
  closing =
    List.filled_by(8, at => u8(at)).flat_map(at => [Action.approve_rest(at), Action.settle(at)])
  for action in first + actions + closing {
    var is_accepted = true
    play_on_server(edit desk, model, action) catch e {
      expect e.kind is :invalid | :forbidden | :not_found
      is_accepted = false
    }

    expect is_accepted == model.play(action)
    compare_claims(desk.ida, model, model.claims.sorted_by(it => it.id[..]))
  }

  compare_visits(desk, model)
  compare_notices(desk.ida, model.claims)
  everything = model.claims.sorted_by(it => it.id[..])
  for month in 2..=last_month { compare_spreadsheet(desk.ida, everything, month) }
  for firm in Firm.all {
    own = everything.filter(it => it.firm == firm)
    compare_claims(person_at(desk, firm), model, own)
    compare_notices(person_at(desk, firm), model.claims.filter(it => it.firm == firm))
    for month in 2..=last_month { compare_spreadsheet(person_at(desk, firm), own, month) }
  }
}

test "the server agrees with a plain model" (actions: Actions) with scenarios {
  set_time_limit(5m)
  play(() => agrees_with_model(actions))
}

test "it agrees about claims that are repriced, ruled on and settled in different months"
    with scenarios {
  set_time_limit(2m)
  play(() => agrees_with_model([
    :rule(0, :heater, false),
    :reprice(:lid),
    :correct(:berg, 1, (:heater, :heater)),
    :approve_rest(1),
    :settle(1),
    :send(:rossi, :retyped, (:lid, :lid)),
    :send(:rossi, :second, (:lid, :lid)),
    :withdraw(:rossi, 2),
    :send(:rossi, :second, (:lid, :heater)),
    :approve_rest(0),
    :next_month,
    :settle(0),
    :rule(0, :heater, true),
    :crash,
    :next_month,
  ]))
}

test "it agrees about what counts as a correction, at the limit" (actions: Actions) with scenarios {
  set_time_limit(5m)
  used_up = List.filled_by(19, n => {
    Action.correct(
      :rossi,
      0,
      if n % 2 == 0 { (Pick.lid, Pick.lid) } else { (Pick.lid, Pick.sensor) },
    )
  })

  play(() => agrees_with_model(used_up + actions))
}

// An adjustment of the first claim, which is withdrawn or else settled, and then one more action.
data Round {
  added_back: Pick?,
  is_assessors: Bool,
  named: Picks,
  refused: Pick?,
  is_withdrawn: Bool,
  then: Action,
}

type Rounds = List<Round> where it.size <= 6

fn Round.actions(self) -> List<Action> {
  firm: Firm? = if @is_assessors { none } else { :rossi }
  var actions = List<Action>()
  if @added_back is some(pick) { actions.push(:add_back(pick)) }
  actions.push(:adjust(firm, 0, @named))
  if @refused is some(pick) { actions.push(:rule(newest, pick, false)) }
  if @is_withdrawn { actions.push(:withdraw(firm, newest)) }
  actions + [Action.reprice(@named.0), Action.approve_rest(newest), Action.settle(newest), @then]
}

test "it agrees about one adjustment after another" (picks: Picks, rounds: Rounds) with scenarios {
  set_time_limit(5m)
  settling: List<Action> = [
    :correct(:rossi, 0, picks),
    :rule(0, :heater, false),
    :approve_rest(0),
    :settle(0),
  ]
  play(() => agrees_with_model(settling + rounds.flat_map(round => round.actions())))
}

test "it agrees about the deadline, and about a dealer who owes for a month" with scenarios {
  set_time_limit(2m)
  play(() => agrees_with_model([
    :approve_rest(0),
    :settle(0),
    :reprice(:lid),
    :next_month,
    :next_month,
    :next_month,
    :adjust(:rossi, 0, (:lid, :lid)),
    :adjust(none, 0, (:heater, :sensor)),
    :rule(newest, :heater, false),
    :crash,
    :approve_rest(newest),
    :settle(newest),
    :adjust(:berg, 0, (:lid, :lid)),
    :adjust(:rossi, 0, (:lid, :lid)),
  ]))
}

test "it agrees about installation dates, and about people who change sides" with scenarios {
  set_time_limit(2m)
  play(() => agrees_with_model([
    :send(:rossi, :revisited, (:lid, :lid)),
    :send(:berg, :revisited, (:lid, :lid)),
    :withdraw(:berg, 1),
    :send(:berg, :retyped, (:lid, :lid)),
    :approve_rest(0),
    :settle(0),
    :change_sides(:rossi, 0, (:heater, :heater)),
    :change_sides(:berg, 0, (:heater, :heater)),
    :change_sides(:rossi, newest, none),
    :change_sides(:berg, newest, none),
    :adjust(:rossi, 0, (:lid, :lid)),
    :change_sides(:rossi, newest, none),
  ]))
}

test "it agrees about parts that are added back, before and after each ruling" with scenarios {
  set_time_limit(2m)
  play(() => agrees_with_model([
    :add_back(:sensor),
    :correct(:berg, 1, (:lid, :sensor)),
    :rule(0, :heater, false),
    :approve_rest(0),
    :settle(0),
    :add_back(:lid),
    :reprice(:heater),
    :adjust(:rossi, 0, (:sensor, :sensor)),
    :adjust(:rossi, 0, (:lid, :heater)),
    :add_back(:heater),
    :rule(newest, :heater, true),
  ]))
}
