// Who may see and do what. Queries and mutations get their rows from these functions, and don't
// test the user themselves.
import calls
import time
import server/backend { Tx, User }
import server/private_rows { Private }
import ../share/machine { Machine }
import ../share/ruling { Status }
import ../share/standing { Opener }
import ../share/visit { serial_key }
import ./roles { Role }
import ./saved_adjustment { adjustment_id, Past }
import ./saved_claim { Claim }
import ./state { opened, State }

type Side = maker | dealer(code: Text)

// Someone who works for the maker or for a dealer. Only this module can make one.
pub check Viewer { user_id: Text, side: Side }

pub fn viewer(db: State, user: User) -> Viewer { identify(db, user.id, user.role) }

// The same for a mutation, where the rules know the person by `tx`.
pub fn actor(db: State, tx: Tx) -> Viewer { identify(db, tx.user_id, tx.role) }

fn identify(db: State, user_id: Str, rank: Int) -> Viewer {
  claim if succeeds {
    match result.side {
      :maker => rank >= Role.assessor.rank()
      :dealer(code) => rank < Role.assessor.rank() and db.employers.row(user_id) == code
    }
  }

  if rank >= Role.assessor.rank() { return Viewer { user_id, side: :maker } }
  employer = db.employers.get(user_id)
    else fail calls.forbidden("Your account isn't linked to a dealer. Ask an admin to link it.")

  Viewer { user_id, side: :dealer(employer) }
}

pub fn Viewer.dealer_code(self) -> Text {
  :dealer(code) = @side else fail calls.forbidden("Only a dealer can send a claim.")
  code
}

pub fn Viewer.opener(self) -> Opener {
  if @side is :maker { :assessor } else { :dealer }
}

// Whether this is an assessor who has acted for the dealer on `saved`, or on what it follows.
pub fn Viewer.has_changed_sides(self, saved: Claim) -> Bool {
  @side is :maker and saved.dealers_people().has(@user_id)
}

// ## Machines

// Every machine and its id, by name.
pub fn Viewer.machines(self, db: State) -> List<(Text, Machine)> {
  db.machines.all_by(it => it.name).to_list()
}

pub fn Viewer.find_machine(self, db: State, id: Str) -> Machine { db.machine(id) }

// ## Claims

pub data FoundClaim { id: Text, dealer_code: Text, saved: Claim }

// The brief's rule, for claims about the queries: dealers see only their own claims.
pub spec fn may_see(db: State, user: User, dealer_code: Text) -> Bool {
  user.role >= Role.assessor.rank() or db.employers.row(user.id) == dealer_code
}

pub spec fn Viewer.sees(self, dealer_code: Text) -> Bool {
  @side is :maker or @side == :dealer(dealer_code)
}

// It's the claim that's saved under that number, with its own dealer.
pub spec fn FoundClaim.is_in(self, db: State) -> Bool {
  db.claims.row(@id) is some(stored)
    and stored.owner == @dealer_code
    and identical(opened(stored), @saved)
}

// This is the only way for an export to look inside a claim.
pub fn Viewer.unwrap(self, id: Str, stored: Private<Claim>) -> FoundClaim? {
  claim (result is not none) == @sees(stored.owner)
  claim if result is some(found) {
    found.id == id and found.dealer_code == stored.owner and identical(found.saved, opened(stored))
  }

  reader = private_rows.read_as(if @side is :dealer(code) { code } else { stored.owner })
  FoundClaim { id, dealer_code: stored.owner, saved: try stored.read(reader) }
}

// Another dealer's claim gets the same answer as one that doesn't exist.
pub fn Viewer.find_claim(self, db: State, id: Str) -> FoundClaim {
  if db.claims.get(id) is some(stored) and @unwrap(id, stored) is some(found) { return found }
  fail calls.not_found("There's no such claim.")
}

// Returns how many adjustments a claim has, and the last of them, or else the claim itself.
pub fn Viewer.latest_of(self, db: State, claim_id: Str) -> (Int, FoundClaim) {
  claim if succeeds {
    result.0 >= 0
      and result.1.id == adjustment_id(claim_id, result.0)
      and result.1.is_in(db)
      and @sees(result.1.dealer_code)
  }

  claim if succeeds {
    db.saved_claim(claim_id) is some(first) and first.adjustment is none
  }

  found = @find_claim(db, claim_id)
  if found.saved.adjustment is some(adjustment) {
    fail calls.invalid("This is an adjustment of {adjustment.claim_id}, so adjust that claim.")
  }

  count = db.claims.count_by(it => it.adjusted, claim_id)
  (count, if count == 0 { found } else { @find_claim(db, adjustment_id(claim_id, count)) })
}

// A claim may hold a copy of 500 parts, and a request has no room for thousands of those. So these
// lists have only numbers. Find one claim at a time, and keep just what you need from it.
pub fn Viewer.claim_ids(self, db: State) -> List<Text> {
  match @side {
    :maker => db.claims.all().keys()
    :dealer(code) => db.claims.all_with_key(it => it.dealer, code).keys()
  }
}

pub fn Viewer.open_claim_ids(self, db: State) -> List<Text> {
  match @side {
    :maker => db.claims.all_by(it => it.open).keys()
    :dealer(code) => db.claims.all_with_key(it => it.open, code).keys()
  }
}

pub fn Viewer.settled_claim_ids(self, db: State) -> List<Text> {
  @only_visible(db, db.claims.all_by(it => it.month).keys())
}

pub fn Viewer.claim_ids_with_serial(self, db: State, serial: Str) -> List<Text> {
  claim every id: Text {
    result.has(id)
      == (db.claims.row(id) is some(stored)
        and @sees(stored.owner)
        and opened(stored).is_standing_claim()
        and serial_key(opened(stored).visit.serial) == serial_key(serial))
  }

  @only_visible(db, db.claims.all_with_key(it => it.serial, serial_key(serial)).keys())
}

pub fn Viewer.claim_ids_settled_in(self, db: State, month: time.YearMonth) -> List<Text> {
  claim every id in result { db.claims.row(id) is some(stored) and @sees(stored.owner) }
  claim result.all_distinct(id => id)
  claim every id: Text {
    if db.claims.row(id) is some(stored) and opened(stored).has_status_of_history() {
      result.has(id) == (@sees(stored.owner) and opened(stored).is_payable_in(month))
    }
  }

  ids = db.claims.all_with_key(it => it.month, month.first_day()).keys()

  // The index has just the claims whose history has a settling in that month.
  prove every id in ids {
    db.claims.row(id) is some(stored) and opened(stored).settled_on()?.year_month() == month
  }

  prove every id: Text {
    if db.claims.row(id) is some(stored) and opened(stored).settled_on()?.year_month() == month {
      ids.has(id)
    }
  }

  @only_visible(db, ids)
}

fn Viewer.only_visible(self, db: State, ids: [Text]) -> List<Text> {
  claim every id: Text {
    result.has(id) == (ids.has(id) and db.claims.row(id) is some(stored) and @sees(stored.owner))
  }

  claim if ids.all_distinct(id => id) { result.all_distinct(id => id) }

  match @side {
    :maker => ids.filter(id => db.claims.has(id))
    :dealer(code) => ids.filter(id => db.claims.read(id, stored => stored.owner == code) == true)
  }
}

pub type ClaimAction = correct | withdraw | assess

// Returns why the viewer may not do this, or none if they may. The page offers only what this
// allows.
pub fn Viewer.refusal(self, saved: Claim, action: ClaimAction) -> Str? {
  claim (result is none) == match action {
    :correct => @side is :dealer(_) and saved.status is :waiting and saved.adjustment is none
    :withdraw => (@side is :maker) == (saved.opener() is :assessor)
      and saved.status is :waiting
      and not (@side is :maker and saved.dealers_people().has(@user_id))
    :assess => @side is :maker
      and saved.status is :waiting | :in_review
      and not saved.dealers_people().has(@user_id)
  }

  changed_sides = @has_changed_sides(saved) and not @only_withdrew(saved)
  adjustment = saved.adjustment else return claim_rules(action, @side, changed_sides, saved.status)
  adjustment_rules(action, @side, changed_sides, adjustment.opener, saved.status)
}

// Such a person didn't enter it, so they get the same refusal as any other assessor.
fn Viewer.only_withdrew(self, saved: Claim) -> Bool {
  saved.status is :withdrawn
    and saved.adjustment?.past.dealers_people.has(@user_id) != true
    and saved.history.all(event => event.user_id != @user_id or event.act is :withdrew)
}

// The first row that matches wins.
table claim_rules(action: ClaimAction, side: Side, changed_sides: Bool, status: Status) -> Str? {
  :correct or :withdraw | :maker     | _    | _          => "Only its dealer can change a claim."
  :assess               | :dealer(_) | _    | _          => "Only an assessor can rule on a claim."
  :assess               | _          | true | _          => "You entered this claim, so another assessor has to rule on it."
  _                     | _          | _    | :settled   => "This claim has been settled, so it can't be changed."
  _                     | _          | _    | :withdrawn => "This claim has been withdrawn."
  :correct or :withdraw | _          | _    | :in_review => "The assessor has begun ruling on this claim, so it can't be changed."
  _                     | _          | _    | _          => none
}

table adjustment_rules(
  action: ClaimAction,
  side: Side,
  changed_sides: Bool,
  opener: Opener,
  status: Status,
) -> Str? {
  :correct  | _          | _    | _         | _          => "An adjustment can't be edited."
  :withdraw | :maker     | _    | :dealer   | _          => "Only its dealer can withdraw this adjustment."
  :withdraw | :dealer(_) | _    | :assessor | _          => "Only an assessor can withdraw this adjustment."
  :withdraw | _          | true | _         | _          => "You've acted for the dealer on this claim, so another assessor has to withdraw this."
  :assess   | :dealer(_) | _    | _         | _          => "Only an assessor can rule on an adjustment."
  :assess   | _          | true | _         | _          => "You've acted for the dealer on this claim, so another assessor has to rule on it."
  _         | _          | _    | _         | :settled   => "This adjustment has been settled, so it can't be changed."
  _         | _          | _    | _         | :withdrawn => "This adjustment has been withdrawn."
  :withdraw | _          | _    | _         | :in_review => "This adjustment has a ruling, so it can't be withdrawn."
  _         | _          | _    | _         | _          => none
}

pub fn Viewer.claim_to(self, db: State, id: Str, action: ClaimAction) -> FoundClaim {
  found = @find_claim(db, id)
  if @refusal(found.saved, action) is some(reason) { fail calls.forbidden(reason) }
  found
}

pub fn FoundClaim.save(self, edit db: State, take changed: Claim) {
  claim db.claims.row(@id) is some(stored) and identical(opened(stored), old changed)
  claim db.claims.differs_only_at((old db).claims, @id)

  db.claims.put(@id, Private(@dealer_code, changed))
}
