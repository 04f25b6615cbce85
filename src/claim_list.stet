// The list of claims and adjustments, a page at a time, and the figures above it.
import calls
import fields
import text_search
import time { Date }
import unicode
import extra/data_table { Query, ServerPage }
import server/backend { User }
import ../share/ruling { Status }
import ../share/search { max_search, search_refusal }
import ../share/values { Euros }
import ../share/visit { serial_key }
import ./access { FoundClaim, Viewer }
import ./state { State }

pub type Shelf = open | settled | everything

pub data ClaimRow {
  key id: Text,
  dealer: Text,
  customer: Text,
  machine: Text,
  serial: Text,
  visited_on: Date,
  sent_at: Moment,
  status: Status,
  amount: Euros,
}

pub ClaimRow is fields.Fields

pub data Backlog { waiting: Int, in_review: Int, amount: Euros }

export query backlog(user: User, db: State) -> Backlog {
  open = rows_on(db, access.viewer(db, user), :open)
  Backlog {
    waiting: open.count(row => row.status is :waiting),
    in_review: open.count(row => row.status is :in_review),
    amount: open.sum(row => row.amount),
  }
}

export query page(user: User, db: State, shelf: Shelf, query: Query) -> ServerPage<ClaimRow> {
  viewer = access.viewer(db, user)
  if search_refusal(query.search) is some(reason) { fail calls.invalid(reason) }
  var rows = rows_on(db, viewer, shelf)
  keep_matches(edit rows, query)
  order = first_order(query)
  sort(edit rows, order.field)
  if order.is_descending { rows.reverse() }
  query.page_of(rows)
}

fn rows_on(db: State, viewer: Viewer, shelf: Shelf) -> List<ClaimRow> {
  claim if succeeds {
    every row in result {
      if db.saved_claim(row.id)?.settled_for is some(paid) { row.amount == paid.total }
    }
  }

  ids = match shelf {
    :open => viewer.open_claim_ids(db)
    :settled => viewer.settled_claim_ids(db)
    :everything => viewer.claim_ids(db)
  }

  ids.map(id => ClaimRow(db, viewer.find_claim(db, id)))
}

fn ClaimRow.new(db: State, found: FoundClaim) -> ClaimRow {
  saved = found.saved
  ClaimRow {
    id: found.id,
    dealer: db.dealer(found.dealer_code).name,
    customer: saved.visit.customer,
    machine: saved.terms.model.name,
    serial: saved.visit.serial,
    visited_on: saved.visit.visited_on,
    sent_at: saved.history[0].at,
    status: saved.status,
    amount: saved.payment().total,
  }
}

fn keep_matches(edit rows: List<ClaimRow>, query: Query) {
  proved require query.search.char_count() <= max_search

  for word in query.search_words() {
    as_serial = serial_part(word)
    rows.retain(
      row => row.mentions(word)
        or (as_serial is some(part) and serial_key(row.serial).contains(part))
    )
  }
}

// `serial_key` would drop a word in another alphabet, and what was left would match every claim.
fn serial_part(word: Str) -> Text? {
  for character in word.chars {
    if unicode.is_letter(character) and character is not 'a'..='z' { return none }
  }

  serial_key(word)
}

fn ClaimRow.mentions(self, word: Str) -> Bool {
  text_search.contains("{@id} {@dealer} {@customer} {@machine} {@serial}", word)
}

// Only the first field counts. `order` would compare each of a long list with all the others.
fn first_order(query: Query) -> data_table.Sort {
  first = query.sort.split(',').list().first_where(field => field != "" and field != "-")
  Query { sort: first else query.sort[..] }.order("-sent_at")
}

fn sort(edit rows: List<ClaimRow>, field: Str) {
  match field {
    // A dealer's code comes first, a longer number is a larger one, and adjustments follow their
    // claim.
    "id" => rows.sort_by(row => {
      (code, numbers) = row.id.cut('-')
      claim_number = (numbers else "").cut('-').0
      (code, claim_number.size, claim_number, row.id.size, row.id[..])
    })
    "dealer" => rows.sort_by(row => text_search.fold(row.dealer))
    "customer" => rows.sort_by(row => text_search.fold(row.customer))
    "machine" => rows.sort_by(row => text_search.fold(row.machine))
    "visited_on" => rows.sort_by(row => row.visited_on)
    "status" => rows.sort_by(row => Int(row.status))
    "amount" => rows.sort_by(row => row.amount)
    else => rows.sort_by(row => row.sent_at)
  }
}
