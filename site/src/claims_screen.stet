// The first screen: a dealer's own claims, or for an assessor, everyone's.
import icons { Icon }
import locale
import extra/data_table { Query, column }
import widgets/tabs
import ../../share/search { search_refusal }
import ../../src/account
import ../../src/claim_list { Backlog, ClaimRow, Shelf }
import ./first_steps { FirstSteps }
import ./formats { euros }
import ./layout { Shell, StatusBadge }

view ClaimsScreen(
  edit shelf: Shelf = :open,
  edit search: Text = "",
  edit sort: Text = "",
  edit page: Int = 1,
  edit page_size: Int = 25,
) at "/" in Shell {
  live is_assessor = await Server.account.is_assessor()
  live is_admin = await Server.account.is_admin()
  live backlog = await Server.claim_list.backlog()

  // If the server refused the search, the error page would take the search box away.
  live found = await Server.claim_list.page(@shelf, Query {
    search: if search_refusal(@search) is none { @search } else { "" },
    sort: @sort,
    page: @page,
    page_size: @page_size,
  })

  live query = Query { search: @search, sort: @sort, page: @page, page_size: @page_size }
  live columns = claim_columns().filter(it => @is_assessor or it.field != "dealer")
  live table = data_table.table(
    @found.rows,
    row => row.id,
    @columns,
    @query,
    default_sort: "-sent_at",
    server_total: @found.total,
    is_loading: @found.query != @query,
    on.query: (@search, _, @sort, @page, @page_size) = value.parts(),
  )

  <title>"Claims"</title>
  <header>
    <h1>"Claims"</h1>
    if not @is_assessor {
      <a class="button primary" href="/claims/new"><Icon name={icons.plus}/>"New claim"</a>
    }
  </header>
  if @is_assessor { <FirstSteps is_admin={@is_admin}/> }
  <Figures backlog={@backlog}/>
  <tabs.Tabs
    id="shelves"
    aria-label="Which claims"
    items={Shelf.all}
    selected={@shelf}
    on.select={
      @shelf = value
      @page = 1
    }
  >
    view label(choice) { {shelf_label(choice)} }
  </tabs.Tabs>
  <tabs.Panel id="shelves" class="stack">
    <div class="row"><data_table.Search table={@table}/></div>
    if search_refusal(@search) is some(reason) {
      <p class="alert danger" role="alert">{reason}</p>
    } else {
      <data_table.Table table={@table} label="Claims" empty="There are no claims here.">
        view cell(row, field) {
          <ClaimCell row={row} field={field} plain={@table.cell_text(row, field)}/>
        }
      </data_table.Table>
      <data_table.Footer table={@table}/>
    }
  </tabs.Panel>
}

table shelf_label(shelf: Shelf) -> Str {
  :open       => "Open"
  :settled    => "Settled"
  :everything => "All"
}

fn claim_columns() -> List<data_table.Column> {
  [
    column("id", "Claim"),
    column("dealer", "Dealer", cell_class: "wrap"),
    column("customer", "Customer", cell_class: "wrap"),
    column("machine", "Machine", cell_class: "wrap"),
    column("visited_on", "Visit"),
    column("sent_at", "Sent", cell_class: "wide-only"),
    column("status", "Status", cell_class: "card-top"),
    column("amount", "Amount"),
  ]
}

view ClaimCell(row: ClaimRow, field: Str, plain: Str) {
  match field {
    "id" => <a class="row-link" href="/claims/{row.id}">{row.id}</a>
    "machine" => <span>"{row.machine} " <small class="muted">{row.serial}</small></span>
    "visited_on" => "{locale.date(row.visited_on)}"
    "sent_at" => "{locale.moment_date(row.sent_at)}"
    "status" => <StatusBadge status={row.status}/>
    "amount" => "{euros(row.amount)}"
    else => "{plain}"
  }
}

view Figures(backlog: Backlog) {
  <dl class="stats">
    <div><dt>"Waiting for the assessor"</dt><dd>"{backlog.waiting}"</dd></div>
    <div><dt>"Being ruled on"</dt><dd>"{backlog.in_review}"</dd></div>
    <div><dt>"Value of open claims"</dt><dd>{euros(backlog.amount)}</dd></div>
  </dl>
}
