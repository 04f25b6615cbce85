// A month's settled claims, with a total for each dealer.
import icons { Icon }
import locale
import time { YearMonth }
import extra/data_table { column }
import ../../src/payments { DealerPayment }
import ./formats { euros, minutes_text }
import ./layout { Shell }

view PaymentsScreen(month: YearMonth? = none) at "/payments" in Shell {
  live shown = await Server.payments.of_month(month)
  live rows = @shown.dealers.flat_map(dealer => dealer.rows)
  live adjustments = @rows.count(row => row.is_adjustment)
  live month_name = locale.date(@shown.month.first_day(), :month_and_year)

  <title>"Payments for {@month_name}"</title>
  <header>
    <hgroup>
      <h1>"Payments for {@month_name}"</h1>
      <p>"A claim or an adjustment counts in the month when it's settled."</p>
    </hgroup>
    <div class="row tight screen-only">
      if @shown.month.plus_months(-1) is some(earlier) {
        <a class="button icon" aria-label="Previous month" href="/payments?month={earlier.text()}">
          <Icon name={icons.chevron_left}/>
        </a>
      }
      if @shown.month.plus_months(1) is some(later) {
        <a class="button icon" aria-label="Next month" href="/payments?month={later.text()}">
          <Icon name={icons.chevron_right}/>
        </a>
      }
      <a class="button" download="" href="/payments/{@shown.month.text()}/csv">
        <Icon name={icons.download}/>"Spreadsheet"
      </a>
    </div>
  </header>
  <dl class="stats">
    <div><dt>"Claims settled"</dt><dd>"{@rows.size - @adjustments}"</dd></div>
    if @adjustments > 0 {
      <div><dt>"Adjustments settled"</dt><dd>"{@adjustments}"</dd></div>
    }
    <div><dt>"Parts"</dt><dd>{euros(@rows.sum(row => row.for_parts))}</dd></div>
    <div><dt>"Labor"</dt><dd>{euros(@rows.sum(row => row.for_labor))}</dd></div>
    <div><dt>"Payable"</dt><dd class="primary">{euros(@rows.sum(row => row.total))}</dd></div>
  </dl>
  if @rows.is_empty() {
    <p class="empty">"No claims have been settled in {@month_name}."</p>
  }
  for dealer in @shown.dealers { <DealerSection dealer={dealer}/> }
}

view DealerSection(dealer: DealerPayment) {
  live columns = [
    column("id", "Claim", width: 150),
    column("customer", "Customer", width: 320),
    column("settled_on", "Settled", width: 140),
    column("minutes", "Time", width: 110),
    column("for_parts", "Parts", width: 130),
    column("for_labor", "Labor", width: 130),
    column("total", "Total", width: 130),
  ]
  live table = data_table.table(dealer.rows, row => row.id, @columns, default_sort: "id")

  <div class="stack tight">
    <h2 class="row payee">"{dealer.name} " <span class="end">{euros(dealer.total)}</span></h2>
    if dealer.total < 0 {
      <p class="alert warning owing">
        "{dealer.name} owes the maker {euros(-dealer.total)} for this month."
      </p>
    }
    <data_table.Table table={@table} label={dealer.name}>
      view cell(row, field) {
        match field {
          "id" => <a class="row-link" href="/claims/{row.id}">{row.id}</a>
          "customer" => "{row.customer}"
          "settled_on" => "{locale.date(row.settled_on)}"
          "minutes" => "{minutes_text(row.minutes)}"
          "for_parts" => "{euros(row.for_parts)}"
          "for_labor" => "{euros(row.for_labor)}"
          else => <strong>{euros(row.total)}</strong>
        }
      }
    </data_table.Table>
    if @table.page_count > 1 { <data_table.Footer table={@table}/> }
  </div>
}
