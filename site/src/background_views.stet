// What helps to judge a claim: its warranty, the machine's other claims, and its history.
import locale
import ../../share/installation { MovedDate }
import ../../share/visit { serial_key }
import ../../src/background { HistoryLine, OtherClaim }
import ../../src/claims { ShownClaim }
import ./layout { StatusBadge }

pub view WarrantyWarning(shown: ShownClaim) {
  if shown.warranty_ended_on is some(day) {
    <p class="alert warning">
      "The {shown.model.warranty_months}-month warranty ended on {locale.date(day)}, before this visit."
    </p>
  }
}

// An assessor's may name another dealer's claim, so it stays off a printed statement.
pub view MovedDateNotice(moved: MovedDate) {
  live source = moved.on_record.claim_id

  <p class="alert warning moved-date screen-only">
    <span>
      <a href="/claims/{@source}">{@source}</a>
      " gives an earlier installation date for this machine: {locale.date(moved.on_record.installed_on)}."
      if moved.warranty_ended_on is some(day) {
        " By that date, the warranty ended on {locale.date(day)}, before this visit."
      }
    </span>
  </p>
}

pub view OtherClaims(others: List<OtherClaim>, unlisted: Int, serial: Str) {
  if others.is_empty() { return }
  <div class="stack tight screen-only">
    <h2>"Same serial number"</h2>
    <ul class="list other-claims">
      for other in others {
        <li>
          <div>
            <a href="/claims/{other.id}">{other.id}</a> " on {locale.date(other.visited_on)} "
            if not other.same_parts.is_empty() {
              <p class="warning">"Also claims {locale.list(other.same_parts)}"</p>
            }
          </div>
          <StatusBadge status={other.status}/>
        </li>
      }
    </ul>
    if unlisted > 0 {
      <a href="/?shelf=everything&search={serial_key(serial)}">
        "And {unlisted.with_commas()} more"
      </a>
    }
  </div>
}

pub view History(lines: List<HistoryLine>) {
  <div class="stack screen-only">
    <h2>"History"</h2>
    <ol class="history">
      for i, line in lines key i {
        <li><p>{line.text}</p><small class="muted">{locale.date_time(line.at)}</small></li>
      }
    </ol>
  </div>
}
