// A claim's list of adjustments, and each one's statement, which shows what it changes.
import extra/data_table { Table, column }
import ../../share/statement { Change, PartLine, StepLine }
import ../../src/adjusting { Overview }
import ../../src/claims { PartVersion, ShownAdjustment }
import ./formats { euros, minutes_text }
import ./layout { StatusBadge }
import ./ruling_controls { RulingButtons }
import ./statement_views { RulingBadge, whole_list }

pub view Adjustments(overview: Overview) {
  <div class="stack tight adjustments">
    <h2>"Adjustments"</h2>
    if not overview.adjustments.is_empty() {
      <ul class="list">
        for listed in overview.adjustments {
          <li>
            <div>
              <a href="/claims/{listed.id}">{listed.id}</a> " "
              <StatusBadge status={listed.status}/>
            </div>
            <span class="number">" {euros(listed.total)}"</span>
          </li>
        }
      </ul>
    }
    <p class="paid-in-all">
      "This visit has been paid " <strong>{euros(overview.paid_in_all)}</strong> " in all."
    </p>
    if overview.refusal is some(reason) { <small class="muted screen-only">{reason}</small> }
  </div>
}

pub view AdjustmentFacts(adjustment: ShownAdjustment) {
  <dl class="facts adjusts">
    <div>
      <dt>"Adjusts"</dt><dd><a href="/claims/{adjustment.claim_id}">{adjustment.claim_id}</a></dd>
    </div>
    <div>
      <dt>"Opened by"</dt>
      <dd>
        if adjustment.opener is :dealer { "The dealer" } else { "An assessor" }
      </dd>
    </div>
    <div class="fault"><dt>"Reason"</dt><dd>{adjustment.reason}</dd></div>
  </dl>
}

// The parts in `rulable` get the assessor's buttons.
pub view ChangedParts(lines: List<PartLine>, rulable: List<PartVersion>) {
  live columns = [
    column("name", "Part", sortable: false, cell_class: "wrap"),
    column("earlier", "Old ruling", has_data: false),
    column("ruling", "New ruling", has_data: false),
    column("price", "Price", sortable: false),
  ]
  live table = data_table.table(lines, line => "{line.id}", @columns, whole_list(lines.size))

  <Table table={@table} label="Parts adjusted">
    view cell(line, field) {
      match field {
        "name" => <div class="part-name">
          <div>
            "{line.name} " <small class="muted">{line.number}</small>
            if line.earlier is some(:refused(reason)) {
              <p class="muted">"Was refused: {reason}"</p>
            }
            if line.ruling is some(:refused(reason)) { <p class="danger">{reason}</p> }
          </div>
        </div>
        "earlier" => if line.earlier is none {
          <span class="badge">"Not claimed"</span>
        } else {
          <RulingBadge ruling={line.earlier}/>
        }
        "ruling" => if rulable.first_where(it => it.part == line.id) is some(version) {
          <RulingButtons line={line} version={version}/>
        } else {
          <RulingBadge ruling={line.ruling}/>
        }
        else => if line.change().sign == 0 {
          <span class="muted unpaid">
            <small>"{line.change().label.lower_ascii()} "</small><del>{euros(line.price)}</del>
          </span>
        } else {
          "{euros(line.price * line.change().sign)}"
        }
      }
    }
  </Table>
}

pub view ChangedSteps(lines: List<StepLine>) {
  live columns = [
    column("label", "Remove and refit", sortable: false, cell_class: "wrap"),
    column("is_paid", "Change", cell_class: "change", has_data: false),
    column("minutes", "Time", sortable: false),
  ]
  live table = data_table.table(lines, step => "{step.id}", @columns, whole_list(lines.size))

  <Table table={@table} label="Labor" class="labor" cards={false}>
    view cell(step, field) {
      change = step.change()
      match field {
        "label" => <span class.muted={change.sign == 0}>{step.label}</span>
        "is_paid" => <span class="badge {tone(change)}">{change.label}</span>
        else => if change.sign == 0 {
          <del class="muted">{minutes_text(step.minutes)}</del>
        } else {
          "{minutes_text(step.minutes * change.sign)}"
        }
      }
    }
  </Table>
}

table tone(change: Change) -> Literal {
  :gained                  => "success"
  :taken_back              => "danger"
  :already_paid or :unpaid => "muted"
}
