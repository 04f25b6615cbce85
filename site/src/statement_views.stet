// The three pieces of a statement: its parts, its labor and its totals.
import extra/data_table { Query, Table, column }
import ../../share/ruling { Ruling }
import ../../share/statement { PartLine, Statement }
import ../../src/claims { PartVersion }
import ./formats { euros, minutes_text }
import ./ruling_controls { RulingButtons }

// A statement is never split into pages.
pub fn whole_list(lines: Int) -> Query { Query { page_size: max(lines, 1) } }

// The parts in `rulable` get the assessor's buttons.
pub view PartLines(lines: List<PartLine>, rulable: List<PartVersion>) {
  live columns = [
    column("name", "Part", sortable: false, cell_class: "wrap"),
    column("ruling", "Ruling", has_data: false),
    column("price", "Price", sortable: false),
  ]
  live table = data_table.table(lines, line => "{line.id}", @columns, whole_list(lines.size))

  <Table table={@table} label="Parts replaced">
    view cell(line, field) {
      match field {
        "name" => <PartName line={line}/>
        "ruling" => if rulable.first_where(it => it.part == line.id) is some(version) {
          <RulingButtons line={line} version={version}/>
        } else {
          <RulingBadge ruling={line.ruling}/>
        }
        else => <Figure text={euros(line.price)} is_paid={not line.is_refused()}/>
      }
    }
  </Table>
}

view PartName(line: PartLine) {
  <div class="part-name">
    <Mark line={line}/>
    <div>
      "{line.name} " <small class="muted">{line.number}</small>
      if line.ruling is some(:refused(reason)) { <p class="danger">{reason}</p> }
    </div>
  </div>
}

pub view RulingBadge(ruling: Ruling?) {
  match ruling {
    none => <span class="badge">"No ruling"</span>
    some(:approved) => <span class="badge success">"Approved"</span>
    some(:refused(_)) => <span class="badge danger">"Refused"</span>
  }
}

pub view StepLines(statement: Statement) {
  live columns = [
    column("label", "Remove and refit", sortable: false, cell_class: "wrap"),
    column("needed_by", "Needed for", cell_class: "wrap", has_data: false),
    column("minutes", "Time", sortable: false),
  ]
  live table = data_table.table(
    statement.steps,
    step => "{step.id}",
    @columns,
    whole_list(statement.steps.size),
  )

  <Table table={@table} label="Labor" class="labor" cards={false}>
    view cell(step, field) {
      match field {
        "label" => <span class.muted={not step.is_paid}>{step.label}</span>
        "needed_by" => <div class="marks">
          for mark in step.needed_by { <Mark line={statement.parts[mark - 1]}/> }
          if step.is_paid and step.needed_by.size > 1 { <small class="muted">"paid once"</small> }
        </div>
        else => <Figure text={minutes_text(step.minutes)} is_paid={step.is_paid}/>
      }
    }
  </Table>
}

// A repair's number, which ties it to the steps that it needs.
view Mark(line: PartLine) {
  <span
    class="mark"
    class.approved={line.ruling is some(:approved)}
    class.refused={line.is_refused()}
    title={line.label}
  >
    "{line.mark} "
  </span>
}

view Figure(text: Str, is_paid: Bool) {
  if is_paid {
    {text}
  } else {
    <span class="muted unpaid"><small>"not paid "</small><del>{text}</del></span>
  }
}

pub view Totals(statement: Statement, total_label: Str) {
  live payment = statement.payment

  <dl class="totals">
    <div><dt>"Parts"</dt><dd>{euros(@payment.for_parts)}</dd></div>
    <div>
      <dt>
        "Labor "
        <small class="muted">
          "{minutes_text(@payment.minutes)} at {euros(statement.hourly_rate)}/h"
        </small>
      </dt>
      <dd>{euros(@payment.for_labor)}</dd>
    </div>
    <div class="total"><dt>{total_label}</dt><dd>{euros(@payment.total)}</dd></div>
  </dl>
  if statement.minutes_apart is some(apart) and apart > @payment.minutes {
    <small class="muted">
      "One at a time, these repairs would take {minutes_text(apart)}. Sharing steps saves {minutes_text(apart - @payment.minutes)}."
    </small>
  }
}
