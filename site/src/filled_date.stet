// A new claim's "Installed on", which follows the date on record until a date is typed.
import drafts
import editing { Draft }
import json { Json }
import storage
import time { Date }
import ./layout { Field }

// `offered` is none from when `machine` changes until the server answers, so another machine's date
// is never left in the field.
pub view FilledInDate(edit field: Draft<Date>, machine: Text, offered: Date?) {
  live fills = remembered_fills()

  // Whatever is in the field counts as typed, unless it's the date that this tab filled in.
  live is_typed = not @field.text().is_empty() and @field.text() != @fills.own_date

  task follow {
    restart on machine, offered

    // A blank field may be about to get its draft back, so its fill isn't forgotten for nothing.
    if @is_typed or (@field.text().is_empty() and offered is none) { return }
    editing.enter(edit @field, offered.map(day => "{day}") else "")
    @fills.replace_own(@field.text())
  }

  // Once someone has typed a date, or gone on with it here, it counts as typed in every tab.
  task keep {
    run while @is_typed and drafts.all.any(it => it.has_form and it.has_new_edits)
    restart on @field.text()

    @fills.end_everywhere(Text(@field.text()))
  }

  <Field
    label="Installed on"
    type="date"
    value={edit @field}
    required
    on.input={@fills.replace_own("")}
    on.reset={@fills.replace_own("")}
  />
}

// A draft can't say who entered its date, and it outlasts a reload and moves between tabs. So each
// tab remembers its own fill, which counts only while it's also on a list that all tabs can change.
helper remembered_fills() {
  live own = storage.slot("filled-in date", Fill {}, area: :session, shows_notice: false)
  live standing = storage.slot("standing filled-in dates", Fills {}, shows_notice: false)
  pub live own_date: Text = if @standing.value.all.has(@own.value) { @own.value.date } else { "" }

  // A blank date just ends this tab's last fill.
  pub fn replace_own(date: Str) {
    (last, next) = (copy @own.value, Fill { date, mark: "{Random.below(1 << 50)}" })
    @own.set(next)
    @standing.change(fills => {
      fills.all.retain(fill => fill != last)
      if not date.is_empty() { fills.all.push(next) }
    })
  }

  pub fn end_everywhere(date: Str) {
    @standing.change(fills => fills.all.retain(fill => fill.date != date))
  }
}

// The random mark tells one tab's fill from another's that has the same date.
data Fill { date: Text = "", mark: Text = "" }
data Fills { all: List<Fill> = [] }

Fills is Json

// Browsers hold a fill as one text, such as "2024-05-10 7".
Fill is StandIn {
  fn stand_in(self) -> Text { "{@date} {@mark}" }

  fn from_stand_in(take stored: Text) -> Fill? {
    (date, mark) = stored.cut(' ')
    Fill { date, mark: mark else "" }
  }
}
