// Keeps a correction's ticks with the machine that they were made for, since the same id is another
// part on another machine.
//
// The form takes in a colleague's save one field at a time, which could leave one person's ticks on
// the other's machine. Its draft can't say which machine a tick was made for, so that's stored
// beside it.
import calls { Edit }
import drafts
import editing { Draft }
import json { Json }
import storage
import ../../share/parts { PartId }
import ../../share/visit { Visit }

data Ticks { machine_id: Text, parts: List<PartId> }

// What the person chose on the form at `path`, and what the claim had before that.
data Choice { path: Text, own: Ticks, began_from: Ticks }

Ticks is Json
Choice is Json

// Someone else has since saved another choice, and one of the two changed the machine.
fn Choice.is_crossed_by(self, saved: Ticks) -> Bool {
  is_one_machine = saved.machine_id == @began_from.machine_id == @own.machine_id
  saved != @began_from and saved != @own and not is_one_machine
}

fn ticks_in(draft: Draft<Visit>) -> Ticks {
  Ticks { machine_id: draft.machine_id.text(), parts: draft.replaced.value() else [] }
}

pub fn put_ticks(edit draft: Draft<Visit>, parts: [PartId]) {
  draft.replaced.clear()
  for part in parts { draft.replaced.add().set(part) }
}

// `on.mend` gives the ticks that have to replace the draft's. `draft` is as it was last drawn, so
// the form's handlers pass theirs as `entered`.
//
// A claim may have a draft in each tab, and a draft's id changes when another tab takes it over. So
// a choice is recognized by what it holds.
pub helper own_ticks(path: Text, saved_visit: Visit, draft: Draft<Visit>, on.mend: List<PartId>) {
  live saved = Ticks { machine_id: saved_visit.machine_id, parts: saved_visit.replaced }
  live shown = ticks_in(draft)
  live stored = storage.slot("own ticks", List<Choice>(), area: :unsent, shows_notice: false)
  live choices = @stored.value.filter(it => it.path == path)
  var latest: Choice? = none
  var has_tried_saving = false

  // The form calls this when its person has chosen a machine or changed a tick.
  pub fn note_choice(entered: Draft<Visit>) {
    earlier = copy @latest
    choice = Choice { path, own: ticks_in(entered), began_from: earlier?.began_from else @saved }
    @latest = choice
    @stored.change(all => {
      if all.find_where(it => it == earlier) is some(at) { _ = all.remove(at) }
      all.push(choice)
    })
  }

  // The form calls this when Save is pressed. Only the first press on a whole form can be stopped.
  pub fn stops_this_save(entered: Draft<Visit>) -> Bool {
    if @has_tried_saving or entered.value() is none { return false }
    @has_tried_saving = true
    @choices.any(it => it.is_crossed_by(@saved))
  }

  task keep_with_machine {
    restart on @shown

    parts = made_for_shown_machine()
    if parts != @shown.parts { on.mend(parts) }
  }

  // Returns the shown parts if they were ticked together for the shown machine, and otherwise some
  // that were.
  fn made_for_shown_machine() -> List<PartId> {
    if @latest?.own == @shown or @choices.any(it => it.own == @shown) { return @shown.parts }
    if @shown.machine_id == @saved.machine_id { return @saved.parts }
    @choices.last_where(it => it.own.machine_id == @shown.machine_id)?.own.parts else []
  }

  task forget_finished {
    paths = drafts.all.map(it => copy it.path)
    @stored.change(all => all.retain(it => paths.has(it.path)))
  }
}

// A draft that comes back stops by itself only where both people changed the same field. This takes
// the form's Edit, which triggers that stop, so that nobody is stopped for both reasons in turn.
pub fn stop_to_check(_change: Edit<Visit>) {
  fail calls.invalid(
    "Someone else has changed this claim's machine or parts. Check both, and save again."
  )
}
