// A correction's form takes in a colleague's save one field at a time, which could leave one
// person's ticks on the other's machine. Its draft can't say which machine a tick was made for, so
// that's stored beside it.
import drafts
import json { Json }
import storage
import ../../share/parts { PartId }

pub data Ticks { machine_id: Text, parts: List<PartId> }

// What the person chose on the form at `path`, and what the claim had before that.
data Choice { path: Text, own: Ticks, began_from: Ticks }

pub Ticks is Json
Choice is Json

// Someone else has since saved another choice, and one of the two changed the machine.
fn Choice.is_crossed_by(self, saved: Ticks) -> Bool {
  is_one_machine = saved.machine_id == @began_from.machine_id == @own.machine_id
  saved != @began_from and saved != @own and not is_one_machine
}

// A claim may have a draft in each tab, and a draft's id changes when another tab takes it over. So
// a choice is recognized by what it holds.
pub helper own_ticks(path: Text, saved: Ticks) {
  live stored = storage.slot("own ticks", List<Choice>(), area: :unsent, shows_notice: false)
  var latest: Choice? = none
  live choices = @stored.value.filter(it => it.path == path)
  pub live are_crossed = @choices.any(it => it.is_crossed_by(saved))

  task forget_finished {
    paths = drafts.all.map(draft => copy draft.path)
    @stored.change(all => all.retain(it => paths.has(it.path)))
  }

  pub fn note(own: Ticks) {
    (earlier, choice) =
      (copy @latest, Choice { path, own, began_from: @latest?.began_from else saved })
    @latest = choice
    @stored.change(all => {
      if all.find_where(it => it == earlier) is some(at) { _ = all.remove(at) }
      all.push(choice)
    })
  }

  // Returns these parts if they were ticked together for this machine, and otherwise some that
  // were.
  pub fn made_for(shown: Ticks) -> List<PartId> {
    if @latest?.own == shown or @choices.any(it => it.own == shown) { return shown.parts }
    if shown.machine_id == saved.machine_id { return saved.parts }
    @choices.last_where(it => it.own.machine_id == shown.machine_id)?.own.parts else []
  }
}
