// No form that changes a saved value may undo what someone else has saved since it was opened. List
// each such form here.
import test_tabs { BrowserTab }
import server/scenarios { wait }
import ../share/parts { wand }
import ./account { signed_in }
import ./desk { Desk }
import ./main { play }

table Form | field: Str             | typed: Str | save: Str {
  dealer   | "Hourly rate (€)"      | "61.50"    | "Save"
  machine  | "Warranty (months)"    | "36"       | "Save"
  part     | "Price (€)"            | "70.00"    | "Save"
  employer | "Dealer they work for" | "Berg"     | "Save"
  visit    | "Customer"             | "Bar Sole" | "Save correction"
}

fn Form.open(self, desk: Desk) -> BrowserTab {
  (address, clicks): (Text, List<Text>) = match self {
    :dealer => ("/dealers", ["Edit Rossi"])
    :machine => ("/machines/{desk.machine}", ["Edit machine"])
    :part => ("/machines/{desk.machine}", ["Edit Wand (P-6)"])
    :employer => ("/people", ["Change ann@example.com", "Change dealer"])
    :visit => ("/claims/ROS-0001", ["Correct"])
  }

  person = match self {
    :visit => desk.ann
    :employer => signed_in("admin")
    else => desk.ida
  }

  tab = person.open_tab(address)
  for label in clicks { tab.click(label) }
  tab
}

test "saving a form that was left open doesn't undo a newer save" with scenarios, test_tabs {
  set_time_limit(2m)
  play(() => {
    (desk, form) = (Desk(), each(Form.all))
    _ = desk.send(desk.ann, [wand])
    (stale, fresh) = (form.open(desk), form.open(desk))
    before = fresh.value(form.field)
    fresh.type(form.field, form.typed)
    newer = fresh.value(form.field)
    expect newer != before
    fresh.click(form.save)

    // The stale page may or may not have heard of the change.
    wait(each(0s, 1m))
    stale.click(form.save)
    expect form.open(desk).value(form.field) == newer
  })
}
