// The boxes for ticking parts, which the forms for a claim and for an adjustment share.
import text_search
import ../../share/parts { Part, PartId }
import ./formats { euros }

pub data PartGroup { key heading: Text, parts: List<Part> }

// The two forms' lists have different types, and a view can't take the draft of just any type. So
// the form ties each `PartBox` to its list, and names that as `form-part`.
//
// A tick that's in no group has no box. It gets `stray_warning` and a button, which passes all such
// ticks to `on.untick`.
pub view PartTicks(
  heading: Str,
  groups: List<PartGroup>,
  ticked: List<PartId>,
  stray_warning: Str,
  box: view(Part),
  on.untick: List<PartId>,
  ...div,
) {
  var search = ""
  live offered = Set.of(groups.flat_map(group => group.parts.map(part => part.id)))
  live strays = ticked.filter(id => not @offered.has(id))
  live found = groups
    .map(group => PartGroup { ..group, parts: group.parts.filter(part => is_found(part, @search)) })
    .filter(group => not group.parts.is_empty())

  <div class="stack">
    <div class="row" tabindex="-1" ...>
      <h2>{heading}</h2>
      // Enter would otherwise send the form.
      <input
        class="end find-part"
        type="search"
        aria-label="Find a part"
        placeholder="Find a part"
        value={edit @search}
        on.keydown.enter.prevent={}
      />
    </div>
    if not @strays.is_empty() {
      <div class="alert warning row">
        <span>{stray_warning}</span>
        <button type="button" class="small" on.click={on.untick(@strays)}>"Untick it"</button>
      </div>
    }
    if @found.is_empty() { <p class="empty">"No parts were found."</p> }
    <div class="ticks">
      for group in @found {
        <fieldset>
          <legend>{group.heading}</legend>
          for part in group.parts { box(part) }
        </fieldset>
      }
    </div>
  </div>
}

pub view PartBox(part: Part, ...input) {
  <label>
    <input type="checkbox" aria-label={part.label()} value={part.id} .../>
    <span>"{part.details.name} " <small>{part.details.number}</small></span>
    <span class="number">{euros(part.details.price)}</span>
  </label>
}

fn is_found(part: Part, search: Str) -> Bool {
  text_search.contains("{part.details.name} {part.details.number}", search.trim())
}
