// What an assessor has to do before anyone can claim. It goes once it's all done.
import icons { Icon }
import ../../src/setup

pub view FirstSteps(is_admin: Bool) {
  live progress = Server.setup.progress()

  done = @progress else return

  if done.has_parts and done.has_dealer and done.has_dealers_person { return }
  <div class="receipt stack">
    <h2>"Before the first claim"</h2>
    <Step href="/machines" is_done={done.has_parts}>"List a machine and its parts"</Step>
    <Step href="/dealers" is_done={done.has_dealer}>"Add a dealer and its hourly rate"</Step>
    if is_admin {
      <Step href="/people" is_done={done.has_dealers_person}>"Invite someone who works there"</Step>
    } else {
      <Step is_done={done.has_dealers_person}>
        "Ask an admin to invite someone who works there"
      </Step>
    }
  </div>
}

view Step(is_done: Bool, href: Href? = none, children: view()) {
  <div class="row">
    if is_done {
      <Icon name={icons.circle_check} class="success"/>
      <s class="muted">children()</s>
    } else {
      <Icon name={icons.circle}/>
      if href is some(screen) { <a href={screen}>children()</a> } else { <span>children()</span> }
    }
  </div>
}
