// What an assessor has to do before anyone can claim. It goes once it's all done.
import icons { Icon }
import ../../src/setup

pub view FirstSteps() {
  live progress = Server.setup.progress()

  done = @progress else return

  if done.has_parts and done.has_dealer and done.has_dealers_person { return }
  <div class="receipt stack">
    <h2>"Before the first claim"</h2>
    <Step href="/machines" is_done={done.has_parts}>"List a machine and its parts"</Step>
    <Step href="/dealers" is_done={done.has_dealer}>"Add a dealer and its hourly rate"</Step>
    <Step href="/people" is_done={done.has_dealers_person}>"Invite someone who works there"</Step>
  </div>
}

view Step(href: Href, is_done: Bool, children: view()) {
  <div class="row">
    if is_done {
      <Icon name={icons.circle_check} class="success"/>
      <s class="muted">children()</s>
    } else {
      <Icon name={icons.circle}/>
      <a href={href}>children()</a>
    }
  </div>
}
