import ../desk
import ../rules/drill { Step, current_step }

pub view DrillCard() {
  <div class="drill" role="status">
    if current_step(desk.day) is some(step) {
      <span class="step">"Drill" <b>"{Int(step) + 1}/{Step.all.size}"</b></span>
      <p><span>{step.story}</span><b>{step.instruction}</b></p>
    } else {
      <span class="step">"Drill" <b>"Over"</b></span>
      <p>
        <span>"Carry on here for as long as you like."</span><b>"Your own list is in the menu."</b>
      </p>
    }
  </div>
}
