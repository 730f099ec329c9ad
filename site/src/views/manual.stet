// The instructions, which stand beside the tally on a wide screen and open from the menu on a
// phone.
import ../rules/cases { Tally }
import ./marks { Marks }

pub view Manual() {
  <div class="manual">
    <p class="purpose">
      "For the clerk of an overbooked court, who has to decide who can be told to come back later."
    </p>
    <GateFigure/>
    <Procedure/>
    <OnCall/>
    <Releasing/>
    <Key/>
  </div>
}

view GateFigure() {
  <figure>
    <svg
      viewBox="0 0 300 112"
      role="img"
      aria-label="One stroke is 5 minutes, and a gate of five is 25"
    >
      <path class="gate" d="M41 14l-1 64M63 14l1 64M88 14l-1 64M110 14l1 64M22 64l108-36"/>
      <path
        class="leader"
        d="M119 17l9-5h34M22 88v16M130 88v16M22 96h140M30 92l-8 4 8 4M122 92l8 4-8 4"
      />
      <text x="168" y="17">"One stroke, 5 min"</text>
      <text x="168" y="101">"One gate, 25 min"</text>
    </svg>
    <figcaption>"Fig. 1. The unit of hearing time"</figcaption>
  </figure>
}

view Procedure() {
  <section>
    <h2 class="section-title">"Procedure"</h2>
    <ol>
      <li>
        "Tap "
        <b>"Stroke"</b>
        " once for every five minutes that a case asks for, and again if it needs more."
      </li>
      <li>
        "Tap "
        <b>"Send away"</b>
        " as you give a party the time on it. They’ll never show as due before then."
      </li>
      <li>
        <b>"Call"</b>
        " each case, and "
        <b>"End"</b>
        " it to strike off the strokes that it didn’t need."
      </li>
      <li>"Tap a case’s name to give another time, hold it, or put it off."</li>
    </ol>
    <p class="caution">
      <b>"Caution. "</b> "Cases below the heavy rule won’t be reached as things stand. "
      "A red line under the score says if the court will sit idle, and still run out of time. "
      "Undo takes back your last tap, but not the time that has passed."
    </p>
  </section>
}

view OnCall() {
  <section>
    <h2 class="section-title">"Parties on call"</h2>
    <ol>
      <li>
        "To say “Go, and I’ll ring you”, tap the case’s name and choose their notice under "
        <b>"On call"</b>
        ". They’re never due sooner than that from now, or before a time that you gave them."
      </li>
      <li>
        "When the page says "
        <b>"Ring now"</b>
        ", phone them, and tap it as you give them the time on it. They’re then simply away. "
        "It warns you early, since the hearing that’s on may collapse."
      </li>
      <li>
        "If they turn up first, tap the case’s name and "
        <b>"They’re here"</b>
        ". A case can’t be called on while it’s on call."
      </li>
    </ol>
    <p class="caution"><b>"Note. "</b> "The page makes no calls, and keeps no phone numbers."</p>
  </section>
}

view Releasing() {
  <section>
    <h2 class="section-title">"Releasing till after lunch"</h2>
    <ol>
      <li>
        "When those who won’t be reached before lunch can go, open Menu and tap "
        <b>"Release till"</b>
        " the time that lunch ends. Each waiting case that isn’t due before lunch is sent away "
        "till then, unless it has a later time or is on call."
      </li>
      <li>
        <b>"Record of taps"</b>
        " says who was released. They’re still owed. Tap a case’s name to ask one back, or "
        <b>"Undo"</b>
        " to take back the whole release."
      </li>
    </ol>
    <p class="caution">
      <b>"Note. "</b> "It acts once, so use it again if more cases slip past lunch. "
      "Menu only has it while there’s somebody to release."
    </p>
  </section>
}

view Key() {
  <section>
    <h2 class="section-title">"Reading the marks"</h2>
    <ul>
      <li><Marks tally={Tally { unspent: 3 }}/>"Still to be heard"</li>
      <li><Marks tally={Tally { spent: 3 }}/>"Spent"</li>
      <li><Marks tally={Tally { unspent: 3 }} short={3}/>"Cut off when the court rises"</li>
      <li><Marks tally={Tally { struck: 3 }}/>"Struck off"</li>
      <li><Marks tally={Tally { overrun: 3 }}/>"Overrun"</li>
    </ul>
  </section>
}
