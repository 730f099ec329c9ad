# Courtroom Minutes Tally

A one-handed tally of hearing time promised against sitting time left, for a court clerk deciding who can be told to come back later. It's a web page with no server, written in Stet. Stet's pages are experimental, and this one has only been tried in Chromium, and not on a real phone.

    stet run --watch    # serves it at http://127.0.0.1:8080, and needs Node 22.15 or later
    stet prove
    stet test           # some of the tests need Chromium
    stet release        # writes the site to site/dist

## Using it

The page opens on a made-up list with a practice clock, and a seven-step drill that shows how it works. **Menu** can hide the drill and show it again, a choice that outlasts a reload and isn't a tap for Undo. **Run** plays a minute each second.

- Tap **Stroke** beside a case for every five minutes that it asks for, and again when it overruns.
- The score compares minutes owed with sitting minutes left. The heavy rule marks where the day runs out, and any strokes that it cuts off a case turn red.
- A red line under the score, such as "65 min idle, 55 min won’t fit", shows just when both figures are above zero. Idle is the sitting minutes from now in which the forecast hears nobody while a ready case is still to come, even one that's away until after the court rises. Won't fit is the minutes to go on ready cases that the forecast can't give before the court rises. The line is pinned with the score, and on a phone that's on its side they scroll together.
- **Send away** records the time that's written on it. Tap a case's name to give another time, rub out a stroke, hold it as not ready, or put it off.
- **Call** starts the next hearing, and **End** strikes off its remainder. **Undo** names the tap that it will take back.
- **Sitting hours** are the whole day's. Setting them recounts every hearing of that day, whether it's on or has stopped. That can give strokes back or spend more, but never adds or removes one, and Undo reverses it. A day has one lunch, so those fields can't serve for a second break.
- No strokes are spent outside the hours. A hearing that's on then has **Paused / Set hours** in place of "In court", which opens Sitting hours and records no tap.
- **Menu** adds cases, changes the order and the hours, and moves the controls for a left hand. It also leads to your own list, which runs on the real clock. Both lists are kept in the browser.
- A new day on your own list keeps the last one's hours. Until its first tap that isn't a Stroke, it shows all four times above the list, with **Change hours**. So does a list that's started again, or has had every tap undone.

### On call

On call is for "Go, and I'll ring you twenty minutes before". The page makes no calls and keeps no phone numbers.

- The panel of a waiting or not-ready case offers **On call** at 10, 20 or 30 minutes' notice, and choosing again replaces it. A ready case is still owed. A time already given still binds, and the row's notes show both, as in "told 14:30 · 20 min notice".
- The forecast treats them as if rung this minute, so it passes over them until now plus their notice. Notice runs by the clock, through lunch too.
- **On call / Ring for 12:00** takes the place of Send away or Away till. Its time is the first sitting minute that's no earlier than now plus their notice, or than a time already given. A tap gives them that time, as of the tap, and they're then simply away. If no such minute is left today, the row says **On call / Too late**. When nothing is on and the next case above the rule is on call, the main button rings them.
- It's time to ring just when they're above the heavy rule, and the clock minutes until they're due are at most their notice, plus five, plus the minutes to go on any hearing that's on, which may collapse. Their control then turns red and says **Ring now**, and a line with the score names them all, soonest due first. Nobody is rung without a tap. Neither that line nor the idle one moves the rows as it comes or goes.
- Giving a time from the panel takes them off call, and one that's sooner than now plus their notice is refused. **They’re here**, in place of Ask them back now, takes them off call and gives them the present time. A case that's on call can't be called on.
- Every other tap keeps the notice, and carrying over drops it. A case that isn't ready has no Ring and no reminder. One that's put off is still on call, so it shows its notice and has They’re here.

### Release till after lunch

Release is for "Anyone we won't reach before lunch isn't needed till two".

- **Release till 14:00** in Menu shows the time that lunch ends, and asks for no confirmation. It gives that time to each waiting case that the forecast, as of the tap, doesn't start before lunch, on either side of the heavy rule. They're then simply away: they're still owed, and each can be asked back.
- It leaves alone a case that starts before lunch and breaks for it, the hearing that's on, cases that aren't ready, and parties on call. A party that already has that time or a later one keeps it, and isn't counted.
- It acts once. Later strokes, new cases and new hours don't change who was released, or till when. She can use it again.
- It's offered until lunch ends, if there is a lunch and the court sits at the minute when it ends, and is left out of Menu when it would change nothing. If it turns out to change nothing by the time she taps, it's refused with "There’s nobody to release.", and no tap is recorded.
- It's one tap. Undo names it "5 released till 14:00", counting just the cases that it changed, and Record of taps adds their numbers, lowest first.
- In a tab that's behind, it goes by the saved list, hours and clock, as a Ring does. It's refused, and the tab catches up, if it would release a case that isn't yet on her screen.

## The rules, and what's proved

These are proved of every answer that the code in site/src/rules gives. Drawing and saving those answers is only tested.

| Rule | What's proved | Where |
|-|-|-|
| Minutes owed equal the unspent strokes on ready cases | The total is five minutes for each unspent stroke on a case that's waiting or being heard. Adding or rubbing out a stroke changes a ready case's share by exactly five, and no other tap adds or removes a stroke on a listed case. End strikes off exactly what it was owed. | court_list, cases |
| Lunch never counts as sitting time | Sitting time equals a count, minute by minute, of when the court is open and not at lunch. Strokes are spent by that same measure, and nobody is due during lunch. Whatever hours the day is given, a case gains just the minutes when it's on and the court is sitting by those hours, and no tap adds to them or takes from them. Setting the hours changes no case's strokes, stage or time given. | hours, cases, court_list, forecast |
| A party is never due before the time they were given | A Send away, a Ring or a release that's accepted records its time. Going on call, ringing and releasing never bring a time forward. Until it's undone or they're given another, as They’re here does, the day's forecast never has them due earlier and their case can't be called earlier, whatever other taps are recorded and whatever the clock says. Starting again or carrying over begins a new day, without those times. | day, court_list, cases, forecast |
| A party on call always gets their notice | The forecast never has them due sooner than their notice from now. A Ring or a time from the panel gives them at least that, and the only other tap that takes them off call is They’re here. Once they're off call, she can give them a sooner time. A case that's on call is never being heard. | forecast, cases, court_list |
| A release never changes the minutes owed, or any case's strokes | It gives its time to the cases that it names, and changes nothing else about any case. The total that's owed is the same just before and just after it. | court_list |
| A release never sends away a party that's due before lunch | Each case that the saved day's forecast starts before lunch, as of the tap, is left exactly as it was. | release, notebook |
| Undo takes back the last tap, and not the clock | The list is the result of making each recorded tap in turn, so an accepted tap shows in it. Undo drops just the last one. After any accepted tap, any wait that day and an Undo, the list and the record are as they were, and the clock shows the later time. | day, notebook |

These are proved too:

- **Taps.** In a tab that's up to date, each is accepted exactly when it makes sense, apart from a form that the rule for forms refuses. For instance, a case can be called just when it's waiting, its party is neither away nor on call, and the court is free. A tap that's refused changes nothing. A tap on a case leaves the others alone, renaming changes neither its strokes nor its time, and moving it changes only the order. The court hears at most one case at a time, and no two cases share a number. A saved tap is left uncounted just when today's rules would have refused it.
- **The forecast.** It has each ready case once, with no overlaps. The hearing that's on comes first, and then always a party that can start soonest, as soon as they can. Each gets the time that it has to go, or else all that's left, and the rest is what won't fit. The heavy rule falls after the last case that's on, or is due before the court rises. Usually several could start then, and taking them in the list's order is only tested.
- **The red line.** Won't fit is the time that the forecast's cases have to go, less what it gives them, and idle is the rest of the sitting time until the last of them is over. If the score has time to spare while any minute won't fit, the line is called for.
- **Send away** offers a party that's waiting, and is neither away nor on call, the last quarter hour that's at least ten minutes off, is at least five minutes before their turn, and leaves at least half an hour of sitting time, whenever there is one.
- **Ringing** gives just the time that's described above, by the saved day and its clock. In a tab that's up to date, a waiting party on call can be rung whenever there is such a time.
- **The reminder** picks from the forecast, in its order, just the parties that it's time to ring. It's never too late to ring any of them, and the time that they'd be given is no later than they're due.
- **Release** is till the end of lunch, and names just the cases that are described above, lowest first. There's one to offer just when lunch is yet to end, the court sits when it does, and there's such a case. It's then accepted as one tap, unless her tab hasn't shown one of those cases, or the rule below for a tab that's behind refuses it.
- **The two lists.** A tap or an Undo on one leaves the other alone, and the practice clock leaves the clerk's own alone. Her list follows the phone's clock just when it has the phone's date, and otherwise stands at 23:59. The clock never takes a case or a tap from a list that has cases. Carrying over keeps just the cases and strokes that are described below, and does nothing to a list that's already today's.
- **A tab that's behind.** A tap is accepted only if the saved day began with the same list as the one on her screen, and has every tap that she saw. Undo, and Start again on her own list, go through just when it has those taps and no more. So Undo takes back the last tap that she saw. No claim stops her other taps from replacing a time that another tab has set, or Start today empty and Carry over from discarding that tab's taps.
- **Forms.** No tap replaces hours, a name or a matter that differ from those of the day that she was shown. Set hours and Rename are refused just when what they'd replace does differ, or by the rule above. That each form is judged by the day that it opened on is only tested.
- **Start again, Start today empty and Carry over** only happen after she has said yes to a question. The claims don't cover what the question says.
- **Nothing is saved** until the tab has checked the save, and that check has said yes. That the check says no to a save that the tab has stopped being able to read is only tested.

Those last two are claims in app.stet, and cover every control and timer on the page. They rely on Stet's experimental model of pages.

**Only tested.** Apart from those last claims, the proofs stop at the rules, and don't cover desk.stet or the views.

- That the page draws those figures, and that each control makes the right tap on the right list. Page tests compare the score, rows, strokes and gauge with answers worked out by hand, and read the brief's four rules back through whole days of shuffled taps.
- That the reminder's line and red controls show the parties that were picked, when the main button rings, and that ringing changes nobody's turn.
- That Menu shows Release just when there's one to offer, what Undo and the record call it, and that releasing changes nobody's turn.
- That no other control loses her list. No claim stops desk.stet from saving a whole new notebook over it.
- That the forecast follows the list's order. The forecast, the red line's figures and the time that each case was heard are compared with models that sit through the day a minute at a time.
- Where the rows for lunch and idle time fall, the minutes of an overrun, the times in a case's panel, and the reason that's given for a refusal.
- That the red line is left out unless both figures are above zero, and when Paused, Not counted and a new day's hours are shown.
- Saving, opening a day that this or an earlier version saved, two tabs at once, a tab that has missed another's save, and the warning in one that's out of date.
- Reading the phone's clock and time zone, the drill, the focus and the layout.
- That Stroke stays under her thumb, which is tried on drawn lists, screens and scrolls, and that a second touch on another control does nothing, which is tried in the list, Menu, the panels and a question.

**Checked at run time.** A saved notebook is checked as it's read, for times within the day, hours in order, at most one hearing, no hearing on call, and cases numbered from 1 with no repeats. If it fails as the page opens, the page says so and starts with new lists, and the next save keeps the old text in the browser as `notebook.unread`. Arithmetic that isn't proved safe has a guard, which stops that tap or view if it fails.

## What the brief left open

- A party that's sent away is still ready, so their minutes are still owed. The court passes over them until they're back, and the rows follow that order. If there's nobody else to hear, the list shows the idle time. The score's three figures don't subtract it, which is why it has the red line.
- The time that binds is the last one that the clerk gave. If a party is back early, **Ask them back now** gives them the present time.
- Send away offers the last quarter hour that's at least five minutes before the case is due, and leaves half an hour of sitting time.
- A party on call is blue in the gauge, like one that's away.
- Release is Menu's top item, so the others stay where they are as it comes and goes. On a short screen the items are 44 px high, so that all ten fit at 320 by 568. Below that, Menu scrolls.
- A row's Stroke stays where it is on the screen when it's tapped, and for two seconds after, unless she scrolls or taps something else. The page scrolls to make up for whatever comes or goes. Where it can't, it leaves blank room above or below the list, until her next tap of another kind. In a panel, the tally shrinks to stay on one line, so that Stroke stays put there too.
- The score has a fixed height, and its figures shrink to make room for the two lines. On a phone 320 px wide, that holds the idle line and about ten names. A longer reminder lies over the top of whatever is below it.
- A stroke is spent once all five of its minutes have been sat. Due times go by the exact minute, so the score can be up to four minutes gloomier for each part-heard case.
- A saved day's taps are made again by today's rules, which also decide how much of an overrun a Stroke inks in. If one can no longer be made, such as rubbing out a stroke that now counts as spent, **Record of taps** marks it "Not counted". Undo takes it off the record like any other.
- An overrun is drawn in broken red strokes, and owes nothing. The next Stroke inks those in, and adds one to spend.
- An estimate of more than 24 hours is refused.
- A touch does nothing if it comes less than a second after the last touch that counted, is within 20 px of it, and lands on a different control. What's outside a panel, a question or Menu is a control too, since it closes them. Runs of touches on one control all count, and the mouse and the keyboard aren't affected. The page can't know what she meant, so a slower second touch presses whatever has come under her thumb, and a quick one that she did mean has to be made again.
- A double click on the main button (Call, End or Ring) counts once, and so do touches that are less than half a second apart.
- By keyboard, the focus goes to a case's name after its Send away, Ring or Mark ready, and when a panel that was opened from its row closes. A touch or a click doesn't move it.
- A half-entered case is kept if its form closes, until the page is reloaded. Closing Rename or Sitting hours cancels it.
- A case that starts before the court rises is above the rule, even if it won't finish.
- Tabs share both lists. A tap or an Undo goes to the list that its tab was showing, and is judged by what was last saved. It's refused, and the tab catches up, if it could change a case or take back a tap that she hasn't seen. A panel closes if another tab switches or replaces its list, or undoes a tap from before it opened.
- **Set hours** is refused if the saved hours aren't those that its form opened with, and Rename's **Save** if that case's name or matter isn't, whether or not her tab has heard of the change. The form closes, no tap is recorded, and she's told that the list has changed. Other taps in another tab don't stop either form.
- If the save changes to something that an open tab can't read, as after an update, that tab refuses every tap and saves nothing, even with the practice clock running. It says "This tab is out of date. Reload it before you go on." in front of everything else. A tab that hasn't heard of the change finds out at its next tap. That ends if the save becomes readable again, and any open panel is as she left it.
- On any other date, even an earlier one, the clerk's own list stops at 23:59, and goes on if its date comes back. An empty list moves to the new date by itself, and keeps only its hours.
- On another date, the page offers to carry over the cases that weren't ended or put off, numbered afresh from 1, with their unspent strokes and without their notices or the times that were given. Undo can't reverse that, starting empty or **Start again**, so each asks first.

## The code

site/src/rules has the rules, with no vars or views. desk.stet holds the state and saves it, and site/src/views draws it. There, row_hold.stet keeps Stroke in place, and double_touch.stet hears every touch first, so a new kind of control that isn't a button or a field has to be named in it.

It uses Stet's look, icons, dialog, menus, toasts and extra/sortable. It leaves out these parts:

- **extra/undo** keeps copies in memory. Here the saved record of taps is the history, so Undo outlasts a reload, is shared by tabs, and doubles as a note of who was told what.
- **extra/data_table** is for sorting and filtering columns. This list has one order, the forecast's, with lunch and the heavy rule between its rows.
- **Tabs, tooltips and shortcuts** don't suit one screen that's worked by a thumb, where every control has a label.
