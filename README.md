# Courtroom Minutes Tally

This page is for the clerk of an overbooked court, who has to decide who can be told to come back later. She keeps a tally of the time that each case asks for, with one hand, on her phone. The page compares that with the sitting time that's left, says when each case is due, and draws a heavy rule where the day runs out.

It has no server, and keeps everything in the browser. It's written in Stet, whose pages are experimental. It has only been tried in Chromium, and not on a real phone.

## Trying it

Run `stet run --watch`, which needs Node 22.15 or later, and open http://127.0.0.1:8080.

The page opens on a made-up practice list, with its clock stopped at 11:40 and No. 2 being heard. The score says that 280 minutes are owed and 230 are left, so the day is over by 50.

1. No. 3 asks for ten more minutes, so tap its **Stroke** twice. Now 290 minutes are owed, and No. 4 is due at 12:35.
2. No. 4 asks whether they can go, so tap **Send away till 12:30** on their row. It changes to "Away till 12:30", and 290 minutes are still owed.
3. No. 2 finishes early, so tap **End No. 2**. Its three unspent strokes are struck off, which leaves 275 owed. No. 3 should be over at 12:20, before No. 4 is back, so No. 5 is due then, and No. 4 at 14:00.
4. Tap **Skip 5**, and then **Undo**. No. 2 is being heard again, but the clock stays at 11:45, with 285 minutes owed and 225 left.

To begin afresh, choose **Start again** in **Menu**. For a real day in court, choose **Go to my own list** there, and add the day's cases.

## What's proved, and what's only tested

These are proved for every input to the code in site/src/rules. [The rules](#the-rules) below give the details of each.

- The minutes owed always equal the unspent strokes on ready cases.
- Lunch never counts as sitting time, whatever hours the day is given.
- A party is never due, and can't be called, before the time that they were given.
- A party on call always gets their notice, unless the clerk says that they're here.
- Undo takes back the last tap, and never the clock. A saved tap is left uncounted just when today's rules refuse it.
- A tap is accepted just when the rules allow it, and changes only what they say.
- The forecast, the heavy rule and the red line's two figures follow their rules. The red line is called for whenever the score has time to spare while some minutes won't fit.
- Send away, Ring and Release give the right times, and the reminder and Release pick the right parties. A release never changes what's owed, or sends away a party that's due before lunch.
- Work on one list leaves the other alone. The clock never takes a case or a tap from a list that has cases, and carrying over keeps just what it should.
- In a tab that's behind, Undo and Start again on her own list never lose a tap that she hasn't seen. No tap replaces hours, a name or a matter that she wasn't shown.

Two more are proved of every control and timer on the page, by Stet's experimental model of pages. Start again, Start today empty and Carry over happen only after a yes to a question, though no claim covers what it asks. Nothing is saved until the tab has reread the save, and been told that it may write.

The rest is only tested:

- Tests check that the page draws those answers, and that each control makes the right tap on the right list. They use figures that were worked out by hand, and whole days of shuffled taps.
- Tests check that the forecast follows the list's order, and that a Send away, a Ring or a release changes nobody's turn. The forecast, the red line and the time heard are compared with models that sit through the day a minute at a time.
- Tests cover which controls, lines and notices are showing, and what Undo, the record and a refusal say. They also cover the rows for lunch and idle time, the minutes of an overrun, and the times in a case's panel.
- Tests cover saving, old saves and several tabs at once. That includes noticing a save that can't be read, judging a form by the day that it opened on, and that no other control loses her list.
- Tests cover the phone's clock and time zone, the drill, the focus, the layout, second touches and Stroke staying put.

Two things are checked as the page runs. A save is read only if its times are within the day, its hours are in order, at most one case is being heard, that case isn't on call, and its cases are numbered from 1 with no repeats. Arithmetic that isn't proved safe has a guard, which stops that tap or view if it fails.

## The rules

### Cases and strokes

- A stroke is five minutes. The minutes owed are five for each unspent stroke on a ready case, which is one that's waiting or being heard. A party that's away or on call is still ready.
- Adding or rubbing out a stroke changes a ready case's share by exactly five, and no other tap adds or removes a stroke on a listed case. An estimate of more than 24 hours is refused.
- A stroke is spent once all five of its minutes have been sat. Due times go by the exact minute, so the score can be up to four minutes gloomier for each part-heard case.
- An overrun is drawn in broken red strokes, and owes nothing. The next Stroke inks those in, and adds one to spend.
- A case can be called just when it's waiting, its party is neither away nor on call, and no other case is being heard. **End** strikes off exactly what it was owed.
- The main button ends the hearing that's on. Otherwise it calls the next case above the heavy rule once that's due, or rings them if they're on call.
- A case's name opens its panel, where she can give another time, rub out a stroke, hold it as not ready, put it off or rename it. Menu adds cases, and changes their order.
- Each case has a number of its own. A tap on one case leaves the others alone, renaming it changes only its name and matter, and moving it changes only the order. A tap that's refused changes nothing.

### Sitting hours

- Sitting time is each minute when the court is open and isn't at lunch. A case is heard for just the sitting minutes when it's on, and no tap adds to those or takes from them.
- **Sitting hours**, in Menu, are the whole day's, and a day has one lunch. Setting them recounts every hearing of that day, whether it's on or has stopped. That can give strokes back or spend more, but changes no case's estimate, stage or time given.
- A hearing that's on outside the hours has **Paused / Set hours** in place of "In court". That opens Sitting hours, and records no tap.

### The forecast

- The rows are in the forecast's order, which has each ready case once, with no overlaps. The hearing that's on comes first. After that it's always a party that can start soonest, as soon as they can, and the list's order settles a tie. Nobody is due during lunch.
- The forecast passes over a party that's away until their time, and over one on call until now plus their notice. Both are blue in the gauge. If there's nobody else to hear, the list shows the idle time.
- Each case gets the time that it has to go, or else all that's left. The heavy rule falls after the last case that's on, or that starts before the court rises, even if it won't finish. The strokes that it cuts off a case turn red.
- The score's three figures don't subtract idle time. So a red line, such as "65 min idle, 55 min won’t fit", shows just when both of those are above zero. Idle is the sitting minutes from now in which nobody is heard while a ready case is still to come, even one that's away until after the court rises. Won't fit is the minutes to go that the forecast can't give before then.

### Sending a party away

- **Send away** is offered to a party that's waiting, and is neither away nor on call. It records the time that's written on it. That's the last quarter hour that's at least ten minutes off, is at least five minutes before their turn, and leaves half an hour of sitting time, if there is one.
- The time that binds is the last one that she gave. Until that's undone, the party is never due or called any earlier, whatever the other taps and the clock do. **Ask them back now** gives them the present time.

### On call

On call is for "Go, and I'll ring you twenty minutes before". The page makes no calls and keeps no phone numbers.

- The panel of a waiting or not-ready case offers 10, 20 or 30 minutes' notice, and choosing again replaces it. Notice runs by the clock, through lunch too. A time already given still binds, and the row's notes show both, as in "told 14:30 · 20 min notice".
- A ready row then has **On call / Ring for 12:00** in place of Send away or Away till. Its time is the first sitting minute that's no earlier than now plus their notice, or than a time already given. If no such minute is left today, the row says **On call / Too late**.
- Just three taps take a party off call. A Ring gives them that time, as of the tap, and they're then simply away. A time from the panel is refused if it's sooner than now plus their notice. **They’re here**, in place of Ask them back now, gives them the present time. Once they're off call, she can give them a sooner time.
- It's time to ring just when they're above the heavy rule, and the clock minutes until they're due are at most their notice, plus five, plus the minutes to go on any hearing that's on, which may collapse. Their control then turns red and says **Ring now**, and a line with the score names them all, soonest due first. Ringing them then gives a time that's no later than they're due. Nobody is rung without a tap.
- A case that isn't ready has no Ring and no reminder. One that's put off is still on call, so it shows its notice and has They’re here.

### Release till after lunch

Release is for "Anyone we won't reach before lunch isn't needed till two".

- **Release till 14:00**, in Menu, shows the time that lunch ends, and asks no question. It gives that time to each waiting case that the forecast, as of the tap, doesn't start before lunch, on either side of the heavy rule. They're then simply away, and nothing else about any case changes.
- It leaves out a party that's on call, or that already has that time or a later one.
- It acts once, so later strokes, cases and hours don't change who was released, or till when. She can use it again.
- It's offered just when there's a lunch that's yet to end, the court sits at the minute when it ends, and there's somebody to release. If there's nobody by the time she taps, it's refused with "There’s nobody to release."
- It's one tap. Undo names it "5 released till 14:00", counting just the cases that it changed, and the record adds their numbers, lowest first.

### Undo and the record

- The list is the result of making each recorded tap in turn. **Undo** names the last one and drops it, and leaves the clock alone.
- A saved day's taps are made again by today's rules, which also decide how much of an overrun a Stroke inks in. **Record of taps** marks a tap "Not counted" just when those rules would refuse it, and Undo takes it off like any other.

### The two lists, and a new day

- The practice list and her own are both kept in the browser. A tap or an Undo on one leaves the other alone, and so does the practice clock, where **Run** plays a minute each second.
- The practice list has a seven-step drill. Menu can hide it and show it again, which outlasts a reload and isn't a tap for Undo.
- Her own list follows the phone's clock while it has the phone's date. On any other date, even an earlier one, it stops at 23:59, and it goes on if its date comes back. An empty list moves to the new date by itself.
- On another date, she can start today empty, or carry over the cases that weren't ended or put off. Those are numbered afresh from 1, and keep their unspent strokes, but not their notices or the times that were given. Neither choice does anything to a list that's already today's.
- Undo can't reverse those two, or **Start again**, which also drops the times that were given. So each asks first.
- A new day on her own list keeps the last one's hours. While her list has no tap but Strokes, as when it's new, started again or wholly undone, it shows all four times above the cases, with **Change hours**.

### Several tabs, and the save

A tab is *behind* if it has missed another tab's save. It's *out of date* if it can't read that save.

- Tabs share both lists. A tap or an Undo goes to the list that its tab was showing, and is judged by the saved list, hours and clock. So Ring and Release work out their times from those.
- A tap is refused, and its tab catches up, unless the saved day began as the one on her screen did, and has every tap that she saw. Undo, and Start again on her own list, are also refused if it has any more. Release is also refused if it would send away a case that isn't yet on her screen.
- A panel closes, with any form that's in it, if another tab switches or replaces its list, or undoes a tap from before it opened.
- **Set hours** is refused if the saved hours aren't those that its form opened with, and Rename's **Save** if that case's name or matter isn't, whether or not her tab has heard of the change. The form closes, and she's told that the list has changed. A tap that another tab adds stops neither form unless it makes such a change.
- A tab that's out of date, as after an update, refuses every tap and saves nothing, even with the practice clock running. It says "This tab is out of date. Reload it before you go on." in front of everything else. If it hasn't heard of the change, it finds out at its next tap. That ends if the save becomes readable again, and any open panel is as she left it.
- If the save can't be read as the page opens, the page says so and starts with new lists. Its next save keeps the old text in the browser as `notebook.unread`.

### Touch, the keyboard and the screen

- A row's Stroke stays where it is on the screen when it's tapped, and for two seconds after, unless she scrolls or taps something else. The page scrolls to make up for whatever comes or goes. Where it can't, it leaves blank room above or below the list, until her next tap of another kind. In a panel, the tally shrinks to stay on one line, so that Stroke stays put there too.
- A touch does nothing if it comes less than a second after the last touch that counted, is within 20 px of it, and lands on a different control. What's outside a panel, a question or Menu is a control too, since it closes them. This doesn't affect the mouse or the keyboard. A slower second touch presses whatever has come under her thumb, and a quick one that she did mean has to be made again.
- Runs of touches on one control all count, except on the main button. That ignores a touch less than half a second after its last one, counted or not, and counts a double click once.
- By keyboard, the focus goes to a case's name after its Send away, Ring or Mark ready, and when a panel that was opened from its row closes. A touch or a click doesn't move it.
- A half-entered case is kept if its form closes, until the page is reloaded. Closing Rename or Sitting hours cancels it.
- The score is pinned with the red line and the reminder, except on a phone that's on its side, where they scroll together. It has a fixed height, and its figures shrink for those two lines, so neither moves the rows. At 320 px wide, that holds the red line and about ten names, and a longer reminder lies over whatever is below it.
- Menu can move the controls for a left hand. Release is its top item, so the others stay where they are as it comes and goes. On a short screen its items are 44 px high, so that all ten fit at 320 by 568, and below that it scrolls.

## Known limits

- The page can't be reloaded without a signal.
- Large text cuts off the score, and a dark high-contrast theme hides unspent strokes.
- A panel's times shift at each quarter hour.
- Two quick Enters on Call also end the case, and there's no Redo.
- A save that's cut short can't be read back.
- Carry over's question mentions neither renumbering nor notices.
- Start today empty discards another tab's taps, and a tab that has missed a save can replace a time.
- If another tab takes away the case whose panel is open, the panel comes back as soon as a case has that number again, even on the other list.

## The code

    stet prove
    stet test           # many of the tests need Chromium, so this takes some minutes
    stet release        # writes the site to site/dist

Everything is in site/src.

- rules/ has the rules and their claims, with no vars or views. app.stet has the two claims about the whole page.
- save.stet guards the save, and phone_clock.stet reads the time. desk.stet works out the figures from those, and commands.stet has every way to change them.
- views/ draws the page. There, press_guard.stet hears every press first, and says in what order. A new kind of control that isn't a button or a field has to be named in double_touch.stet.
- The page's tests are filed by subject, and share the helpers in helpers/.

The page uses Stet's look, icons, dialog, menus, toasts and extra/sortable. It leaves out these parts:

- **extra/undo** keeps copies in memory. Here the saved record of taps is the history, so Undo outlasts a reload, is shared by tabs, and doubles as a note of who was told what.
- **extra/data_table** is for sorting and filtering columns. This list has one order, the forecast's, with lunch and the heavy rule between its rows.
- **Tabs, tooltips and shortcuts** don't suit one screen that's worked by a thumb, where every control has a label.
