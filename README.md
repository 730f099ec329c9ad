# Courtroom Minutes Tally

A one-handed tally of hearing time promised against sitting time left, for a court clerk deciding who can be told to come back later. It's a web page with no server, written in Stet. Stet's pages are experimental, and this one has only been tried in Chromium, and not on a real phone.

    stet run --watch    # serves it at http://127.0.0.1:8080, and needs Node 22.15 or later
    stet prove
    stet test           # some of the tests need Chromium
    stet release        # writes the site to site/dist

## Using it

The page opens on a made-up list with a practice clock, and a seven-step drill that shows how it works. **Run** plays a minute each second.

- Tap **Stroke** beside a case for every five minutes that it asks for, and again when it overruns.
- The score compares minutes owed with sitting minutes left. The heavy rule marks where the day runs out, and any strokes that it cuts off a case turn red.
- **Send away** records the time that's written on it. Tap a case's name to give another time, rub out a stroke, hold it as not ready, or put it off.
- **Call** starts the next hearing, and **End** strikes off its remainder. **Undo** names the tap that it will take back.
- **Menu** adds cases, changes the order and the hours, and moves the controls for a left hand. It also leads to your own list, which runs on the real clock. Both lists are kept in the browser.

## The rules, and what's proved

These are proved of the code in site/src/rules, for every call that returns.

| Rule | What's proved | Where |
|-|-|-|
| Minutes owed equal the unspent strokes on ready cases | The total is five minutes for each unspent stroke on a case that's waiting or being heard. Adding or rubbing out a stroke changes a ready case's share by exactly five, and End strikes off exactly what it was owed. | court_list, cases |
| Lunch never counts as sitting time | Sitting time equals a count, minute by minute, of when the court is open and not at lunch. Strokes are spent by that same measure, and nobody is due during lunch. | hours, forecast |
| A party is never due before the time they were given | No forecast can hold an earlier time, and their case can't be called before it. Apart from Undo, the only tap on a list that changes that time is one that gives them another. | forecast, cases, court_list |
| Undo takes back the last tap, and not the clock | After any accepted tap, any wait and an Undo, the list and the record are as they were, and the clock shows the later time. | day |

It's also proved that the court hears at most one case at a time, that the forecast has each ready case once with no overlaps, and that a case that's to end today is allowed just the time that it has to go. Any time that Send away offers is at least ten minutes off, and before both the party's turn and the court's rising.

**Only tested:**

- That the page draws those figures, and that each control makes the right tap. Page tests compare the score, rows, strokes and gauge with answers worked out by hand, and read the rules back through whole days of shuffled taps.
- That the forecast takes the cases in the right order and as early as it can. It's compared with a model that sits through the day a minute at a time.
- That sensible taps are accepted, how long a part-heard case has to go, when a time is offered, and where the heavy rule and idle time fall.
- Saving, two tabs at once, the real clock, a new day, the drill and the layout.

## What the brief left open

- A party that's sent away is still ready, so their minutes are still owed. The court passes over them until they're back, and the rows follow that order. If there's nobody else to hear, the list shows the idle time. The score doesn't subtract it, so a case can be below the rule with minutes to spare.
- The time that binds is the last one that the clerk gave. If a party is back early, **Ask them back now** gives them the present time.
- Send away offers the last quarter hour that's at least five minutes before the case is due, and half an hour before the court rises.
- A stroke is spent once all five of its minutes have been sat. Due times go by the exact minute, so the score can be up to four minutes gloomier for each part-heard case.
- Setting the hours recounts the hearing that's on, from when it was called, so that a lunch that ran late isn't charged to it. That can give back strokes or spend more, and Undo reverses it. A hearing that has stopped keeps the minutes that it had by the hours of the time. On the fresh practice list, setting "Court sits" to 12:00 gives No. 2 its two spent strokes back, and leaves No. 1 alone.
- An overrun is drawn in broken red strokes, and owes nothing. The next Stroke inks those in, and adds one to spend.
- An estimate of more than 24 hours is refused.
- A case that starts before the court rises is above the rule, even if it won't finish.
- The next day, the page offers to carry over the cases that weren't ended or put off, with their unspent strokes and without the times that were given. Undo can't reverse that, or **Start again**.

## The code

site/src/rules has the rules, with no vars or views. desk.stet holds the state and saves it, and site/src/views draws it.

It uses Stet's look, icons, dialog, menus, toasts and extra/sortable. It leaves out these parts:

- **extra/undo** keeps copies in memory. Here the saved record of taps is the history, so Undo outlasts a reload, is shared by tabs, and doubles as a note of who was told what.
- **extra/data_table** is for sorting and filtering columns. This list has one order, the forecast's, with lunch and the heavy rule between its rows.
- **Tabs, tooltips and shortcuts** don't suit one screen that's worked by a thumb, where every control has a label.
