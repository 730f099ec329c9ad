# Reviews

Bugs 1 to 4 are fixed. So are the slow double taps on a time, on Mark ready and on Start again, and the panel's Stroke that dropped. The owner has left the other questions as built. The reviews are as they were written.

## 2027-01-08, at ab65c5e

I tried the built page in Chromium, with a mouse, a keyboard and emulated touch, from 320 px wide upward. Nothing was tried on a real phone.

### Bugs, worst first

**1. On a carried-over list, tapping out an estimate loses strokes, and can send another party away.**

- Input: at 390 by 844, on her own list, add three cases of 3, 2 and 4 strokes. At 09:00 the next day, carry them over. Tap the middle of No. 2's Stroke four times, 0.6 s apart, without moving the thumb.
- Right answer: No. 2 gains four strokes, 65 minutes are owed, and nobody is away. SPEC.md has her tap a stroke for every five minutes requested, and later in the day such a run of taps all counts.
- What it did: No. 2 gained one stroke, and 50 minutes were owed. The rows jumped up 55 px after the first tap, and the other taps opened No. 3's panel and recorded "No. 3 told 15:45". No panel was left open, and a party that was told nothing was due at 15:45 instead of 10:45.
- It happens at 320 by 568 and 390 by 664 too, and on No. 1's Stroke. With taps 0.25 or 0.4 s apart, three strokes are still lost and the next case's panel opens, but no time is given.

**2. Saving a form that was left open takes back another tab's change, without a word.**

- Input: on the fresh practice list, open Sitting hours in tab A. In tab B, have lunch end at 14:30. Back in A, change only Court rises, to 17:00, and tap Set hours.
- Right answer: lunch still ends at 14:30, with 230 minutes left and Over by 50, or else the tap is refused. README.md says that a tap is refused if it could "take back a tap that she hasn't seen".
- What it did: lunch went back to ending at 14:00, with 260 left and Over by 20. Undo and the record say only "Hours set, rising at 17:00".
- Rename does the same. With No. 3's form open in A, name it "R v Marchant" in B, and then save a new Matter in A. It's "R v Marchetti" again.

### For the owner to decide

I saw each of these. They may be as you want them, but could hurt a clerk.

- **A tab that has missed a save can replace a time that it never showed.** With No. 5 saved as told 15:00, that tab's "Send away till 12:30" was accepted with no warning, and No. 5 was due at 12:40. Should it be refused? I staged the missed save by writing to the browser's storage.
- **Start today empty discards taps that she hasn't seen.** A case added in another tab while the question was up was lost with the rest. Start again on her own list is refused if there are such taps. Should this be?
- **At 320 by 568, Start again's yes comes up right under Menu's Start again.** A quick double tap is ignored, but a second tap about 0.6 s later cleared her own list for good. Should the button be somewhere else?
- **Carrying over renumbers the cases and drops their notices, and its question mentions neither.** With No. 1 put off, yesterday's No. 3 became No. 2, and was no longer on call. Should the question say so?
- **One Undo too many can't be put right.** Undoing a Call 20 minutes into the hearing, and calling it again, raised the minutes owed from 245 to 265. Should there be a Redo?
- **A save that's cut short loses both lists.** The page says so and keeps the text, but gives her no way to read the times that she gave. Should it show that text?

### Tried, and found right

- 36 practice days of 150 random steps, worked through the page's controls and compared after each step with a separate minute-by-minute model. They mixed strokes, times, On call, Release, odd hours and Undo. The score, both lines, the order, due times, offers and the heavy rule always agreed, and each day's rows were the same after a reload.
- Quick runs of Stroke, Rub out, Skip 5 and Undo, quick double taps on the rows, Menu and Close, and a held Enter on the main button.
- Changing the order by touch, and typing times while the practice clock ran.
- Names with markup, emoji, Arabic, control characters or 300 letters, and the same name twice.
- Killing the browser just after a tap, which lost nothing, and full storage, which is reported.
- Three time zones, and a hearing left on overnight.
- Estimates of 288 and 289 strokes, and a day of 150 cases and 2,000 strokes, where a tap took about 75 ms.

## 2027-01-08, at 5f1a805

A second look at the same code, where the review above didn't go, so its bugs still stand and the numbers carry on. I tried the released page in Chromium, with emulated touch, a mouse and a keyboard. Nothing was tried on a real phone.

### Bugs, worst first

**3. With the list scrolled to its end, tapping out an estimate loses strokes, and can record a time that nobody was given.**

- Input: at 390 by 664, on her own list at 11:30, add five cases of 3, 8, 9, 7 and 9 strokes, and give No. 5 the time 15:00. Scroll to the end. Tap the middle of No. 4's Stroke five times, 0.6 s apart, without moving the thumb.
- Right answer: No. 4 gains five strokes, 205 minutes are owed, and only No. 5 is away. SPEC.md has her tap a stroke for every five minutes requested, and that's the result if the list is scrolled 60 px short of its end.
- What it did: No. 4 gained three strokes, and 195 minutes were owed. At the third tap "Court idle for 5 min" went, and the rows dropped 35 px. The fourth opened No. 4's panel, and the fifth recorded "No. 4 told 12:45" and closed it.
- At 360 by 640 it records 12:30. At 390 by 844, or with taps 0.25 s apart, the strokes are lost and the panel opens, but no time is given.
- Nobody has to be away. At 390 by 844, with cases of 3, 8, 7, 7 and 9, three taps on No. 3's Stroke gave it one, as the Lunch row went. Unlike bug 1, this needs no carried-over list, and can come at any tap of the day.

**4. A tab that was left open over an update wipes the times given in a newer tab, and its warning can be off the screen.**

- Input: at 390 by 664, open the page as built at 9919db5, before Release, in tab A. On her own list at 11:40, add cases of 18, 4, 3, 3, 3 and 3 strokes, and scroll down 250 px. Serve today's build, and open it in tab B. There, release, and give No. 6 the time 15:30. Go back to A, and tap No. 3's Stroke.
- Right answer: the tap is refused or the tab catches up, and No. 6 is still away till 15:30. README.md says that a tap is refused if it could "take back a tap that she hasn't seen", and SPEC.md that a party is never due before the time she gave.
- What it did: A showed its old list, with no warning in view, and took the tap. In B, even after a reload, the release and the time were gone from the rows and the record. No. 6 was due at 15:20, and nothing said that taps had been lost.
- "What was saved here can’t be read" was drawn above the list, out of sight. It also says that both lists will start afresh, and they didn't.
- Today's build does the same in A's place, so the next new kind of tap would bring this back. I staged that by writing a tap of an unknown kind, and then a time, to the browser's storage from a second tab.

### For the owner to decide

I saw each of these. They may be as you want them, but could hurt a clerk.

- **A slow double tap can send another party away.** On the practice list at 390 by 844, two taps about half a second apart on 16:00 in No. 5's panel also recorded "No. 4 told 12:15". On No. 6's Mark ready, they also recorded "No. 11 told 16:00". At 0.3 s the second tap is ignored. Should it be ignored for longer?
- **A panel's times all move up one place at each quarter hour.** With a panel open as 11:45 came, a tap where 14:00 had been recorded 14:15. Should they stay still while it's open?
- **The page can't be opened without a signal.** One that's open goes on working, but with the server stopped, a reload gave the browser's error page. The times that she gave are then out of reach. Should it work offline?
- **Large text cuts digits off the score.** At 360 px wide with the browser's text at 150%, most of the 0 in Sitting left's 230 is hidden. At the width that 175% zoom leaves of 390 px, it reads 23. Should the figures shrink to fit?
- **In a dark high-contrast theme, the unspent strokes are black on black.** Only the spent ones can be made out. With Chromium's automatic dark mode, Stroke's label is white on yellow. Should either be supported?
- **Two quick presses of Enter on Call also end the case,** and strike off its strokes. A double click or a double touch counts once. Should the keyboard's?

### Tried, and found right

- A tab that was frozen, or left and reached again by Back, while another gave a time. Both caught up.
- 250 strokes in one tab while another ran the practice clock, and none was lost. With Run on in both, that clock goes at twice its speed.
- Storage that's blocked, which is reported.
- The phone's clock set back an hour during a hearing, the start of summer time, and a change of time zone with the page open.
- A one-minute sitting, a lunch that takes the whole day, a court that rises during lunch, and a four-digit score at 320 px.
- Typed times at the present minute, in lunch and at 23:59, half-erased hours, and a name that a phone's keyboard is still composing.
- Change the order with 30 cases: scrolling it, dragging from end to end, closing it with a case lifted, and moving or cancelling by keyboard.
- A tap outside an open Menu, which doesn't reach End or Undo, a phone on its side, and ordinary dark mode.
- Stroke on each row of 26 random lists, near the top of the screen and at the list's end. It stayed put in 22, and dropped as in bug 3 in the other four.
- Long runs of a panel's Stroke. On a short screen it drops 31 px when the tally wraps, at three hours or more. A touch of a finger's width still found it, but a pinpoint one missed.
