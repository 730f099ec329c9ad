# Reviews

## 2027-01-08, at ab65c5e

I tried the built page in Chromium, with a mouse, a keyboard and emulated touch, from 320 px wide upward. Nothing was tried on a real phone.

### Bugs, worst first

**1. On a carried-over list, tapping out an estimate loses strokes, and can send another party away.**

- Input: at 390 by 844, on her own list, add three cases of 3, 2 and 4 strokes. At 09:00 the next day, carry them over. Tap the middle of No. 2's Stroke four times, 0.6 s apart, without moving the thumb.
- Right answer: No. 2 gains four strokes, 65 minutes are owed, and nobody is away. SPEC.md has her tap a stroke for every five minutes requested, and later in the day such a run of taps all counts.
- What it did: No. 2 gained one stroke, and 50 minutes were owed. The rows jumped up 55 px after the first tap, and the other taps opened No. 3's panel and recorded "No. 3 told 15:45". No panel was left open, and a party that was told nothing was due at 15:45 instead of 10:45.
- It happens at 320 by 568 and 390 by 664 too, and on No. 1's Stroke. With taps 0.25 or 0.4 s apart, three strokes are still lost and the next case's panel opens, but no time is given.

**2. Saving a form that was left open takes back another tab's change, without a word.**

- Input: on the fresh practice list, open Sitting hours in tab A. In tab B, have lunch end at 14:30. Back in A, change only Court rises, to 17:00, and tap Set hours.
- Right answer: lunch still ends at 14:30, with 230 minutes left and Over by 50, or else the tap is refused. README.md says that a tap is refused if it could "take back a tap that she hasn't seen".
- What it did: lunch went back to ending at 14:00, with 260 left and Over by 20. Undo and the record say only "Hours set, rising at 17:00".
- Rename does the same. With No. 3's form open in A, name it "R v Marchant" in B, and then save a new Matter in A. It's "R v Marchetti" again.

### For the owner to decide

I saw each of these. They may be as you want them, but could hurt a clerk.

- **A tab that has missed a save can replace a time that it never showed.** With No. 5 saved as told 15:00, that tab's "Send away till 12:30" was accepted with no warning, and No. 5 was due at 12:40. Should it be refused? I staged the missed save by writing to the browser's storage.
- **Start today empty discards taps that she hasn't seen.** A case added in another tab while the question was up was lost with the rest. Start again on her own list is refused if there are such taps. Should this be?
- **At 320 by 568, Start again's yes comes up right under Menu's Start again.** A quick double tap is ignored, but a second tap about 0.6 s later cleared her own list for good. Should the button be somewhere else?
- **Carrying over renumbers the cases and drops their notices, and its question mentions neither.** With No. 1 put off, yesterday's No. 3 became No. 2, and was no longer on call. Should the question say so?
- **One Undo too many can't be put right.** Undoing a Call 20 minutes into the hearing, and calling it again, raised the minutes owed from 245 to 265. Should there be a Redo?
- **A save that's cut short loses both lists.** The page says so and keeps the text, but gives her no way to read the times that she gave. Should it show that text?

### Tried, and found right

- 36 practice days of 150 random steps, worked through the page's controls and compared after each step with a separate minute-by-minute model. They mixed strokes, times, On call, Release, odd hours and Undo. The score, both lines, the order, due times, offers and the heavy rule always agreed, and each day's rows were the same after a reload.
- Quick runs of Stroke, Rub out, Skip 5 and Undo, quick double taps on the rows, Menu and Close, and a held Enter on the main button.
- Changing the order by touch, and typing times while the practice clock ran.
- Names with markup, emoji, Arabic, control characters or 300 letters, and the same name twice.
- Killing the browser just after a tap, which lost nothing, and full storage, which is reported.
- Three time zones, and a hearing left on overnight.
- Estimates of 288 and 289 strokes, and a day of 150 cases and 2,000 strokes, where a tap took about 75 ms.
