# Reviews

## 9 January 2027, of fa507b0

I ran the release build in Chromium. Today is 1 March 2027 below, dates are in 2027 unless given, and Schengen is 90 days in any 180 across France, Germany and Italy.

**Tried.** I compared the page with a model of my own on 405 random travelers, with every kind of period, free days of travel, Leave by, permits and overlaps, and with today on a leap day and on New Year's Eve too. That covered strips, lists of days used, days over, pushes, longest stays, returns, next rooms, and 341 presses of an offer's button, each then undone. They differed twice, both times where README.md's rule on a trip that's over already is stricter than my model was. I also tried half-typed and impossible dates, odd numbers, double clicks, drags with Escape or Undo, the keys, Copy, Copy from…, two tabs, midnight, time zones, 390 px, full storage, unreadable saves, and backups that were cut short, doubled or edited. With 1,000 trips, or 200 travelers of 200 trips each, the page loaded in about a second at most. A trip that's mistyped as decades long took about 2 s a step at worst.

### Bugs, worst first

**1. Typing "US" and Enter chooses US minor outlying islands, so American days go uncounted.**

- Input: a traveler has a trip to the United States, 1 Apr – 31 Aug. Add a limit of 90 days in any 180, and in Countries type `US` and press Enter.
- Right answer: the United States, with the trip 63 days over. US is the code that the page itself shows for it, and `UK` and `USA` find the right countries.
- What it did: it chose US minor outlying islands, which is first in the list. That name shows in the form, but not on the strip. After Save, the strip reads "90 left on 31 Aug 2027", and the panel says "No trip is over a limit".
- Add trip does the same. On a first visit, give Maya `US`, Enter, 1 Apr – 31 Aug. The panel says "No limit covers US minor outlying islands". With `USA`, it says "Over US presence on 45 days".

**2. After a failed save, a tab stops following other tabs. Once one of them saves, it can't save again.**

- Input: Ada has Schengen, and France, 11–20 Mar, and is open in tabs A and B. Fill the site's storage, and in A add Kenya, 1–5 Dec, which can't be saved. Free the storage. In A, open Days used on 19 Jul. In B, add Italy, 1 May – 19 Jul, which is saved.
- Right answer: A's list has Italy and "90 days used of 90", by rule 12, or else A says that it's out of date. With room in storage, A's next change is saved, or is refused because of the other tab.
- What it did: A kept "10 days used of 90" and "80 left". It then took Germany, 1–10 Apr, and a further trip, and saved neither. A reload lost all three of its trips. Its only warning throughout was "This browser couldn't save your last change", with the advice to download a backup, though that tab doesn't have B's work. With no change in B, A's next save does work, and keeps everything.

**3. Another tab's Undo switches this tab to a different traveler, and throws away an open form.**

- Input: on a first visit in tab A, add the traveler Bo, open Maya, and press Remove the examples. Open tab B, which shows Bo. There, press Add limit and type a name. In A, press Undo.
- Right answer: B stays on Bo, with the form as it was typed. Bo was neither changed nor deleted, and README.md says that a form keeps what was typed even when another tab has changed the same thing.
- What it did: B went to Maya Okafor, and the form closed without a word. An open list of days used closes too, when the other tab undoes the removal of the first traveler, though rule 12 closes it only if its own limit or traveler is deleted.

### For the owner to decide

Each of these is as README.md or a claim has it, and could hurt a user.

- **A copied list can say that a confirmed trip used no days.** With tentative France, 1–30 Apr, and confirmed Germany, 5–20 Apr, the lines on 1 May give France 30 days and Germany 0. The note that explains it isn't copied. The traveler may think that calling off France frees 30 days, where it frees 14.
- **"No room" can be given though a permit makes room.** With Italy, 1–10 Apr, Leave by 10 Apr, and a permit for Italy from 1 Nov 2028, the return is "No room by 8 Oct 2028". The panel names the expiry, and not the permit.
- **A tab of the page from before a visa's terms erases them, and neither tab says so.** I built 889a513 to try it. Adding a trip there dropped Leave by, and in the new tab a trip went from "20 days over Schengen" to "Within".
- **Slips in text that's mended by hand are accepted.** A trip to `UK`, which isn't a country's code, is restored, and no limit on the United Kingdom would count it. A misspelled `leave_by` is ignored, and a trip after that date is "Within". The backup dialog invites such mending.
- **Already accepted, and still so.** An example's trip that's edited to a new country, dates and purpose goes with Remove the examples. And an offer doesn't say that it will push a tentative trip over until it's taken: with France, 11–20 Mar, and tentative Italy, 1 May – 19 Jul, "Pencil in 21–30 Mar 2027" puts Italy over on 10 days.

## 9 January 2027, second review, of eed3da0

The code is the same as above, and so are today's date and Schengen. I ran the release build in Chromium, with touch emulated at 390 px. I left the counting alone, and looked at how the page is handled.

**Tried.** Trips that lie close together, taps, swipes and pinches, 12 and 40 travelers, a scrolled page, dark and high-contrast colors, and sorting the table. Also Ctrl+Z in a dialog, a held Delete, double clicks on the trip cards, Back after another tab's change, removing a permit from among several, five-digit years, other names for countries, a backup with a byte order mark restored twice, and unreadable text that's too large to set aside. With 220 trips, and ten-year periods or a permit to 2099, no step took over half a second. I made 3,240 random clicks, drags and key presses in 18 sessions, at three widths, with today in 1970, 2027 and 2099. Nothing panicked, a fresh tab showed the same trips and verdicts, and Undo always led back to the start.

### Bugs, worst first

**1. Pressing a short trip beside the one in hand acts on the one in hand, so the wrong trip is deleted or changed.**

- Input: Ada has France, 5–9 Apr, and France, 12–16 Apr, which are two working weeks. In a window 1,366 or 1,400 px wide, at the opening zoom, click the first bar. Then click the middle of the second, and press Delete. Or, in place of that click, drag the second bar's middle 60 px to the right.
- Right answer: 12–16 Apr is deleted, or moves to May. The drag does just that when no trip is in hand, and both work at 1,920 px.
- What it did: the click left 5–9 Apr in hand, and Delete deleted that trip. The drag left 12–16 Apr where it was, and saved the first trip as 5 Apr – 6 May at 1,400 px. At 390 px, a tap on the second bar leaves the first in hand too. Undo takes it back, if she notices.

**2. Pinching to zoom the calendar saves a trip that was never taken.**

- Input: at 390 px, Ada has Schengen, and no trip before today. Put two fingers on Germany's row, 60 px apart with the right one at its middle, and spread each by 60 px.
- Right answer: the page zooms, as it does for the same pinch on the panel, or nothing happens. A pinch isn't a drag along a row.
- What it did: it didn't zoom, and it saved Germany, 30 Jan – 4 Mar, as a confirmed trip. The strip went from "90 left" to "59 left".

**3. A save can fail with no warning in view, and the change is then lost.**

- Input: on a first visit in a window of 1,366 × 650, add a trip to Maya, and then fill the site's storage. Scroll down 200 px to the strips, open Schengen, enter Leave by 30 Jun, and press Save.
- Right answer: she sees that it wasn't saved. README.md says "Everything is saved in the browser", and the page has a warning for this.
- What it did: the form closed, and the strip read "Leave by 30 Jun 2027", just as after a good save. The warning was 190 px above the top of the window, and nothing in view showed it. After a reload, Leave by was gone. Drawing a trip with the page scrolled by 100 px hides the warning too. This needs only one tab, unlike bug 2 of the first review.

**4. With more than about ten travelers, the rest can't be reached with a plain mouse, and the page may not show whose calendar is open.**

- Input: have 12 travelers with names like Ada Lovelace, in a window 1,400 px wide. Try to open the last. Then add Zoe Adams, and give her a trip.
- Right answer: each traveler can be opened by the mouse, and the open one's name is in view. An agent looks after many people.
- What it did: the row of names ends in the middle of the tenth, with no scroll bar or arrow. Turning the wheel, dragging the row and clicking the cut name don't move it. A sideways scroll does, and so does End on a name, but the page mentions neither. Zoe's name stayed out of view, so with her trip in hand, no name was marked as open and hers was nowhere on the screen.

### For the owner to decide

- **Back-to-back trips to one country are two visits.** Under 90 days a visit, after the United States, 1 Apr – 29 Jun, the page offers "Pencil in 30 Jun – 27 Sep 2027", and calls both "Within". That's as the rule has it, but one unbroken stay of 180 days that's entered as two trips looks just the same, and nothing points out the night between.
- **"Korea" and Enter chooses North Korea.** Under a limit that's entered so, 153 days in South Korea give "No trip is over a limit". The name fits both, but the harm is that of bug 1 in the first review. "Great Britain", "United States of America" and "Saint Lucia" find nothing.
- **The earliest return can be later than a longer one.** With France, 5–9 Apr, in hand, and the United States, 9–20 Apr, the panel gives "Earliest return 21 Apr 2027", and under it "To stay 5 days: 20 Apr 2027". That follows from the rule on one-day returns, and the panel doesn't explain it.
- **On a phone, a scroll that starts on a bar moves the trip.** A swipe 120 px up and 12 px across didn't scroll, and saved 12–16 Apr as 19–23 Apr.
- **In high-contrast colors, the trips' bars can't be seen,** except for the one in hand. Only their lengths show, with no mark on a trip that's over. In the light scheme, the open traveler's name is invisible too.
- **The built page doesn't open from a file.** It says "Put it on a web server". The spec says "with no server", and README.md doesn't say that site/dist has to be hosted.
