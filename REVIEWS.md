# Reviews

## 9 January 2027, of fa507b0

I ran the release build in Chromium. Today is 1 March 2027 below, dates are in 2027 unless given, and Schengen is 90 days in any 180 across France, Germany and Italy.

**Tried.** I compared the page with a model of my own on 405 random travelers, with every kind of period, free days of travel, Leave by, permits and overlaps, and with today on a leap day and on New Year's Eve too. That covered strips, lists of days used, days over, pushes, longest stays, returns, next rooms, and 341 presses of an offer's button, each then undone. They differed twice, both times where README.md's rule on a trip that's over already is stricter than my model was. I also tried half-typed and impossible dates, odd numbers, double clicks, drags with Escape or Undo, the keys, Copy, Copy from…, two tabs, midnight, time zones, 390 px, full storage, unreadable saves, and backups that were cut short, doubled or edited. With 1,000 trips, or 200 travelers of 200 trips each, the page loaded in about a second at most. A trip that's mistyped as decades long took about 2 s a step at worst.

### Bugs, worst first

**1. Typing "US" and Enter chooses US minor outlying islands, so American days go uncounted.**

- Input: a traveler has a trip to the United States, 1 Apr – 31 Aug. Add a limit of 90 days in any 180, and in Countries type `US` and press Enter.
- Right answer: the United States, with the trip 63 days over. US is the code that the page itself shows for it, and `UK` and `USA` find the right countries.
- What it did: it chose US minor outlying islands, which is first in the list. That name shows in the form, but not on the strip. After Save, the strip reads "90 left on 31 Aug 2027", and the panel says "No trip is over a limit".
- Add trip does the same. On a first visit, give Maya `US`, Enter, 1 Apr – 31 Aug. The panel says "No limit covers US minor outlying islands". With `USA`, it says "Over US presence on 45 days".

**2. After a failed save, a tab stops following other tabs. Once one of them saves, it can't save again.**

- Input: Ada has Schengen, and France, 11–20 Mar, and is open in tabs A and B. Fill the site's storage, and in A add Kenya, 1–5 Dec, which can't be saved. Free the storage. In A, open Days used on 19 Jul. In B, add Italy, 1 May – 19 Jul, which is saved.
- Right answer: A's list has Italy and "90 days used of 90", by rule 12, or else A says that it's out of date. With room in storage, A's next change is saved, or is refused because of the other tab.
- What it did: A kept "10 days used of 90" and "80 left". It then took Germany, 1–10 Apr, and a further trip, and saved neither. A reload lost all three of its trips. Its only warning throughout was "This browser couldn't save your last change", with the advice to download a backup, though that tab doesn't have B's work. With no change in B, A's next save does work, and keeps everything.

**3. Another tab's Undo switches this tab to a different traveler, and throws away an open form.**

- Input: on a first visit in tab A, add the traveler Bo, open Maya, and press Remove the examples. Open tab B, which shows Bo. There, press Add limit and type a name. In A, press Undo.
- Right answer: B stays on Bo, with the form as it was typed. Bo was neither changed nor deleted, and README.md says that a form keeps what was typed even when another tab has changed the same thing.
- What it did: B went to Maya Okafor, and the form closed without a word. An open list of days used closes too, when the other tab undoes the removal of the first traveler, though rule 12 closes it only if its own limit or traveler is deleted.

### For the owner to decide

Each of these is as README.md or a claim has it, and could hurt a user.

- **A copied list can say that a confirmed trip used no days.** With tentative France, 1–30 Apr, and confirmed Germany, 5–20 Apr, the lines on 1 May give France 30 days and Germany 0. The note that explains it isn't copied. The traveler may think that calling off France frees 30 days, where it frees 14.
- **"No room" can be given though a permit makes room.** With Italy, 1–10 Apr, Leave by 10 Apr, and a permit for Italy from 1 Nov 2028, the return is "No room by 8 Oct 2028". The panel names the expiry, and not the permit.
- **A tab of the page from before a visa's terms erases them, and neither tab says so.** I built 889a513 to try it. Adding a trip there dropped Leave by, and in the new tab a trip went from "20 days over Schengen" to "Within".
- **Slips in text that's mended by hand are accepted.** A trip to `UK`, which isn't a country's code, is restored, and no limit on the United Kingdom would count it. A misspelled `leave_by` is ignored, and a trip after that date is "Within". The backup dialog invites such mending.
- **Already accepted, and still so.** An example's trip that's edited to a new country, dates and purpose goes with Remove the examples. And an offer doesn't say that it will push a tentative trip over until it's taken: with France, 11–20 Mar, and tentative Italy, 1 May – 19 Jul, "Pencil in 21–30 Mar 2027" puts Italy over on 10 days.
