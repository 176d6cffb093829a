# Reviews

## 2027-01-08, at 40115cd

One bug, which needs a failed save and a second tab. I found no fault in the rules of the game.

### What I tried

All of it was on the built page in Chromium.

- Thirty seasons of random play, including 1, 3802 and 9999, with fittings, accusations, pencil notes and
  reloads. A separate model agreed on the purse, the ledger's total, the open cases, each proof's figure,
  the badges, the bills, who could be accused, the number of tip-offs, the leak and 195 cold write-ups.
- A second press at the same spot on the buttons that open or close a folder, pay, buy, choose a suspect or
  leave the Gazette, in 22 sizes of window, and Enter twice. None would spend money, accuse or clear a game.
- Fifteen odd season numbers, ten damaged or edited saves, and a save with 20,000 pencil notes.
- Two tabs, a stale tab with tags picked, and storage that's full or blocked.
- Pictures on a laptop's screen and a phone's, and in dark mode.

### Bug: after one failed save, another tab's move stops a tab from saving until it's reloaded

1. In tab A, end day 1 of season 1.
2. Fill the site's storage, and end day 2. The page says "Your changes couldn't be saved on this device."
   Dismiss that, and make room in storage again.
3. Open tab B, which is on day 2. Buy Reverend Pew's past and Mrs Crumb's past, and end four days. It's on
   day 6 with £57.
4. In tab A, end three days. Then start season 2, end a day, and reload.

**The right answer.** README.md says "A tab that has missed another's move can't play or start a season. It
catches up and says so." So A should show B's game, either by itself or at its first click, and later moves
should be saved, since there's room.

**What it did.** A never caught up, and never said that the game had moved on. It accepted every move,
reaching day 6 with £55 and then day 2 of season 2, and saved none of them. With the notice dismissed, it
gave no warning at all. The reload showed B's game, and all that was played in A was gone. Without step 3,
A's next move is saved as it should be.

In a test, this ends on day 3 with £46, no message on the notepad, and only the bicycle in storage:

    tab = open_tab("/")
    tab.set_storage_full(true); tab.click(css("#end-day")); wait(1s)
    tab.set_storage_full(false)
    tab.store(:local, "game", `{"season":1,"moves":[{"install":"bicycle"}]}`)
    tab.click(css("#end-day")); wait(1s)

### For the owner to decide

The first two are gaps that README.md names. I tried each.

- **A tab left open from before the mole can undo a newer game.** With that page (7edfa29) open on day 2, I
  made a pencil note in today's page and played to day 6. One "End the day" in the old tab put both tabs on
  day 3, and neither said anything. The lost game is kept as "game.unread", but the page can't bring it back.
  README.md says only that the old page can't read such a save.
- **Two tabs that move at the same moment lose a move, with no message.** It happened every time at 2 ms
  apart, half the time at 5 ms, and never at 10 ms or more. One player's hands are unlikely to do that.
- **The notice of a failed save covers the middle of "End the day" on a phone.** Once it's dismissed, later
  saves that fail don't bring it back. README.md doesn't mention this notice.
- **A season number such as 0 or 10000 only greys out the button.** The form never says that the range is
  1 to 9999.
