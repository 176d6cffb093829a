# Reviews

## 2027-01-08, at 40115cd

One bug, which needs a failed save and a second tab. I found no fault in the rules of the game.

### What I tried

All of it was on the built page in Chromium.

- Thirty seasons of random play, including 1, 3802 and 9999, with fittings, accusations, pencil notes and
  reloads. A separate model agreed on the purse, the ledger's total, the open cases, each proof's figure,
  the badges, the bills, who could be accused, the number of tip-offs, the leak and 195 cold write-ups.
- A second press at the same spot on the buttons that open or close a folder, pay, buy, choose a suspect or
  leave the Gazette, in 22 sizes of window, and Enter twice. None would spend money, accuse or clear a game.
- Fifteen odd season numbers, ten damaged or edited saves, and a save with 20,000 pencil notes.
- Two tabs, a stale tab with tags picked, and storage that's full or blocked.
- Pictures on a laptop's screen and a phone's, and in dark mode.

### Bug: after one failed save, another tab's move stops a tab from saving until it's reloaded

1. In tab A, end day 1 of season 1.
2. Fill the site's storage, and end day 2. The page says "Your changes couldn't be saved on this device."
   Dismiss that, and make room in storage again.
3. Open tab B, which is on day 2. Buy Reverend Pew's past and Mrs Crumb's past, and end four days. It's on
   day 6 with £57.
4. In tab A, end three days. Then start season 2, end a day, and reload.

**The right answer.** README.md says "A tab that has missed another's move can't play or start a season. It
catches up and says so." So A should show B's game, either by itself or at its first click, and later moves
should be saved, since there's room.

**What it did.** A never caught up, and never said that the game had moved on. It accepted every move,
reaching day 6 with £55 and then day 2 of season 2, and saved none of them. With the notice dismissed, it
gave no warning at all. The reload showed B's game, and all that was played in A was gone. Without step 3,
A's next move is saved as it should be.

In a test, this ends on day 3 with £46, no message on the notepad, and only the bicycle in storage:

    tab = open_tab("/")
    tab.set_storage_full(true); tab.click(css("#end-day")); wait(1s)
    tab.set_storage_full(false)
    tab.store(:local, "game", `{"season":1,"moves":[{"install":"bicycle"}]}`)
    tab.click(css("#end-day")); wait(1s)

### For the owner to decide

The first two are gaps that README.md names. I tried each.

- **A tab left open from before the mole can undo a newer game.** With that page (7edfa29) open on day 2, I
  made a pencil note in today's page and played to day 6. One "End the day" in the old tab put both tabs on
  day 3, and neither said anything. The lost game is kept as "game.unread", but the page can't bring it back.
  README.md says only that the old page can't read such a save.
- **Two tabs that move at the same moment lose a move, with no message.** It happened every time at 2 ms
  apart, half the time at 5 ms, and never at 10 ms or more. One player's hands are unlikely to do that.
- **The notice of a failed save covers the middle of "End the day" on a phone.** Once it's dismissed, later
  saves that fail don't bring it back. README.md doesn't mention this notice.
- **A season number such as 0 or 10000 only greys out the button.** The form never says that the range is
  1 to 9999.

## 2027-01-08, a second review, at 3e1f0db

I found no new bug. The code hasn't changed since the review above, so its bug still stands.

### What I tried

I looked where that review didn't. All but the rival's run was on the built page in Chromium.

- The write-ups and the Gazette's lines in the ticket's six cases, and eight whole seasons played through
  the page.
- The rival in all 9,999 seasons. It never stops with an error, and its books end at its purse.
- 180 jumps from one game to another, made by a second tab, with tags picked or a folder open. Each time,
  the page matched a freshly loaded one.
- Back and Forward, and a frozen tab, after another tab's moves and after failed saves. Storage cleared in
  mid-game, and a browser that's quit or killed.
- Twenty boards in fifteen sizes of window, from 280 to 3840 pixels wide. No button was out of reach.
- A second press on "Name the culprit", "Not yet", "Yes, accuse" and "Start the season", a double tap outside
  a folder, and whether Pay can appear under a finger that has just picked a fact.
- Every Tab stop on the board in five sizes, a held Enter, Escape in a folder, and tooltips over the next tag.
- Sorting the ledger by each column, eight browser languages, and high contrast.

### For the owner to decide

- **A browser that's killed loses up to a minute of play, and the page says nothing.** I ended ten days, four
  seconds apart, and killed Chromium nine seconds after the last. It reopened on day 3, not day 11, both times.
  Nothing was lost by quitting normally, or by a kill after 70 seconds. `stet doc -v storage` gives this limit,
  but README.md says only that the game is saved in the browser.
- **The Gazette can clear the cold cases before they've been read.** It opens by itself at the fête, which is
  when an uncaught mole stops keeping facts out of the write-ups, and when day 14's cases go cold. It never
  mentions the Casebook, and one press of its main button, "On to season 2", clears the season for good.
  README.md says that its buttons don't warn.
- **"Too late" can be said of a case that a £5 bicycle would save.** In season 2, end twelve days. The Hidden
  Mastermind arrives with all three proofs "Too late". Buy the bicycle, and the first is £32, for a fee of £40.
  README.md says that the figure goes by the fittings that you own, but nothing on the page does.
- **In light high contrast, a picked tag can hardly be read.** Its price is white on yellow, and a badge of one
  client is white on cream. The notepad still has the bill, and dark high contrast is fine.
