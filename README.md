# More Red String

A game about running a detective agency in the village of Much Meddling, where twenty silly cases
all come down to the same six people. You have £40 and fourteen days to out-earn Snoop & Daughter.

- **Go out once a day.** Pick price tags from one column to interview a villager, or from one row to
  visit an archive, and pay. The facts stay on the board.
- **Close cases.** Each lists three proofs. Pin up all of any one by the deadline, and name the culprit.
- **Buy what's widely useful.** A tag's badge counts the clients who could use it now, and its flames
  hint at future ones. Fittings, such as a bicycle or a good teapot, help too.

The game is saved in the browser. A season's number always deals the same cases, so friends can compare.

It's written in Stet, whose pages are experimental, and it has only been tried in Chromium.

    stet run --watch    # serves the page
    stet test           # runs the tests
    stet prove          # proves the claims

## The rules it keeps

These are **proved**, for every season and any order of moves. The claims are in
site/src/rules/agency.stet, except for the last, which is in accounts.stet. A claim says nothing
about a call that panics.

- A case closes only when every fact in one of its listed proofs is on the board.
- No fact is charged for twice, or for more than its list price. Once it's up, it stays up.
- No fact contradicts another: no question gets two answers, and no answer goes to two villagers.
- Each fee is paid once, in full, and only from the day that its case arrives until its deadline.
- An open case that has its proof can always be closed. If you forget, it's closed that night.
- The purse is never below zero, and the ledger's entries add up to it.

These are **only tested**:

- Dealing a season: its cases overlap, have three proofs each, and fit on the board.
- Which outings are allowed, and what the fittings do.
- The hints, the rival and the final verdict.
- Saving, reloading and a second tab. A save is a list of moves, which is replayed through the rules,
  so a change to how seasons are dealt would change a game that's under way.
- What the page shows, including its figures, its chart and where each string ends.

That the comic sentences agree with each other has only been checked by reading them.

## The code

site/src/rules has the rules, with no vars or views. site/src/game.stet holds the game in progress,
and site/src/views draws it.

The page uses Stet's look, icons, dialog, tabs, tooltips and data_table. It leaves out a few parts
that might seem to fit:

- toasts would cover a case, so news goes on the notepad, where it also lasts through a reload.
- zoomable isn't needed, since the board rearranges itself to fit a phone.
- menus would hide four buttons that fit in plain view.
- shortcuts would have just one key to list, which is Escape, to put your picks back.
