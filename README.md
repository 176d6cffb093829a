# More Red String

A game about running a detective agency in the village of Much Meddling, where twenty silly cases
all come down to the same six people. You have £40 and fourteen days to out-earn Snoop & Daughter.

- **Go out once a day.** Pick price tags from one column to interview a villager, or from one row to
  visit an archive, and pay. The facts stay on the board. Until the season's first fact is bought,
  the morning's notepad has this hint as well as the news.
- **Close cases.** Each lists three proofs. Pin up all of any one by the deadline, and name the culprit.
- **Watch the clock.** A proof's figure is the least that buys its missing facts in the outings left by
  its deadline, with the fittings that you own now. Today's counts only if you haven't been out, and your
  purse and picks don't matter. If there's no way, it fades and says "Too late". Its facts are still
  for sale and keep their string, and the case stays open until its deadline.
- **Buy what's widely useful.** A tag's badge counts the clients who need it for a proof that isn't too
  late, and its flames hint at future ones. Fittings, such as a bicycle or a good teapot, help too.
- **Solve at least five.** With fewer, any verdict better than "Detective means well" becomes "Odd-job
  firm also does detection".

On a narrow screen, a line above the cases counts those that are open, due tonight and ready to close.
A case is in every count that fits it. String passes behind pinned facts, even when it's lit.
In high contrast, a picked tag or a chosen suspect's button keeps the others' colors, and has a thick border.

## Cold cases

The Casebook has the solved cases, and then the cold ones under "Gone cold", a heading that waits for the
first. A case is cold just when its deadline has passed and you haven't closed it. So it appears the next
morning, or at the fête. The latest deadline comes first, and ties go by title, A to Z.

- **A write-up** has the title, the client, the fee lost, the day due, the culprit's portrait and the
  ending. It pays nothing, pins up nothing and earns nothing, and adds to neither Solved nor "Did it".
- **The nearest proof** follows, with its facts in the case's own order. It's the one that had the fewest
  missing when the deadline passed, or the first listed in a tie. Each fact that wasn't up by then is
  marked "Missed". Nothing that you buy later changes the proof or the marks.
- **An unbought fact is only named,** as in "You haven't asked about Old Ned's shed.", until you buy it,
  catch the mole or reach the fête. Then it's written out like the others. Quoting it sooner would answer
  tip-offs for nothing.

If its case wasn't closed, the Gazette says that The Hidden Mastermind is still at large, whatever became
of the mole.

When any case is cold, the Gazette says above its two buttons, "13 cases went cold. Starting a season clears
the Casebook.", or "1 case went cold." for one. Beside that, "Read the Casebook" opens the Records at the
Casebook in the Gazette's place, and changes nothing. With no cold case, neither is there.

## The mole

One villager is selling your notes to Snoop & Daughter. The season's number fixes who, whoever the
culprits are. Until you catch them or the season ends, the page must give away nothing more about who it
is, or whose an unbought card is, than your facts, tip-offs and wrong accusations do.

- **Tip-offs.** Closing a case, by hand or overnight, earns its tip-off, and a cold case gives none. A
  tip-off has a topic and the caption of a card that isn't the mole's, which you may not have bought. All
  twenty differ, and each innocent villager has four. The notepad counts today's and quotes the latest.
  Until you close a case or go out, it does that for yesterday's.
- **Work it out.** The folder "The mole" has each topic's tip-offs in the order that you earned them,
  beside your pinned facts on that topic. It never matches them up.
- **Pencil notes.** Press a portrait, on the board or in that folder, to cross it off or to undo that. It's
  free and restricts nothing. It's a move, so it's saved, and can't be made after the season.
- **Accuse.** Choose a villager in the folder, and confirm. It needs five cases solved and £30, and uses no
  outing. You may accuse once a day, never the same villager twice, and not once the mole is caught or
  the season is over. The folder says what's in the way, or the first thing if there are several.
  The mole earns you £5 for each day left, counting today, and anyone else costs £30 in damages. Neither is
  a case or a fee. The portrait is stamped, the ledger has a line, and the folder keeps what they said.
- **The leak.** Each night that the mole is at large, the fourteenth included, adds £4 to the rival's purse
  in the masthead, the chart, the Gazette and the verdict. A catch stops it from that night, and takes
  nothing back. The rival never spends it. The Gazette names the mole, caught or not.

## Saving

The game is saved in the browser. A season's number always deals the same cases, so friends can compare.
Cold cases are worked out from the moves, so an older save has its write-ups too.
A game from before the mole carries on, with its mole, its closed cases' tip-offs and the leak since day 1.
The page from before the mole can't read a save that has an accusation or a pencil note.
Starting a season clears the last one for good. The season's form warns of that once a move has been
made, also after the fête. The Gazette warns only of cold cases, and its two buttons work at one press.

A save outlasts a killed browser. The page may reopen on an older game, and has the latest a moment later.
A game that an earlier page saved carries on where it was left, and never replaces a later one.

If a save fails, the tab keeps its moves, and saves them with its next move once there's room, even if the
room was made by clearing the site's storage. But if another tab changes the saved game first, that one wins.
The tab shows it, by itself or at its first click, which is dropped, and its unsaved moves are gone.

The notepad says so when the saved game can't be read and a new one takes its place, and when a move or
a new season is dropped because another tab has changed the game. Each message stays until that tab
next makes a move or starts a season, so both can be up at once. Neither is saved: a reload forgets a
dropped click, and reports an unreadable save again if it's still there. That text is kept in storage as
"game.unread" once it's saved over. A first visit says nothing, and nor does a tab that catches up
without losing a click.

A third message, "Your changes couldn't be saved on this device.", is up for just as long as the game that
the tab shows isn't saved, whether a save failed or the saved text was spoiled. None of the three can be
dismissed. An open folder repeats them, since it may cover the notepad.

These limits remain, and the page doesn't warn of them:

- A save reaches the disk a moment after its move, so a crash within that moment can take the move back.
- A move that's made just after a crash, before the latest game is back, gives way to that game.
- The copy that outlasts a crash is in IndexedDB. If the browser refuses that, or if the site's storage is
  full when the page reopens, a crash can still take back about a minute of play.
- Browsers have no lock on their storage, so if two tabs save within a few milliseconds, one move may be lost.
- A tab that's still open on an older page doesn't follow this one, and once this page has saved, that tab's
  moves are ignored.
- A tab that was frozen in the background may not notice a change to the saved game until its next move.
  If other tabs have by then come back to the very game that it last found saved, it notices nothing.

## Running it

It's written in Stet, whose pages are experimental, and it has only been tried in Chromium.

    stet run --watch       # serves the page
    stet test              # runs the tests
    stet test --scripts    # also runs test/, which drives the built page in Chromium
    stet prove             # proves the claims

## The rules it keeps

These are **proved**, for every season and any order of moves. The claims are in site/src/rules.

The proofs are about the rules, and not the page around them. Dealing a season, saving it, which move a
button makes, and every word and figure that the page shows are only tested. Nor do the proofs rule out a
move that stops with an internal error.

The board and the purse (agency.stet):

- A case closes only when every fact in one of its listed proofs is on the board, and never on an
  empty board.
- No fact is charged for twice, or for more than its list price. Once it's up, it stays up.
- No fact contradicts another: no question gets two answers, and no answer goes to two villagers.
  So no card is on the board twice (views/findings.stet). That the cards' words differ is only tested.
- Each fee is paid once, in full, and only from the day that its case arrives until its deadline.
- An open case that has its proof can always be closed. If you forget, it's closed that night.
- If you had a whole proof before its case arrived, the case is closed with facts that you had by then.
- An outing is accepted just when it's the day's first, asks one or two new questions (or three, with
  a bicycle) from one column or row, and can be paid for. It pins up those facts and no others.
- A fitting is sold just when it isn't owned yet and can be paid for, and it's then owned. The teapot
  takes £2 off each fact of an interview, and the ticket £2 off each from an archive.
- An odd job pays £3, once for each day that ends with no outing, and for no other day.
- No move is accepted after day 14, and the purse is never below zero.

The mole (season.stet, agency.stet and leak.stet):

- No tip-off clears the mole, and no two of a season's are the same. With all twenty and the whole board,
  every other villager is cleared. That a tip-off quotes the right caption is only tested.
- You hold the tip-offs of the cases that you've closed, and no others.
- An accusation is accepted just when five cases are solved, the purse has £30, the season isn't over, the
  mole isn't caught, and it's the first of that day and the first of that villager. So being refused is no
  clue to who the mole is. The reason that you're given is only tested.
- Accusing the mole earns £5 for each day left, counting today, and accusing anyone else costs £30. The
  reward is paid at most once. An accusation is never withdrawn, uses no outing, and changes no fact or case.
- A pencil note crosses off one villager or undoes that, and changes nothing else.
- The leak adds £4 to the rival's purse for each night on which the mole was still at large. What the
  rival earns for itself is only tested.

Cold cases (cold_cases.stet and agency.stet):

- The cold cases are just those whose deadline has passed and that you haven't closed, once each, with
  the latest deadline first and ties by title.
- A fact is missed just when it wasn't up by the end of the deadline's day. The nearest proof is the first
  of those with the fewest missed, and at least one of its facts is always missed.
- No later move takes a case off that list, or changes its nearest proof or which facts were missed.
- A write-up keeps back what a fact says just while it's unbought, the mole is uncaught and the season
  isn't over. Otherwise it has the true fact.

The rest:

- A move is made just when those rules allow it, and one that's refused changes nothing. Replaying a
  saved game makes its moves in order, once each, and skips the refused ones (moves.stet).
- Your picks go to the cheapest interview or archive that covers them, and are quoted at what they'll cost.
  Each case that they're said to prove is open, and would be proved. That none is left out is only tested
  (outing.stet).
- A proof's figure is the least that finishes it in time, and one that's "Too late" can't be finished in
  time. Both go by the fittings that you own now, and ignore your purse. This is proved of outings on paper,
  and that real play matches them is only tested (finishing.stet).
- With fewer than five cases solved, the verdict is never better than "Odd-job firm also does detection".
  You get that one just when fewer than five are solved and your purse is at least 85% of the rival's
  (verdict.stet).
- The ledger adds up to the purse. It has one line for each payment, with that payment's day and
  amount, and no others. The lines' words and order are only tested (accounts.stet).

These are **checked at run time** as a season is dealt, and the proofs rely on them. A test deals all
9,999 seasons, and none fails a check.

- No proof is empty. A case has a proof, a fee, dates within the season, and a story of its own.
- Prices are from £5 to £12, and each topic has an answer for every villager.
- There are twenty different cards for the tip-offs: four of each innocent villager's, and none of the mole's.

These are **only tested**:

- A number always deals the same season. A save is a number and a list of moves, so a change to the
  deal would change games that are under way. One checksum holds all 9,999 to their first release,
  and another holds their moles and tip-offs.
- Each villager is the mole about equally often, whoever the culprits are.
- The page gives nothing away. With each villager as the mole, the folder's whole text is read back, and the
  board and the records are searched for the words of unbought cards. Someone who reads the page's code, or
  replays a season, can of course find out.
- The rival plays as it always has. A checksum holds its own earnings on every night of 300 seasons.
- A season has twenty cases, which overlap, have three proofs each, and fit on the board.
- Each card's words are its own, and are about the right topic.
- Picking tags, the prices and badges on tags, the hints, the party line, the rival, and which
  verdict a purse earns.
- Pressing a button once too often, by key or by finger, doesn't clear a game or accuse anyone.
- In light and dark high contrast, the words on the board and in the folders have a contrast of 7 to 1 or
  better through one season, and a picked tag's have as much as any other's.
- The keyboard can light the string of a fact or an open case, and read what any tooltip says.
- Saving: the stored text, an earlier page's save, a damaged or edited one, and a killed browser. Random runs
  of moves, failed saves, reloads and other tabs' changes are compared with a model. The game that a tab
  shows is saved, or the page says that it isn't. A tab that has missed another's move never saves over it,
  whether or not its own saves have failed. It catches up and says so.
- When the notepad's three messages come and go, and that they hide no button in three sizes of window.
- What the page shows, including its figures, its chart, the Casebook and where each string ends, and that
  a cold case's write-up adds to no figure. Three whole seasons are read back against a plain tally.

That the comic sentences agree with each other has only been checked by reading them. That string stays
off the facts was checked in pictures, and a test compares the layers in the style sheets.

## The code

site/src/rules has the rules, with no vars or views. site/src/game.stet holds the game in progress,
and site/src/views draws it.

The page uses Stet's look, icons, dialog, tabs, tooltips and data_table. It leaves out a few parts
that might seem to fit:

- toasts would cover a case, so news goes on the notepad, where it also lasts through a reload.
- storage's `slot` stops taking in other tabs' games once a save has failed, so game.stet uses `Storage`.
- zoomable isn't needed, since the board rearranges itself to fit a phone.
- menus would hide five buttons that fit in plain view.
- dialog's `confirm` would go on quoting a reward after another tab had ended the day, so an accusation is
  confirmed inside the folder.
- shortcuts would have just one key to list, which is Escape, to put your picks back.
