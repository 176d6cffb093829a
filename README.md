# More Red String

A game about running a detective agency in the village of Much Meddling, where twenty silly cases
all come down to the same six people. You have £40 and fourteen days to out-earn Snoop & Daughter.

- **Go out once a day.** Pick price tags from one column to interview a villager, or from one row to
  visit an archive, and pay. The facts stay on the board. Until the season's first fact is bought,
  the morning's notepad has this hint as well as the news.
- **Close cases.** Each lists three proofs. Pin up all of any one by the deadline, and name the culprit.
- **Watch the clock.** A proof's figure is the least that buys its missing facts in the outings left by
  its deadline, with the fittings that you own now. Today's counts only if you haven't been out, and your
  purse and picks don't matter. If there's no way, it fades and says "Too late". Its facts are still
  for sale and keep their string, and the case stays open until its deadline.
- **Buy what's widely useful.** A tag's badge counts the clients who need it for a proof that isn't too
  late, and its flames hint at future ones. Fittings, such as a bicycle or a good teapot, help too.
- **Solve at least five.** With fewer, any verdict better than "Detective means well" becomes "Odd-job
  firm also does detection".

On a narrow screen, a line above the cases counts those that are open, due tonight and ready to close.
A case is in every count that fits it. String passes behind pinned facts, even when it's lit.

## A question for the owner

Should a cold case quote a fact that you haven't bought, while the mole is still at large? That would
say whose card it is for nothing, and so answer tip-offs. It breaks the rule that the page gives nothing
away, which is under "The mole". So for now the rule wins, and the write-up only names such a fact.

## Cold cases

The Casebook has the solved cases, and then the cold ones under "Gone cold", a heading that waits for the
first. A case is cold just when its deadline has passed and you haven't closed it. So it appears the next
morning, or at the fête. The latest deadline comes first, and ties go by title, A to Z.

- **A write-up** has the title, the client, the fee lost, the day due, the culprit's portrait and the
  ending. It pays nothing, pins up nothing and earns nothing, and adds to neither Solved nor "Did it".
- **The nearest proof** follows, with its facts in the case's own order. It's the one that had the fewest
  missing when the deadline passed, or the first listed in a tie. Each fact that wasn't up by then is
  marked "Missed". Nothing that you buy later changes the proof or the marks.
- **An unbought fact is only named,** as in "Major Bunting's grudge is still for sale", until you buy it,
  catch the mole or reach the fête. Then it's written out like the others.

If its case wasn't closed, the Gazette says that The Hidden Mastermind is still at large, whatever became
of the mole.

## The mole

One villager is selling your notes to Snoop & Daughter. The season's number fixes who, whoever the
culprits are. Until you catch them or the season ends, the page must give away nothing more about who it
is, or whose an unbought card is, than your facts, tip-offs and wrong accusations do.

- **Tip-offs.** Closing a case, by hand or overnight, earns its tip-off, and a cold case gives none. A
  tip-off has a topic and the caption of a card that isn't the mole's, which you may not have bought. All
  twenty differ, and each innocent villager has four. The notepad counts today's and quotes the latest.
  Until you close a case or go out, it does that for yesterday's.
- **Work it out.** The folder "The mole" has each topic's tip-offs in the order that you earned them,
  beside your pinned facts on that topic. It never matches them up.
- **Pencil notes.** Press a portrait, on the board or in that folder, to cross it off or to undo that. It's
  free and restricts nothing. It's a move, so it's saved, and can't be made after the season.
- **Accuse.** Choose a villager in the folder, and confirm. It needs five cases solved and £30, and uses no
  outing. You may accuse once a day, never the same villager twice, and not once the mole is caught or
  the season is over. The folder says what's in the way, or the first thing if there are several.
  The mole earns you £5 for each day left, counting today, and anyone else costs £30 in damages. Neither is
  a case or a fee. The portrait is stamped, the ledger has a line, and the folder keeps what they said.
- **The leak.** Each night that the mole is at large, the fourteenth included, adds £4 to the rival's purse
  in the masthead, the chart, the Gazette and the verdict. A catch stops it from that night, and takes
  nothing back. The rival never spends it. The Gazette names the mole, caught or not.

## Saving

The game is saved in the browser. A season's number always deals the same cases, so friends can compare.
Cold cases are worked out from the moves, so an older save has its write-ups too.
A game from before the mole carries on, with its mole, its closed cases' tip-offs and the leak since day 1.
The page from before the mole can't read a save that has an accusation or a pencil note.
Starting a season clears the last one for good. The season's form warns of that once a move has been
made, also after the fête. The Gazette's two buttons don't.

The notepad says so when the saved game can't be read and a new one takes its place, and when a move or
a new season is dropped because another tab has changed the game. Each message stays until that tab
next makes a move or starts a season, so both can be up at once. Neither is saved: a reload forgets a
dropped click, and reports an unreadable save again if it's still there. That text is kept in storage as
"game.unread" once it's saved over. A first visit says nothing, and nor does a tab that catches up
without losing a click. An open folder repeats both messages, since it may cover the notepad.

## Running it

It's written in Stet, whose pages are experimental, and it has only been tried in Chromium.

    stet run --watch    # serves the page
    stet test           # runs the tests
    stet prove          # proves the claims

## The rules it keeps

These are **proved**, for every season and any order of moves. The claims are in site/src/rules.

The board and the purse (agency.stet):

- A case closes only when every fact in one of its listed proofs is on the board, and never on an
  empty board.
- No fact is charged for twice, or for more than its list price. Once it's up, it stays up.
- No fact contradicts another: no question gets two answers, and no answer goes to two villagers.
  No two facts on the board get the same row of the table of words, either (views/findings.stet).
- Each fee is paid once, in full, and only from the day that its case arrives until its deadline.
- An open case that has its proof can always be closed. If you forget, it's closed that night.
- A case that was proved before it arrived is credited only to facts that were up by then.
- An outing is accepted just when it's the day's first, asks one or two new questions (or three, with
  a bicycle) from one column or row, and can be paid for. It pins up those facts and no others.
- A fitting is sold just when it isn't owned yet and can be paid for, and it's then owned. The teapot
  takes £2 off each fact of an interview, and the ticket £2 off each from an archive.
- An odd job pays £3, once for each day that ends with no outing, and for no other day.
- Nothing is accepted after day 14, and the purse is never below zero.

The mole (season.stet, agency.stet and leak.stet):

- No tip-off clears the mole, and no two of a season's are the same. With all twenty and the whole board,
  every other villager is cleared. That a tip-off is worded with its own card's caption is only tested.
- You hold the tip-offs of the cases that you've closed, and no others.
- An accusation is accepted just when five cases are solved, the purse has £30, the season isn't over, the
  mole isn't caught, and it's the first of that day and the first of that villager. So a refusal doesn't
  depend on who the mole is, or on a pencil note.
- The real mole pays £5 for each day left, counting today, and anyone else costs £30. The reward is paid
  at most once. An accusation is never withdrawn, and changes nothing else but the purse.
- A pencil note crosses off one villager or undoes that, and changes nothing else.
- The rival's purse on each night is what it earned, and £4 for each night so far on which the mole was
  still at large. That the masthead, the chart and the verdict use that figure is only tested.

Cold cases (cold_cases.stet and agency.stet):

- The cold cases are just those whose deadline has passed and that you haven't closed, once each, with
  the latest deadline first and ties by title.
- A fact is missed just when it wasn't up by the end of the deadline's day. The nearest proof is the first
  of those with the fewest missed, and it always has at least one.
- No later move takes a case off that list, or changes its nearest proof or which facts were missed.
- A fact's words are kept from a write-up just while it's unbought, the mole is uncaught and the season
  isn't over. Otherwise it's given the true fact.
- That the Casebook draws all this, and that a write-up adds to no figure on the page, is only tested.

The rest:

- A move is made just when those rules allow it, and one that's refused changes nothing. Replaying a
  saved game makes its moves in order, once each, and skips the refused ones (moves.stet).
- A planned outing uses the cheapest lead that covers the picks, is quoted at what it will cost, and
  promises only open cases that it would prove. That it names all of them is only tested (outing.stet).
- A proof that has a price can be finished in time for exactly that much, and for no less, with the
  fittings that are owned and leaving the purse aside. One that's too late can't be. The claims have
  their own account of what fits in an outing and in the days left. That it agrees with real moves is
  only tested (finishing.stet).
- With fewer than five cases solved, the verdict is never one of the top four. It's the odd-job one
  just when fewer than five are solved and the purse is at least 85% of the rival's (verdict.stet).
- The ledger adds up to the purse. It has one line for each payment, with that payment's day and
  amount, and no others. The lines' words and order are only tested (accounts.stet).

**Where the proofs stop.** A claim says nothing about a call that panics, and the one about replaying
assumes that no move does. None covers the dealing, the browser's storage, which move a button
makes, or what a view draws.

These are **checked at run time** as a season is dealt, and the proofs rely on them. A test deals all
9,999 seasons, and none fails a check.

- No proof is empty. A case has a proof, a fee, dates within the season, and a story of its own.
- Prices are from £5 to £12, and each topic has an answer for every villager.
- There are twenty different cards for the tip-offs: four of each innocent villager's, and none of the mole's.

These are **only tested**:

- A number always deals the same season. A save is a number and a list of moves, so a change to the
  deal would change games that are under way. One checksum holds all 9,999 to their first release,
  and another holds their moles and tip-offs.
- Each villager is the mole about equally often, whoever the culprits are.
- The page gives nothing away. With each villager as the mole, the folder's whole text is read back, and the
  board and the records are searched for the words of unbought cards. Someone who reads the page's code, or
  replays a season, can of course find out.
- The rival plays as it always has. A checksum holds its own earnings on every night of 300 seasons.
- A season's cases overlap, have three proofs each, and fit on the board.
- Each row of the table of words reads differently, and is about the right topic.
- Picking tags, the prices and badges on tags, the hints, the party line, the rival, and which
  verdict a purse earns.
- Pressing a button once too often, by key or by finger, doesn't clear a game or accuse anyone.
- The keyboard can light the string of a fact or an open case, and read what any tooltip says.
- Saving: the stored text, a damaged or edited save, full storage and a second tab. A tab that has
  missed another's move can't play or start a season. It catches up and says so. Browsers have no lock
  on their storage, so if two tabs save within a few milliseconds, one move may be lost.
- When the notepad's two messages come and go, and that they hide no button in three sizes of window.
- What the page shows, including its figures, its chart and where each string ends. Three whole
  seasons are read back against a plain tally.

That the comic sentences agree with each other has only been checked by reading them. That string stays
off the facts was checked in pictures, and a test compares the layers in the style sheets.

## The code

site/src/rules has the rules, with no vars or views. site/src/game.stet holds the game in progress,
and site/src/views draws it.

The page uses Stet's look, icons, dialog, tabs, tooltips and data_table. It leaves out a few parts
that might seem to fit:

- toasts would cover a case, so news goes on the notepad, where it also lasts through a reload.
- zoomable isn't needed, since the board rearranges itself to fit a phone.
- menus would hide five buttons that fit in plain view.
- dialog's `confirm` would go on quoting a reward after another tab had ended the day, so an accusation is
  confirmed inside the folder.
- shortcuts would have just one key to list, which is Escape, to put your picks back.
