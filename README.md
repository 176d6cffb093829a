# More Red String

More Red String is a game for the browser, in which you run a detective agency in the village of Much
Meddling. Twenty silly cases all come down to the same six villagers. You buy facts about those six and pin
them to a corkboard, and a client pays once the board proves their case. Facts stay up, so the ones that
serve several clients are the best buys. You have £40 and fourteen days to out-earn your rival, Snoop &
Daughter, before the village fête.

## Running it

The game is written in Stet, whose pages are experimental, and it has only been tried in Chromium. You need
Stet and Node 22.15 or later. Run this in the project's folder, and open the address that it prints.

    stet run --watch

## Your first day

A first visit opens on day 1 of season 1. The board has a column for each villager and a row for each topic,
and each price tag hides a fact. The cases hang beside it, and the notepad is at the bottom.

1. Look at the case called The Swapped Trophies. Each of its three lines of faces is a proof, and any one
   will close it. The cheapest needs Reverend Pew's past and Mrs Crumb's past.
2. In the row "Past", press the £6 tag under Reverend Pew, and then the £6 tag under Mrs Crumb. The notepad
   says "Visit the Gazette cellar" and "That proves The Swapped Trophies (£17)."
3. Press "Pay £12". Both facts are pinned up, and your purse has £28.
4. Press "Name the culprit, collect £17" on the case. Mrs Crumb did it, and your purse has £45.
5. Press "End the day". The notepad says "Yesterday's fees came to £17. 2 new clients have called."

Mrs Crumb's past is also half of a proof of The Stolen Tuba, so that case is now only one fact away.

## The rules

### Facts and cases

- **You go out once a day.** Pick one or two tags that you can afford, from a column to interview that villager
  or from a row to visit an archive. Until the season's first fact is bought, the morning's notepad gives this
  hint as well as the news. Each day that ends with no outing earns £3 from an odd job.
- **A case pays its fee once,** if all of any one proof is on the board by its deadline. If you forget to name
  the culprit, the case is closed for you that night.
- **A proof's figure** is the least that buys its missing facts in the outings left by its deadline, with the
  fittings that you own now. Today's outing counts only if you haven't been out, and your purse and picks
  don't matter. If there's no way, the proof fades and says "Too late". Its facts stay for sale and keep
  their string, and the case stays open until its deadline.
- **A tag's badge** counts the clients who need it for a proof that isn't too late. Its flames hint at how
  many future cases could use it.
- **A fitting** is sold once, if you can pay for it. The bicycle allows a third question on an outing, the teapot
  takes £2 off each fact of an interview, and the reader's ticket £2 off each from an archive. The party line
  counts a fact's future cases exactly.
- **The Gazette gives its verdict** at the fête, after day 14. If you've solved fewer than five cases, any
  verdict better than "Detective means well" becomes "Odd-job firm also does detection". If you didn't close
  The Hidden Mastermind, it says that they're still at large, whatever became of the mole.

### The mole

One villager, the mole, is selling your notes to Snoop & Daughter. The season's number fixes who it is,
whoever the culprits are. Until you catch them or the season ends, the page must give away nothing more about
who it is, or whose an unbought card is, than your facts, tip-offs and wrong accusations do.

- **Closing a case earns a tip-off,** whether by hand or overnight, and a case that you don't close gives none.
  A tip-off has a topic and the caption of a fact's card that isn't the mole's, which you may not have bought.
  All twenty differ, and each innocent villager has four. The notepad counts today's and quotes the latest.
  Until you close a case or go out, it does that for yesterday's.
- **The folder "The mole"** has each topic's tip-offs in the order that you earned them, beside your pinned
  facts on that topic. It never matches them up for you.
- **You can cross a villager off in pencil,** or undo that, by pressing their portrait on the board or in that
  folder. It's free and restricts nothing. It's a move, so it's saved, and can't be made after the season.
- **To accuse a villager,** choose them in the folder and confirm. You need five cases solved and £30, and it
  uses no outing. You may accuse once a day, never the same villager twice, and not once the mole is caught or
  the season is over. The folder says what's in the way, or the first thing if there are several.
- **Accusing the mole earns £5 for each day left,** counting today, and accusing anyone else costs £30 in
  damages. Neither counts as a case or a fee. The portrait is stamped, the ledger has a line, and the folder
  keeps what they said.
- **The leak adds £4 to the rival's purse** on each night that the mole is at large, the fourteenth included.
  It counts in the masthead, the chart, the Gazette and the verdict, but the rival never spends it. A catch
  stops it from that night, and takes nothing back. The Gazette names the mole, caught or not.

### Cold cases

A case is cold just when its deadline has passed and you haven't closed it. The next morning, or at the fête,
it's written up in the Casebook, which is in the folder "Records". Cold cases follow the solved ones, under a
heading "Gone cold" that waits for the first. The latest deadline comes first, and ties go by title, A to Z.

- **A write-up** has the title, the client, the fee lost, the day due, the culprit's portrait and the ending.
  It pays nothing, pins up nothing and earns nothing, and adds to neither Solved nor "Did it".
- **The nearest proof** follows, with its facts in the case's own order. It's the one that had the fewest
  missing when the deadline passed, or the first listed in a tie. Each fact that wasn't up by then is marked
  "Missed". Nothing that you buy later changes the proof or the marks.
- **An unbought fact is only named,** as in "You haven't asked about Old Ned's shed.", since quoting it would
  answer tip-offs for nothing. It's written out once you buy it, catch the mole or reach the fête.

### Starting a season

A season's number always deals the same cases, so friends can compare. Starting a season clears the last one
for good. The season's form warns of that once a move has been made, even after the fête.

The Gazette's two buttons start a season at one press, and it warns only if a case is cold. Above them it then
says "13 cases went cold. Starting a season clears the Casebook.", or "1 case went cold." for one. Beside that
warning, "Read the Casebook" opens the Records at the Casebook in the Gazette's place, and changes nothing.

### How it's drawn

String passes behind pinned facts, even when it's lit. On a narrow screen, a line above the cases counts those
that are open, due tonight and ready to close, and a case is in every count that fits it. In high contrast, a
picked tag or a chosen suspect's button keeps the others' colors, and has a thick border.

## Saving

Every move is saved in the browser, and a save outlasts a killed browser. After a crash, the page may reopen on
an older game, and has the latest a moment later.

A game that an earlier version of the page saved carries on where it was left, and never replaces a later one.
However old it is, it has its cold cases' write-ups, its mole, its closed cases' tip-offs and the leak since day 1.

If a save fails, the tab keeps its moves, and saves them with its next move once there's room, even if the
room was made by clearing the site's storage. But if another tab changes the saved game first, that one wins.
The tab shows it, by itself or at its first click, which is dropped, and its unsaved moves are gone.

The notepad has three messages about saving, which can be up together and can't be dismissed. An open folder
repeats them, since it may cover the notepad. A first visit shows none, and nor does a tab that catches up
without losing a click.

- **"Your saved game couldn't be read, so this is a new one."** This stays until the tab next makes a move or
  starts a season. A reload shows it again if the unreadable text is still there. Once that text is saved
  over, it's kept in storage as "game.unread".
- **"This game has moved on in another tab, so that click was ignored."** This means that a move or a new season
  was dropped. It stays until the tab next makes a move or starts a season, or is reloaded.
- **"Your changes couldn't be saved on this device."** This is up for just as long as the game that the tab
  shows isn't saved, whether a save failed or the saved text was spoiled.

Saving has these limits, and the page doesn't warn of them:

- A save reaches the disk a moment after its move, so a crash within that moment can take the move back.
- A move that's made just after a crash, before the latest game is back, gives way to that game.
- The copy that outlasts a crash is in IndexedDB. If the browser refuses that, or if the site's storage is
  full when the page reopens, a crash can still take back about a minute of play.
- Browsers have no lock on their storage, so if two tabs save within a few milliseconds, one move may be lost.
- A tab that's still open on an earlier version doesn't follow this one, and once this one has saved, that
  tab's moves are ignored. The version from before the mole can't read an accusation or a pencil note.
- A tab that was frozen in the background may not notice a change to the saved game until its next move.
  If other tabs have by then come back to the very game that it last found saved, it notices nothing.

## What is proved

The claims in site/src/rules prove these things for every season and any order of moves. They don't rule out a
move that stops with an internal error.

- **Cases.** A case closes only when every fact of one of its proofs is up, and never on an empty board. An
  open one that's proved can always be closed, and is closed that night. If you had a whole proof before it
  arrived, it's closed with facts that you had by then. Its fee is paid once, in full, between its arrival and
  its deadline.
- **Facts.** No fact is charged for twice or above its list price, and none is taken down. No question gets two
  answers and no answer goes to two villagers, so no card is up twice (views/findings.stet).
- **Moves.** A move is made just when the rules allow it, and a refused one changes nothing. None is made after
  day 14. An outing pins up just what was asked. A pencil note changes only one villager's cross. An accusation
  changes no fact, case or outing, and is never withdrawn. A replay makes a save's moves in order, once each, and
  skips the refused ones.
- **Money.** The discounts, odd jobs, reward, damages and leak come to the sums that the rules give. The reward
  is paid at most once, and the purse is never below zero. The ledger adds up to the purse, and has one line for
  each payment, with its day and amount, and no others.
- **The mole.** You hold just the tip-offs of your closed cases. No two are the same, none clears the mole, and
  all twenty with the whole board clear everyone else. Being refused an accusation is no clue to who it is.
- **Cold cases.** Their list and its order, the nearest proof, the missed facts and which facts are only named
  are as the rules say. A quoted fact is true, and at least one fact is always missed. No later move takes a case
  off the list, or changes its nearest proof or its marks.
- **Quotes.** Your picks go to the cheapest interview or archive that covers them, at the price quoted. Each case
  that they're said to prove is open, and would be proved. A proof's figure and "Too late" are right for outings
  on paper.
- **The verdict.** With fewer than five cases solved, it's never better than "Odd-job firm also does detection".
  You get that one just when fewer than five are solved and your purse is at least 85% of the rival's.

The proofs rely on checks that are made at run time as a season is dealt, and a test shows that all 9,999 seasons
pass them. A case has a proof, a fee, dates within the season and its own story, and no proof is empty. Prices are
from £5 to £12, each topic has an answer for every villager, and the tip-offs' cards are shared out as above.

## What is only tested

- **The page.** Which move a button makes, and every word and figure shown, are only tested. That includes the
  first day above, picking tags, badges and hints, a tip-off's caption, the reason for a refusal, and the ledger's
  words and order. Three whole seasons are compared with a plain tally.
- **The deal.** A season has twenty cases, which overlap, have three proofs each and fit on the board. Each card's
  words are its own and suit its topic, and each villager is the mole about equally often. Checksums hold all
  9,999 seasons with their moles and tip-offs, since a change to the deal would change saved games.
- **Other rules.** Tests alone show that a plan names every case that it proves, that real play matches a proof's
  figure, which verdict a purse earns, and what the rival earns for itself.
- **Secrecy.** With each villager as the mole, tests read the whole folder, and search the board and the records
  for unbought cards' words. The photographs are compared in two seasons. Someone who reads the page's code, or
  replays a season, can of course find out.
- **Saving.** Tests cover earlier, damaged and edited saves, a killed browser, and the three messages, which hide
  no button in three sizes of window. In random runs against a model, the game shown is saved or the page says
  that it isn't, and a tab that has missed another's move never saves over it.
- **Ease of use.** One press too many, by key or by finger, doesn't clear a game or accuse anyone. The keyboard
  can light a fact's or an open case's string, and read any tooltip's words. In light and dark high contrast, words
  keep a contrast of at least 7 to 1 through one season, and a picked tag's have as much as any other's.

That the comic sentences agree with each other was only checked by reading them. That string stays off the facts
was checked in pictures, and a test compares the layers in the style sheets.

## Working on it

    stet test              # runs the tests
    stet test --scripts    # also runs test/, which drives the built page in Chromium
    stet prove             # proves the claims

The code is in site/src. The folder rules/ has the rules, with no vars or views. game.stet holds the game in
progress, saving.stet keeps it in step with storage, and views/ draws it. site/style.css names the shared colors
and the layers. A page test sets up its game with steps.tests, and the tests of saving are in saving/.

The page uses Stet's look, icons, dialog, tabs, tooltips and data_table. It leaves out a few parts that might
seem to fit:

- toasts would cover a case, so news goes on the notepad, where it also lasts through a reload.
- storage's `slot` stops taking in other tabs' games once a save has failed, so saving.stet uses `Storage`.
- zoomable isn't needed, since the board rearranges itself to fit a phone.
- menus would hide five buttons that fit in plain view.
- dialog's `confirm` would go on quoting a reward after another tab had ended the day, so an accusation is
  confirmed inside the folder.
- shortcuts would have just one key to list, which is Escape, to put your picks back.
