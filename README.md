# One Rope, Five Baskets

This is a puzzle in a web page. Five baskets hang from one rope down the front of a tall house, so
loading one of them moves the others. You have to get the bread, the keys and a small dog to the
neighbors who want them, in as few transfers as you can.

## Starting it

You need Stet, and Node 22.15 or later. Run this in the project's folder, and then open
http://127.0.0.1:8080.

    stet run --watch

Stet's pages are experimental, and this one has only been tried in Chromium.

## Winning a small house

Open http://127.0.0.1:8080/?house=2. The keys are on floor 3, beside the Blue basket, and they're
wanted on floor 5. Nothing rises unless something heavier sinks, so you'll need the brick too.

1. Click the keys. They go into Blue, which then weighs 2 lb, and nothing moves.
2. Click the brick. It goes into Violet, which then weighs 6 lb and sinks to floor 1. That lifts
   Blue to floor 5.
3. Click the keys again. They go out to their neighbor, and the page says "All delivered!"

That took three transfers, which is par, so it earns three stars. If you load the brick first, Blue
goes up without the keys, and the page warns of a dead end. Press Back up 1, and try again.

## The rules

### The rope

- The length of hanging rope never changes, and every basket rests at a whole floor.
- Each basket has its own two stops, its own weight when it's empty, and its own column of windows,
  which is on its left. A parcel weighs on whichever basket holds it.
- The heaviest basket that has room to sink lifts the lightest that has room to rise, until one of
  them meets a stop. Then the rest settle in turn. Of two that weigh the same, the left one goes
  first.
- A pair moves only if their weights differ by more than the posted friction.

### Transfers and winning

- A transfer moves one parcel between a basket and a window that's level with it, and then the rope
  settles. To make one, click a glowing parcel or its button, or press its key, from 1 to 6. The key
  `?` lists the other keys.
- To see first where the baskets would go, point at a parcel. On a touch screen, touch and hold it,
  which makes no transfer.
- Every parcel is always in exactly one place, and windows and baskets hold any number of them.
- A house is solved when every wanted parcel is at its neighbor's window at the same time. The right
  floor in another column doesn't count.
- A parcel that has been delivered can be borrowed back as a weight. The books, geranium, brick and
  flatiron are only weights, and can end anywhere.
- Par is the fewest transfers possible, and earns three stars. Up to half as many again, rounded up,
  earns two, and any other win earns one.
- A dead end is a position that can't be won. The page says when you're in one, unless you turn that
  off, and Back up returns to the latest position that can be won. Undo and hints cost nothing.

### The houses

- The street has twelve set houses, and after them a made-up house at every number to 999,999, one
  of which is the house of the day. In the street, a parcel stays in its column.
- The Lane has eight more set houses. It's on the map, and a win in house 12 offers it too.
- An address such as `?house=7` or `?lane=2` opens the same house for anyone. If it has a good
  number for both, the street's wins, and with neither it reopens the house that you were last at.

### Shared windows

Only the Lane has these. A shared window has two colors, and a sill that points both ways.

- A window belongs to the basket on its right, so Green 3 is the third-floor window between Yellow
  and Green. If it's shared, the basket on its left reaches it too.
- Either basket, when it's level, can load from a shared window or unload onto it, which is one
  transfer. That's the only way for a parcel to change columns.
- When a parcel has two possible transfers, you choose, and it has a button for each. Clicking the
  parcel itself, or pressing its key, opens a menu of both with their forecasts. Choose with a
  click, or with the arrows and Enter, or close it with Escape.
- Par, stars, hints, dead ends and Back up count both of those transfers.

### Deliver

A parcel is *waiting* when it's in a basket and one transfer would deliver it.

- Deliver, or the key D, hands the waiting parcels to their neighbors in the order of the list, and
  the news names them. It never loads a parcel or moves a mere weight, and it opens no menu.
- Each is one transfer, after which the rope settles. Undo and Redo go one transfer at a time, a
  hint is still one transfer, and par is the same.
- If a parcel's basket is no longer level with its window when its turn comes, it stays aboard, and
  the press goes on to the next. A sentence above the news says so until the next change.
- A parcel that only comes to be waiting during a press stays aboard until the next press.
- With nothing waiting, the button is disabled, and the key changes nothing.
- Deliver doesn't look ahead, so it can lead into a dead end, and another order, by hand, may do
  better. Finding the order is part of the puzzle.

### What counts as one press

- A double click on a parcel or on Deliver is one press, at whatever speed your system allows for
  one. Its second half never presses Back up.
- A key that's held down on a parcel or on Deliver is one press too, but every separate press of a
  key counts.
- A press belongs to the house where it began. So a finger, a mouse button or a key that's still
  down when another house opens does nothing there.

### Saved games

- Your browser keeps your best score and one unfinished game for each house. The Lane has its own,
  and playing there never alters the street's.
- It doesn't keep what Redo would bring back, or a game that you restarted, so those go when you
  reload or leave the house.
- Two tabs at one house play the same game, and Undo in either leads back to what that tab showed
  before. When a win, Restart or Undo in one takes the other's game to the start, the other's news
  says that it was won or started over in another tab. That stays until the next change, even under
  a hint.
- If a saved score, game or setting can't be read, only that one is lost. But a name that's written
  twice spoils the JSON object that it's in. If that's the outermost one, or what's saved isn't JSON
  at all, the page starts afresh, and sets the text aside under the key `progress.unread`.

### Small windows

- Where a dead end's warning or Deliver's explanation would be off the screen, it stays at the
  screen's edge, and the controls scroll under it. It never covers the picture or the story, so at
  400% zoom it only shows once the story has scrolled away.
- In a landscape window up to 512 pixels high, the title and the story scroll away with the
  controls, and the picture stays beside them.

## What's proved

These hold for any row of baskets and any transfers. The proofs cover the rules. That the page
applies them to the right house and game, and shows and saves their answers, is only tested. A proof
also says nothing about a call that panics or never ends, and only settling is proved to end.

**The rope and a transfer** (rope.stet, building.stet)

- The length of hanging rope never changes, and each basket is at a whole floor between its stops.
- A basket weighs what it does when it's empty, plus the parcels in it.
- Settling always ends, and leaves no pair that has room to move and differs by more than the
  friction.
- After a transfer, every basket that sank outweighs every basket that rose by more than the
  friction.
- Baskets move only in pairs, one pair after another. Each time, the heaviest with room to sink
  lifts the lightest with room to rise, until one of them meets a stop. Ties go to the left.
- A transfer succeeds exactly when the basket and the window are level, and the window is the
  basket's own or a shared one on its right. That parcel changes sides at that floor, and no other
  parcel is loaded, unloaded or moved to another window. A transfer that's refused changes nothing.
- No parcel is lost or doubled, and one changes columns only between a shared window and the basket
  on its left, while they're level.
- The transfers that are offered for a parcel are exactly those that the rules allow it.
- A house counts as solved exactly when every wanted parcel is at its own window, in that column.

**A game** (turn.stet, timeline.stet)

- After any transfers, Undo, Redo, Restart and resuming, the baskets and parcels are where the
  counted transfers lead from the house's start. No transfer follows a win.
- Undo takes back one transfer, or a Restart, and Redo brings it back. Backing up takes back exactly
  as many transfers as it's asked to.
- An unfinished game that's resumed from its list of transfers is just as it was left. A list that
  was tampered with is replayed until a transfer is refused or would win.
- Catching up with another tab's saved game leads where resuming it would. Undo can still get back
  to where this tab was, and to everything before that. A win leaves no saved game, so catching up
  with one leads to the house's start.

**Deliver** (delivery.stet)

- A press makes no transfer exactly when no parcel is waiting.
- Each of its transfers is allowed by the rules, and delivers a parcel that was waiting before the
  press. They're in the order of the list, and none follows a win.
- A waiting parcel is passed over only if it's no longer waiting when its turn comes. So a press
  may leave one aboard, even where another order would have won.
- Afterwards, every parcel is as it was, or has gone from a basket to the neighbor who wants it. So
  nothing is loaded, and no mere weight leaves its basket or its window.

**Par, hints and dead ends** (search.stet, advice.stet, far_houses.stet, house.stet)

- The search behind par and hints finds a shortest win whenever there is one, counting transfers
  through shared windows too.
- A made-up house's par is the fewest transfers that solve it. That it has a solution is checked
  each time it's made, and the pars of the set houses are only tested.
- A hint is the first transfer of a shortest win, and its count of those that are left is right.
- A position is called a dead end exactly when no win is possible any more. Back up then leads to
  the latest position that can be won.
- A win in par earns three stars, one in up to half as many again, rounded up, earns two, and any
  other earns one.

**Scores** (progress.stet)

- Recording a win makes its transfers the best score, unless that was already fewer, and clears the
  saved game. Recording an unfinished game keeps exactly its transfers, and leaves the best score
  alone.
- Recording never loses a best score or makes it worse, and changes no other house and no setting.
  So recording a game in the Lane alters nothing of the street's.
- Noting which house is open makes it the one to come back to, and changes no score or game.

## What's only tested

- The pars of the twelve set houses and the Lane's eight, which are written by hand. Each is
  compared with the proved search, and with a plain model of the game that shares none of its code.
- That the claims say what the rules mean. That model agrees with the search at every position of
  houses 1 to 40, dead ends included, and with the advice and Deliver at every position of houses 1
  to 16. It agrees with all three at every position in the Lane.
- That no house in the Lane can be won without its shared windows, and that the street has none.
- That a number opens the house that it always has. The tests pin the Lane, houses 1 to 500, the
  houses of the day for 2027 and 111 more, and check that the page makes three of them as they do.
  slow/every_house.stet pins all 999,999.
- That making up a house ends, since it tries random drafts until one will do. That same program
  makes every one.
- That a house suits the picture, for the Lane, the numbers up to 100 and a sample of the rest.
- That parcels which are together hide neither each other nor a neighbor.
- Keeping scores and games in the browser, opening those from before the Lane, and rescuing the good
  entries from beside a bad one.
- That two tabs at one house keep up with each other, that one which is taken to the start says why,
  and that nothing but playing changes a game or its history.
- The buttons and keys, including Back up after Restart, Redo and a reload, and choosing between two
  transfers.
- That the page makes the transfers of a press of Deliver, and counts, saves and shares them.
- What counts as one press, and that a press which began in one house does nothing in another.
- That house 12 and its buttons fit a phone, and that the map's Close button stays in view.
- That every control of house 12 and lane 7 can be scrolled wholly into view, in windows as small as
  320 by 200.
- That a warning is wholly on the screen at 390 by 664, 390 by 800 and 844 by 340, in a made-up
  house and each set house that has a dead end. So is Deliver's explanation, in five houses.
- Everything that's drawn or said. Page tests read back the baskets, stops, parcels, weights, scores
  and sentences, and check that the drawn rope keeps its length in each frame of a move.

No test listens to the sounds, and none times the advice. By hand, 200 transfers into the largest
dead ends of the hardest set houses, a warning or a hint took under 40 ms in Chromium, and under
150 ms with the processor slowed fourfold.

## What's checked as it runs

Each of these would panic if it were false.

- A made-up house has a solution. It's searched once more when it's finished, which gives its par.
- A dead end has a way back. It's proved that this can only fail in a house that has no solution.

## The code

    stet prove      # proves the claims
    stet test       # runs the tests, some of them in Chromium
    stet release    # writes the site to site/dist

The program is in site/src, and a file's tests and styles are beside it.

| Files | What they have |
|-|-|
| rope, parcel, move, building, delivery, turn, timeline | The rules, and the history for Undo |
| house, house_parts, first_houses, lane_houses, far_houses, street | The puzzles |
| search, advice, words, progress | Shortest routes, hints, sentences and scores |
| layout, pose, playback | Where things are drawn, from frame to frame |
| game, coach, saved, commands, sounds | The page's state |
| presses, strays | What counts as one press, and dropping one that began in another house |
| scene, scenery, rigging, cargo, item_art | The picture |
| app, panel, choice, stars, street_map, help | The rest of the page |

The layouts for small windows are listed in site/style.css, and tested in screens.tests. Five test
files have only helpers, which the others share.

| File | What its helpers do |
|-|-|
| opening.tests | They open a silent tab, and save games for it to find |
| playing.tests | They play a house, on the page or by the rules alone |
| reading.tests | They read back what the page shows |
| viewport.tests | They tell what's in view in a window of a given size |
| model.tests | They're the plain model of the game, which calls none of its code |

house_parts.stet says how to write a set house. After editing the rules or the houses, check that no
house in the street has changed. That takes over ten minutes on four cores, so the gate only checks
a sample, and the whole of the Lane.

    stet build slow/every_house.stet && tmp/every_house

Of Stet's own parts, the page uses the look, icons, dialog and shortcuts, and menus and tooltips for
a parcel that has two transfers. It leaves out toasts, since its messages have to stay until the
next move. It leaves out extra/sortable, because nothing is put in order, and a drag simply counts
as a click. And it leaves out extra/undo, because Back up relies on the history agreeing with the
route, and no claim can see that part's steps.
