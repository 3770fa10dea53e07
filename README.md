# One Rope, Five Baskets

A puzzle in a web page. Five baskets hang from one rope down the front of a tall house, so loading
one of them moves the others. Get the bread, the keys and a small dog to the neighbors who want
them, in as few transfers as you can. There are twelve set houses, and after them a made-up house at
every number to 999,999, one of which is the house of the day.

It's written in Stet, whose pages are experimental. It has only been tried in Chromium.

    stet run --watch    # serves it at http://127.0.0.1:8080, and needs Node 22.15 or later
    stet prove          # proves the claims
    stet test           # runs the tests, some of them in Chromium
    stet release        # writes the site to site/dist

## How to play

Click a glowing parcel, or its button, to move it between a basket and the window on that basket's
left. Point at it first to see where the baskets would go. The keys 1 to 6 move parcels too, and `?`
lists the other keys.

Nothing rises unless something heavier sinks, so you can reach a dead end. The page says when you
have, unless you turn that off. Undo and hints cost nothing. Par is the fewest transfers possible
and earns three stars, and up to half as many again, rounded up, earns two. Your browser keeps your
best scores and unfinished games, and an address such as `?house=7` opens the same house for anyone.

## The rules

- The length of hanging rope never changes, and every basket rests at a whole floor.
- The heaviest basket that has room to sink lifts the lightest that has room to rise, until one of
  them meets a stop. Then the rest settle in turn.
- A pair moves only if their weights differ by more than the posted friction.
- A parcel is transferred only at a window that's level with its basket.

The brief leaves some things open, and they're settled like this.

- Each basket has its own two stops, its own weight when it's empty, and its own column of windows.
  A parcel stays in its column.
- Of two baskets that weigh the same, the left one goes first.
- A house is solved when every wanted parcel is at its window at the same time. One that has been
  delivered can be borrowed back as a weight. The books, geranium, brick and flatiron are only
  weights, and can end anywhere.

## What's proved

These hold for any row of baskets and any transfers. The claims are in rope.stet, building.stet,
turn.stet and progress.stet.

- The length of hanging rope never changes, and each basket is at a whole floor between its stops.
- A basket weighs what it does when it's empty, plus the parcels in it.
- Settling always ends, and leaves no pair that has room to move and differs by more than the friction.
- After a transfer, every basket that sank outweighs every basket that rose by more than the friction.
- The pair that's chosen to move next is the heaviest with room to sink and the lightest with room
  to rise, with ties going to the left, and its move ends with one of them at a stop.
- A transfer succeeds exactly when the parcel is in its basket or at the window level with it. That
  parcel changes sides at that floor, and no other parcel is loaded, unloaded or moved to another
  window. A transfer that's refused changes nothing.
- A house counts as solved exactly when every wanted parcel is at its own window.
- Recording a game never loses a best score or makes it worse, and only a win changes one. Keeping
  that record in the browser is only tested.

## What's only tested

- That settling makes those moves one after another. It's compared with a model that moves one floor
  at a time.
- Par, hints and dead ends. The search is compared with trying every sequence of transfers on 13
  houses, and following the hints has to win from random positions in the first ten.
- That made-up houses can be solved in their par, for the numbers up to 100 and a sample of the rest.
  One is made by trying random drafts until one will do, and nothing proves that this ends.
- Everything that's drawn or said. Page tests read back the baskets, stops, parcels, weights, scores
  and sentences, and check that the drawn rope keeps its length in each frame of a move.

No test listens to the sounds.

## The code

It's all in site/src. A file's tests and styles are beside it.

| Files | What they have |
|-|-|
| rope, parcel, building, turn | The rules |
| house, first_houses, far_houses, street | The puzzles |
| search, advice, words, progress | Shortest routes, hints, sentences and scores |
| layout, pose, playback | Where things are drawn, from frame to frame |
| game, coach, saved, commands, sounds | The page's state |
| scene, scenery, rigging, cargo, item_art | The picture |
| app, panel, stars, street_map, help | The rest of the page |

Of Stet's own parts, the page uses the look, icons, dialog, shortcuts and extra/undo. It leaves out
toasts, since its messages have to stay until the next move, and tooltips, since what a parcel would
do is drawn in the picture. It also leaves out extra/sortable, because a parcel has only one place to
go, so a drag simply counts as a click.
