# Reviews

## 2027-01-09, at 848a809, after Deliver

**No bug found.** One known gap can cost a player a win, and is for the owner to decide.

### For the owner

**1. Deliver can turn a win in par into a dead end.** This is the open question in README.md, but
its example, house 11, is a harmless one. Here every parcel that's still wanted is waiting, so the
ticket's "hands every waiting parcel to its neighbor" leads a player to expect a win.

| Open, and press these keys | What D then does | By hand, in place of D |
|-|-|-|
| `?house=16`: 3 5 4 1 5 2 | Delivers the fish and the keys, and strands the melon. Dead end, Back up 2 | 2 1 3 wins in 9, which is par |
| `?house=12`: 6 1 3 4 1 5 6 2 5 3 1 5 6 2 5 6 5 | Delivers the keys and the cake, and strands the bread. Dead end, Back up 1 | 5 1 4 wins in 20, which is par |

It isn't counted as a bug, since the ticket asks for the order of the list and allows a dead end,
and Undo recovers. By a separate model, 13 of houses 1 to 40 have a position where a press strands a
parcel in a dead end, though another order would deliver them all and leave a win possible. In
those 40 houses some order always delivers every waiting parcel. That isn't so in house 125849, so
trying another order would still need a rule for when none works.

**2. On a phone, that press's explanation is off the screen.** At 390 by 800 in house 12, the dead
end's warning pushes the news below the bottom edge. So "Violet moved away before the bread could
be delivered" needs a scroll. The picture and the buttons do fit, which is all that the ticket asks.

**3. A win doesn't show in a second tab.** Open house 7 in two tabs, and press 1 2 4 5 3 4 5 D in
one. The other goes back to 0 transfers, with the new best score and no word of the win. Undo there
returns both tabs to 7 transfers, and the best score stays. README.md says only that two tabs play
the same game.

### What was tried

All of it was on the built page in Chromium, with touch emulated.

- About 1,900 random transfers, presses of Deliver, hints, Undos, Redos, Restarts and reloads, in
  houses 1 to 40, the Lane, today's house, house 999999 and ten random ones. Par, floors, counts,
  wins, the hint's count, Back up and the Deliver button all agreed with a model written for this
  review.
- Double clicks and double taps on Deliver, a parcel in a pile, a winning transfer, Undo, Back up,
  Next house and a house on the map, including where Restart comes to lie under the pointer. A
  slow triple click on Deliver is two presses, and a tap within about 300 ms of a long touch is
  taken for half of a double tap and ignored.
- A held D, Enter and Space held in the Lane's menu, Ctrl+D, Caps Lock, and keys while a dialog is
  open.
- Two tabs at one house, going Back to a page after another tab has played, and holding Undo in a
  game of 300 transfers while another tab follows.
- Storage that's full or blocked, and saved text that's cut short, of the wrong shape, doubled or
  has huge numbers.
- Today's house on both sides of the date line, house 12 at three phone sizes, and the map from
  lane 8.

## 2027-01-09, at 91d3e06, a second look

**One bug found.** It's a panic that takes awkward timing, and loses nothing.

### The bug

**Going Back with a finger on a parcel panics.**

- **Input.** On a touch screen, win house 1 and tap Next house. In house 2, put a finger on the
  brick, or on its button. Within 400 ms, and with the finger still down, use the browser's Back. A
  thumb that brushes a parcel while the other hand presses Back would do it.
- **The right answer.** House 1 opens as it does after any Back, with no error and no forecast,
  since nothing in house 1 was touched.
- **What the page did.** House 1 opened, and then the page said "Something went wrong." The console
  had an uncaught "index out of range". The best score was kept, and play could go on.

That happened in all four tries, with Back 100 or 300 ms after the touch. With the finger on the
keys instead there's no panic, but house 1 shows a forecast for its bread, which nobody touched.
Nothing goes wrong if the finger lifts in time, the touch is canceled, or Back comes after the
forecast has shown.

### For the owner

**1. On a short screen, a dead end can go unseen.** At 390 by 664, about what a phone's browser
leaves between its bars, open `?lane=2` and tap the dog. The warning is wholly below the bottom
edge, and nothing in view says that the game can't be won. That's so in 12 of the 20 set houses, and
in 15 on a phone that's held sideways, at 844 by 340. It isn't counted as a bug, since a scroll
shows the warning, and the ticket only asks for 390 by 800.

**2. At 400% zoom, the buttons are barely usable.** At 480 by 230 in lane 7, the title and the story
stay put, and all the controls and the news scroll in a strip that's 19 pixels high. A button is 40.
At 683 by 325, which is a laptop at 200%, there's room.

### What was tried

All of it was on the released page in Chromium, with touch emulated.

- About 2,400 random clicks, taps, long touches, keys, choices on the map, Backs and Forwards, many
  in the middle of a move. At 150 points the picture and the list matched a fresh load of the saved
  game, so nothing lingered from another house.
- With reduced motion, what comes to lie under each winning button of the set houses, at three
  sizes. Next house can, as in lane 1 on a phone. There a double click or a double tap stayed at the
  win, though two taps half a second apart went on.
- A double click or tap at every place in the Lane where a parcel has two transfers, at six sizes.
  None made the choice for the player, and the menu stayed on the screen.
- The menu with the focus coming from Undo, Hint or Houses, and tooltips after a transfer or Undo.
- Keys after the focused button is disabled or goes, the number pad, and other keyboard layouts.
  The keys go by character, so French digits need Shift, and Russian letters do nothing.
- That the sounds start and can be turned off, both settings across tabs, and two tabs that take
  turns at different houses.
- 22 odd addresses, dark mode, forced colors, and nine more sizes of window.
- Opening each of 2027's houses of the day. The slowest took 0.8 s, with the processor slowed
  fourfold.
