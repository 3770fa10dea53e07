# Reviews

## 2027-01-09, at 848a809, after Deliver

**No bug found.** One known gap can cost a player a win, and is for the owner to decide.

### For the owner

**1. Deliver can turn a win in par into a dead end.** This is the open question in README.md, but
its example, house 11, is a harmless one. Here every parcel that's still wanted is waiting, so the
ticket's "hands every waiting parcel to its neighbor" leads a player to expect a win.

| Open, and press these keys | What D then does | By hand, in place of D |
|-|-|-|
| `?house=16`: 3 5 4 1 5 2 | Delivers the fish and the keys, and strands the melon. Dead end, Back up 2 | 2 1 3 wins in 9, which is par |
| `?house=12`: 6 1 3 4 1 5 6 2 5 3 1 5 6 2 5 6 5 | Delivers the keys and the cake, and strands the bread. Dead end, Back up 1 | 5 1 4 wins in 20, which is par |

It isn't counted as a bug, since the ticket asks for the order of the list and allows a dead end,
and Undo recovers. By a separate model, 13 of houses 1 to 40 have a position where a press strands a
parcel in a dead end, though another order would deliver them all and leave a win possible. In
those 40 houses some order always delivers every waiting parcel. That isn't so in house 125849, so
trying another order would still need a rule for when none works.

**2. On a phone, that press's explanation is off the screen.** At 390 by 800 in house 12, the dead
end's warning pushes the news below the bottom edge. So "Violet moved away before the bread could
be delivered" needs a scroll. The picture and the buttons do fit, which is all that the ticket asks.

**3. A win doesn't show in a second tab.** Open house 7 in two tabs, and press 1 2 4 5 3 4 5 D in
one. The other goes back to 0 transfers, with the new best score and no word of the win. Undo there
returns both tabs to 7 transfers, and the best score stays. README.md says only that two tabs play
the same game.

### What was tried

All of it was on the built page in Chromium, with touch emulated.

- About 1,900 random transfers, presses of Deliver, hints, Undos, Redos, Restarts and reloads, in
  houses 1 to 40, the Lane, today's house, house 999999 and ten random ones. Par, floors, counts,
  wins, the hint's count, Back up and the Deliver button all agreed with a model written for this
  review.
- Double clicks and double taps on Deliver, a parcel in a pile, a winning transfer, Undo, Back up,
  Next house and a house on the map, including where Restart comes to lie under the pointer. A
  slow triple click on Deliver is two presses, and a tap within about 300 ms of a long touch is
  taken for half of a double tap and ignored.
- A held D, Enter and Space held in the Lane's menu, Ctrl+D, Caps Lock, and keys while a dialog is
  open.
- Two tabs at one house, going Back to a page after another tab has played, and holding Undo in a
  game of 300 transfers while another tab follows.
- Storage that's full or blocked, and saved text that's cut short, of the wrong shape, doubled or
  has huge numbers.
- Today's house on both sides of the date line, house 12 at three phone sizes, and the map from
  lane 8.
