# Reviews

## 2027-01-08, at 3159d4f

One bug was found. The built page was tried in Chromium, with mouse, keys and emulated touch:

- The ticket's seven cases: their diamonds, crosses, captions, costs and rival.
- 126 random games, 21 for each commission, against a separately written count of the possible
  chains. Every diamond, cross, "above" or "below", range, verdict and Look back count that was
  compared agreed. None of the 95 rivals covered a height or a slope tag, in three window sizes.
- Double clicks or taps on five buttons in twelve window sizes, keys behind "How to play", badly
  typed points, two tabs on one game, Undo and Redo, reload, New chain and Back, a save cut short,
  a 101st game, and a Cathedral with 190 lines, whose first reading took 0.4 s.

### Bug: the caption gives a wrong weight for a true kink

**Input.** On Footbridge 4, which has 8 kg at 4 and 2 kg at 9, read 1, 15, 8 and 9. Rule from 0 to 1,
from 8 to 9, and from 15 to 16. At 9, the caption rightly gives the slopes +1 and +3. Now also rule
from the pin at 1 to the pin at 9.

**Right answer.** The caption mustn't tell the player that this kink's weight is anything but 2 kg.
The chain kinks at that very diamond, both of its stretches are still ruled, and the readings leave
only one possible chain.

**What it did.** It said "Two lines meet at 9, with slopes of −2 and +3. If the chain kinks here, the
difference is its weight." That makes 5 kg, and it says the same after a reload. With 8 kg at 4 and
5 kg at 9, the cord misses all four readings, and a paid hint then says 2 kg.

Two lines are enough for the same false sentence: read 1, 15 and 9, and rule from 1 to 9 and from 15
to 16.

### For the owner to decide

Each of these was seen, and README.md names all but the last.

1. **Free crosses can give the answer away, and the seal is kept.** On Footbridge 1, read 1, 15 and 8.
   Rule lines through typed points to make corners at 19, 20 and 21 cm at 4, and at 12, 13 and 14 cm
   at 11. Only the true 20 and 13 stay diamonds, and the win has the seal. When one chain is left, as
   here, even the paid lantern withholds those heights.
2. **A paid hint can doubt a corner that's crossed out.** On Footbridge 4, read 1 and 15, and rule both
   end stretches. There's a cross at 5, yet the hint says that "the chain may cut that corner. Lift
   the curtain at 5 to see."
3. **Clicking a low cross can spend a reading.** On Footbridge 1, read 1, and make a corner at 4, 0 cm.
   A click on the cross's lower half reads 4, which can't be undone.
4. **The gallery can show the hidden chain.** Win Gate 1, and open Gate 3, which is the same chain. Its
   arch is in the gallery, and the same answer wins at no cost.
5. **A 101st game erases the oldest without a word,** even if that one is unfinished.
6. **A saved line that's edited by hand to 9 × 10^18 cm** stops the curtain and the caption from being
   drawn. Play can't make such a line.
7. **A save that's cut short opens as if nothing had been saved,** with no notice on the page. The next
   move starts a new save. The old text is kept under `journal.unread`, but the page offers no way back.

## 2027-01-08, a second review, at 6cec080

No new bug was found. The caption's wrong weight, above, is still there. The built page was tried in
Chromium, in places that the first review didn't go:

- About 2,600 random steps over 249 puzzles, against a separately written model. They had 212 wrong
  answers, 115 lanterns, 103 hints, 339 reloads and 195 wins, though just two seals. Every height,
  cost, star, arch in the gallery and mark in Look back agreed. So did each rival, including 78 with
  four to six weights.
- 18 puzzles, won by doing just what the hints say, with a mouse and with an emulated finger on a
  phone and a tablet.
- Storage that's full or refused, and an older version's tab that's left open. In each, the page said
  that it couldn't save. Nothing was lost by Back to a cached page, or by waking a frozen tab.
- Keys after their button has gone or been disabled, with Caps Lock, Shift or Ctrl, and after typing
  a point. Redo after a change that does nothing, odd addresses, and the site in a subfolder.
- Slope tags in 200 games that were played by the hints' method, in three window sizes. None covered
  a tag, a weight or a corner, and in three on a phone a height's box overlapped a fifth or less of
  a tag's number. On 30 Cathedrals with up to 60 lines, no rival covered a tag or a height.
- 99 saved Cathedrals, with the processor slowed six times. The slowest move, a first lantern, took 2 s.

### For the owner to decide

Each of these was seen.

1. **An answer can fit every pin and be wrong, while the lantern says that only one chain is
   possible.** Win any Gate to end the lesson, and open Gate 4, which has 8 kg at 5. Read 6, light the
   lantern, and hang 8 kg at 7. The sign says "Only one chain is possible", and the caption says "your
   cord passes through every pin". Naming it costs 2. That cord's slopes aren't whole, so by README.md
   and "How to play" it isn't a possible chain, but nothing on the stage shows that.
2. **Rolling the site back can lose every game and arch,** and README.md warns against it. Light a
   lantern and win Footbridge 4. Serve the page of 2c8ed0f at the same address, and take one reading.
   With today's page back, the win and the gallery are gone, and there's no notice. The old text is kept
   under `journal.unread`, but the page offers no way back.
3. **A commission's button doesn't return to a linked chain that hasn't been played.** Read 3 on
   Citadel 5, open the link to Citadel 6, and press Gate and then Citadel. That opens Citadel 5.
   A comment in the code says that's meant, but README.md says that the button returns to the game
   "that you last had open".
