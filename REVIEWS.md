# Reviews

## 2027-01-08, at 3159d4f

One bug was found. The built page was tried in Chromium, with mouse, keys and emulated touch:

- The ticket's seven cases: their diamonds, crosses, captions, costs and rival.
- 126 random games, 21 for each commission, against a separately written count of the possible
  chains. Every diamond, cross, "above" or "below", range, verdict and Look back count that was
  compared agreed. None of the 95 rivals covered a height or a slope tag, in three window sizes.
- Double clicks or taps on five buttons in twelve window sizes, keys behind "How to play", badly
  typed points, two tabs on one game, Undo and Redo, reload, New chain and Back, a save cut short,
  a 101st game, and a Cathedral with 190 lines, whose first reading took 0.4 s.

### Bug: the caption gives a wrong weight for a true kink

**Input.** On Footbridge 4, which has 8 kg at 4 and 2 kg at 9, read 1, 15, 8 and 9. Rule from 0 to 1,
from 8 to 9, and from 15 to 16. At 9, the caption rightly gives the slopes +1 and +3. Now also rule
from the pin at 1 to the pin at 9.

**Right answer.** The caption mustn't tell the player that this kink's weight is anything but 2 kg.
The chain kinks at that very diamond, both of its stretches are still ruled, and the readings leave
only one possible chain.

**What it did.** It said "Two lines meet at 9, with slopes of −2 and +3. If the chain kinks here, the
difference is its weight." That makes 5 kg, and it says the same after a reload. With 8 kg at 4 and
5 kg at 9, the cord misses all four readings, and a paid hint then says 2 kg.

Two lines are enough for the same false sentence: read 1, 15 and 9, and rule from 1 to 9 and from 15
to 16.

### For the owner to decide

Each of these was seen, and README.md names all but the last.

1. **Free crosses can give the answer away, and the seal is kept.** On Footbridge 1, read 1, 15 and 8.
   Rule lines through typed points to make corners at 19, 20 and 21 cm at 4, and at 12, 13 and 14 cm
   at 11. Only the true 20 and 13 stay diamonds, and the win has the seal. When one chain is left, as
   here, even the paid lantern withholds those heights.
2. **A paid hint can doubt a corner that's crossed out.** On Footbridge 4, read 1 and 15, and rule both
   end stretches. There's a cross at 5, yet the hint says that "the chain may cut that corner. Lift
   the curtain at 5 to see."
3. **Clicking a low cross can spend a reading.** On Footbridge 1, read 1, and make a corner at 4, 0 cm.
   A click on the cross's lower half reads 4, which can't be undone.
4. **The gallery can show the hidden chain.** Win Gate 1, and open Gate 3, which is the same chain. Its
   arch is in the gallery, and the same answer wins at no cost.
5. **A 101st game erases the oldest without a word,** even if that one is unfinished.
6. **A saved line that's edited by hand to 9 × 10^18 cm** stops the curtain and the caption from being
   drawn. Play can't make such a line.
7. **A save that's cut short opens as if nothing had been saved,** with no notice on the page. The next
   move starts a new save. The old text is kept under `journal.unread`, but the page offers no way back.
