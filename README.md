# Weights on a Hidden Chain

Behind a curtain, an architect has hung weights from a light chain. Read its height at a few
points, rule lines through your readings, and work out where it kinks and why. Name every weight,
and the chain turns over and becomes a stone arch.

It's a page of HTML and SVG, written in Stet. Stet's pages are experimental, and this one has been
tried only in Chromium.

    stet run --watch    # serves the page, with Node 22.15 or later
    stet test           # runs the tests
    stet prove          # proves the claims
    stet release        # writes the site to site/dist

## How to play

1. **Read.** Click a tassel to lift the curtain there. A finger pulls only the tassel at the plumb
   line, so on any other, one tap chooses it and a second pulls it.
2. **Rule.** Drag from one pin to another, or pick two heights in the notebook. That also lists the
   diamonds at the plumb line, and lets you type any other point.
3. **Hang.** Where two stretches meet, the weight is the difference of their slopes. Drag it there
   from the tray. Two lines may also meet at a corner that the chain cuts off, which is crossed out
   once a ruler through two pins shows that.
4. **Name.** With the right number of weights hung, a cord shows how they'd really hang. Once it
   passes through every pin, you can name them, so long as it's a possible chain. If it isn't, it
   can't be named and costs nothing, and the caption says that its slopes aren't whole, or else that
   it dips below 0 cm. A hint that's showing keeps the caption.

There are six commissions, with one to six weights, and the first talks you through itself. A
reading or a hint costs 1, and a hint lasts until your next reading or answer. A wrong answer costs
2, which includes a reading that shows it up. That's taken where the answer is furthest out, so it
may tell more than a height. Par is two for each weight and earns three stars, and up to three over
earns two. Lines and weights are free and can be undone, but readings can't. "How to play" lists the
keys.

### A proof or a lucky guess

A chain is **possible** if it has the commission's number of weights, each a whole 2 to 9 kg, at
different whole positions between the hooks; is in balance with whole slopes; has no height below
0 cm; and passes through both hooks and every reading. Nothing else counts: not the generator's
habits, nor the place that was chosen to show up a wrong answer.

- **The lantern** costs 1, and its key is C. It counts the possible chains, shades the curtain
  between their lowest and highest heights, and states that range at the plumb line. If just one is
  possible, it says only that. It stays lit until your next reading or answer, and can't be bought
  again meanwhile. It doesn't end a hint, nor a hint it. Shading makes no pin, and nothing snaps to it.
- **The verdict** on a win is "Proved" if just one chain was possible. Otherwise it's "Lucky", with
  the number of others. Stars go by cost alone.
- **The architect's seal** goes to a proved win under par, with no paid hint, lantern or wrong
  answer. The first Gate's free lesson doesn't forfeit it.
- **Look back** steps through a won game's readings in the order taken, from the hooks alone, with
  each moment's pins, count and shading. It marks any reading that ruled nothing out, any that showed
  up a wrong answer, and the first that left one chain. A lucky win's last step draws the first other
  possible chain, comparing weights from the left, by position and then kilograms. Looking back is
  free and saves nothing, so a reload ends it, as does opening another puzzle.

### Diamonds and crosses

A corner is **crossed out** only when a ruler through two pins rules it out. Hooks count as pins, and
the ruler's slope needn't be whole.

- The chain passes **below** a corner that's over the ruler, at or between those pins.
- It passes **above** one that's under the ruler, at or beyond either pin.

Such a corner is a small, dim cross, and any other is a diamond. So the chain never passes through a
cross, though it may miss a diamond, even when just one chain is possible.

- A cross doesn't catch a dragged line or a click, and the notebook doesn't list it. Under the hem, a
  click goes through it to the tassel.
- Until the cord is strung, a weight hangs from the highest diamond at its position, else from the
  pin, else stands on the floor.
- The caption lists the slope of every whole-sloped line through the highest diamond at the plumb
  line, lowest first. It calls a difference the weight only on condition that the chain runs in
  along one of those lines and out along another. A list that's too long for the caption scrolls.
- If there are only crosses, the caption says that the chain passes above, or below, the highest one.
- A hint says that the chain does cut a corner that's crossed out. It says only that the chain "may
  cut" a diamond, or a crossing that makes no corner on the curtain.
- Crosses come and go with their lines. They're free, and add nothing to what's saved.
- Each step of Look back has the crosses of that step's pins. The rival's weights keep clear of the
  heights and the slope tags.

### What's kept

The browser keeps the last 100 games that you've begun, and forgets the oldest without a word. There
is no list of saved games. A commission's button returns to the one of its games that you last had
open, but passes over a linked chain that hasn't been played. Back or its address leads to any other.

If the page opens and can't read what's saved, a notice says so, and that it's starting afresh. It
stays until you dismiss it or leave. At the next save, the old text is set aside unchanged in the
browser's storage, under `journal.unread` (then `journal.unread.2`). **The page doesn't try to repair
it,** and offers no way back, so even one lost character can cost every game and arch. Damage that
leaves the text readable gets no notice. A page that was already open keeps its games, and saves them
again at its next move.

For each commission, the gallery keeps the arch with most stars, then one with a seal, then the
later win. It may show any arch once earned, even if that chain is behind the curtain again, and a
seal outlasts its forgotten game. A game that was won before there were seals brings its seal to the
gallery when it's opened. Opening a game doesn't make it a later win. Saves have no dates, so of two
such wins, the one that the gallery was showing counts as the later. Between two others, the first
to be opened keeps the place.

An old save may have a wrong answer that fitted the pins but wasn't a possible chain. It still costs
2, and keeps its reading.

The address names the chain, so it can be sent to a friend. Each commission has 999 numbers, though
the small ones repeat: the Gate has only about two dozen different chains. New chain always gives
one whose hooks are at other heights than the last.

## The rules that it keeps

The proofs cover the game's rules, in site/src/rules, and don't rule out a crash or an endless loop.
What the page draws and says is only tested.

| Rule | What's proved | Where |
|-|-|-|
| Whole weights at whole positions, in balance | At every position between the hooks, the pulls of the two sides hold up exactly the weight there. So the chain is straight where nothing hangs. | chain.stet |
| No kink is too slight to read | One step past any kink, the chain is at least two marks of the ruler off its old line. | chain.stet |
| Every height comes from one unchanging chain | No move changes the chain or an earlier reading, and every reading is the chain's height. | game.stet |
| A move shows only what's paid for | A lift shows the height there and no other, and a hint or a lantern adds no reading. A wrong answer that fits the readings shows one new height, where it's furthest out. Any other wrong answer shows nothing and is free. The cost is the number of readings, hints, lanterns and wrong answers that fitted. | game.stet |
| A game keeps its secret | Only two moves can tell apart chains that fit the same hooks and readings: a reading where they differ, and an answer that fits the readings. | game.stet |
| The arch is earned | A game is won by naming exactly the chain's weights and positions, and in no other way. Only then does it give out its chain, or earn a star. | game.stet |
| Every count and range is exact | Each possible chain is counted once, the hidden one included, and nothing else is counted. A possible chain reaches each end of each range, and none goes outside it. Ranges are given out just when more than one chain is possible. The code that counts is given only the commission, the hooks and the readings. | census.stet |
| The lantern is paid for once | It's charged just when it goes from out to lit, and stays lit until there's a new reading or a win. | game.stet |
| "Proved" is never said while another chain fits | A win is proved just when one chain is possible, and that's then the hidden one. A lucky win's number is that of the other possible chains. | game.stet |
| The seal is earned, and kept | A game has it just when it's proved, under par, and has no paid hint, lantern or wrong answer. A new arch takes the gallery's place unless the one there has more stars, or as many and the only seal. Changing or forgetting a game changes no arch. | game.stet, journal.stet |
| Only a possible chain can be named | An answer that's allowed has the weights of a possible chain, and the right answer is always allowed. The code that decides is never given the chain. That every other possible chain is allowed too, and that the Name button goes by this rule, are only tested. | answer.stet |
| A refusal is fair | Only the right answer fits every height, and after any other full answer the player has a reading that rules it out. | cord.stet, game.stet |
| Corners are where the lines meet | Two lines have a corner just when they have whole slopes and cross at a whole position. Every such corner on the curtain is found, and no others. It has its two lines' slopes. Their difference needn't be the chain's weight there, even at a kink, unless the lines run along the two stretches. The slopes through a point are those of just the whole-sloped lines that pass through it, in order. | line.stet, sketch.stet |
| A cross says only what a ruler would, and is true | A corner is crossed out just when a ruler through two pins rules it out, and is otherwise a diamond. One that the hidden chain passes through is never crossed out, and each cross has the side on which that chain passes. The highest diamond or cross at a position is found whenever there is one. The code that crosses out is given only the corners and the pins. What a single ruler shows is proved true, but it's only tested that it's no more and no less than the two rules above. | corners.stet, ruler.stet |
| The hints are true | Each is true of every chain that fits the readings. The chain is straight where a hint says so, and has the kink, slopes and weight that one gives. A hinted tassel is unread, two stretches' lines do cross there if it says so, and the chain does cut a corner that's said to be cut. The hint to name the weights comes only when they're right. That "may cut" is never said of a cross on the stage is only tested. | apprentice.stet |
| Lines never snap to anything hidden | A dragged line's end is a hook, a reading, a diamond of the player's own lines, or a mark that depends only on the pointer and the commission. The code that snaps is never given the chain. | snap.stet |
| One game doesn't erase another | Opening or changing one game leaves every other that you've begun as it was, except to keep within the limit of 100. That the oldest is then the one to go is only tested. Putting an arch or a seal in the gallery changes no game. | journal.stet |

**Saving and replaying are only partly proved.** The page saves each move, and then rebuilds the game
by replaying them all, so the cost, the lantern, the verdict and the seal all depend on both. It's
proved that a replay keeps the chain, is won just when a move names it, and keeps an unfinished game's
lifts and hints. These parts aren't proved:

- That a replay keeps the right lanterns and wrong answers, or a won game's readings and hints. Its
  readings, cost and seal are compared with a slow model on sampled moves, with impossible answers.
- That the game you're playing is saved.

It's also proved that the page saves an arch for the gallery only with a star (app.stet), which
rests on Stet's experimental model of a page.

The compiler keeps the hidden chain from most of the page's code, by the `only` lines of
package.stet. Three files outside the rules could still show it, and it's only tested that they
don't: state/play.stet, which replays the saved moves, state/progress.stet, which saves the arches
that have been won, and views/gallery.stet, which draws those.

These are only tested.

- All 5,994 puzzles have a chain, which matches a textbook calculation in newtons and meters,
  clears the floor, and turns by over 8° at each kink.
- Each of the 5,994 puzzles still has the chain that it first had. That's checked outside a browser,
  and for twelve in the page too, as is a game in the first version's saved form. `stet test --js`
  checks all of them as JavaScript.
- Until the win, the page says, draws, snaps and saves the same for two chains with the same hooks
  and readings, apart from the puzzle's number. That's tried on one pair of Footbridges, with the
  lantern lit and out, and with a corner at a kink of just one. New chain goes by the hooks alone.
- On sampled puzzles and readings, a point of the curtain is a diamond just when some curve that only
  bends upward could pass through it and every pin.
- That the stage, the caption, the notebook, the weights and Look back use the right diamonds and
  crosses.
- The rival's weights are clear of the heights and slope tags. That's measured in Chromium on one
  Cathedral, and worked out for sampled games of up to twelve lines. If a stage is so crowded that a
  weight has no clear place above or below its kink, it takes the one with most room.
- The rival is the first other possible chain. That's compared with a slow model on sampled puzzles
  of up to three weights, as are the counts and ranges. On larger ones it's checked to be possible.
- Which pins and marks each step of a look back has, that looking back saves nothing, that a hint
  outlasts the lighting of the lantern, and how a seal reaches the gallery, from a new win or an old.
- The hints' words are true of the hidden chain, and agree with the crosses, from the start of every
  puzzle, after any readings of any Gate, and in sampled muddled games. That includes "a stretch that
  you haven't found", which isn't in the proof.
- On sampled puzzles and lines, the caption's words about a diamond list each whole slope once, and
  promise no weight but the chain's.
- On sampled puzzles the hints solve a fresh game in par, and finish a muddled one. The generator
  rejects any chain for which they'd need more readings than par.
- Finding the nearest pin or ruler mark, checking a typed point, how many stars a win earns, saving,
  the notice of a damaged save, and which game a visit returns to.
- On sampled puzzles, the stones cover the overturned chain with no gaps or overlaps.
- That the page gives the rules the right game and sketch, all that it draws, and what its controls
  do, including interrupted drags and two tabs. The finale's last frame is tested, and the frames
  before it were only looked at.

Speed was measured by hand, in Chromium on a server. An untouched Cathedral's lantern took about
0.15 s, and its look back with a rival about 0.35 s. On a Cathedral with 190 lines, a reading took
about 0.1 s. With 141 lines through one corner, it took 0.1 to 0.5 s.

A link's number, and the numbers, weights and lines of a saved game, are checked against their types
at run time, as they're read. Those don't keep a line on the curtain, so one that's been edited by
hand to an enormous height can overflow, and stop that one game from being drawn.

The chain is worked out in the browser, so someone with a debugger can find it.

## The code

| In site/src | What it has |
|-|-|
| rules/ | The chain, the generator, the game, the lines, the ruler and its crosses, the answers that can be named, the hints and the census of possible chains, with no vars or views |
| rules/proofs/, rules/convexity.stet | The lemmas behind the claims about corners, crosses, hints and the census |
| drawing/ | The geometry of the stage, the slope tags, the rival's weights and the stones |
| state/ | The open puzzle, the saved journal, the look back, and what the pointer and the keys are doing |
| views/ | The markup, with a style sheet beside each file |

Saved games and links hold a puzzle's number and not its chain, so a change to the generator, or to
the hints that it consults, can change what they open. A test fails if any chain changes.
A page from before the lantern can't read a journal in which one has been lit, so don't roll back.

The page uses Stet's look, icons, dialog, toasts, tooltips, shortcuts and undo. It leaves out
extra/data_table, since the notebook's entries are a few buttons that have to fit beside the stage,
with nothing to sort or filter. It leaves out extra/zoomable, whose dragging and arrow keys are
needed here for ruling lines and moving the plumb line.
