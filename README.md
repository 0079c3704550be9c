# Weights on a Hidden Chain

This is a puzzle for people who like geometry. Behind a curtain, an architect has hung weights from
a light chain, to design an arch. The chain runs straight between the weights, and kinks at each
one. You read its height at a few points, rule lines through your readings, and work out where it
kinks and why. Once you name every weight, the chain turns over and becomes a stone arch.

## Starting it

The game is a page of HTML and SVG, written in Stet. Stet's pages are experimental, and this one has
been tried only in Chromium.

    stet run --watch    # serves the page and prints its address, with Node 22.15 or later
    stet test           # runs the tests
    stet prove          # proves the claims
    stet release        # writes the site to site/dist

There are six commissions, from the Gate with one weight to the Cathedral with six. A first visit
opens a Gate, and a free lesson talks you through each step until you've built one.

## How to play

The chain hangs between two hooks, and each whole position between them has a numbered tassel. The
plumb line marks the position at which the buttons and the keys act, and the caption over the stage
says how things stand.

1. **Read.** Click a tassel to lift the curtain there, and see the chain's height. Each hook and each
   reading is marked by a **pin**.
2. **Rule.** Drag from one pin to another to rule a line, which is tagged with its slope. Two lines
   with whole slopes make a **corner** if they cross at a whole position. It's drawn as a diamond,
   unless it's been crossed out.
3. **Hang.** Where two stretches of the chain meet, the weight in kilograms is the difference of
   their slopes. Drag it there from the tray. Take care, since two lines may also meet at a corner
   that the chain cuts off.
4. **Name.** With the right number of weights hung, a cord shows how they'd really hang. You can name
   them once that cord is a possible chain.

A chain is **possible** if all of these are true of it:

- It has the commission's number of weights, each a whole 2 to 9 kg, at different whole positions
  between the hooks.
- It's in balance with whole slopes, and has no height below 0 cm.
- It passes through every pin.

Nothing else counts, not even the puzzle generator's habits or the place that was chosen to show up
a wrong answer.

### A worked game

Add `?arch=footbridge&chain=1` to the page's address, to open Footbridge 1. It has two weights, and
its hooks are 40 cm up at 0, and 38 cm up at 16.

1. Click the tassels at 1, 15, 8 and 9. The heights there are 35, 33, 16 and 15 cm.
2. Drag from the pin at 0 to the one at 1, then from 8 to 9, and then from 15 to 16. The chain can't
   kink between neighboring positions, so each line runs along a stretch. Their slopes are −5, −1
   and +5, and they make diamonds at 4 and 11.
3. Click the diamond at 4. The caption gives slopes of −5 and −1, which differ by 4, so press the
   4 kg weight in the tray.
4. Click the diamond at 11. The slopes there are −1 and +5, so press the 6 kg weight. Your cord now
   passes through every pin.
5. Press "Name the weights". The chain turns over and becomes an arch, and the caption says "Proved:
   no other chain was possible."

The four readings cost 4, which is level with par. That earns three stars, but no seal.

### What things cost

Lines and weights are free and can be undone. These cost something, and can't be undone:

- **A reading** costs 1.
- **A hint** costs 1. It says what to do next, and lasts until your next reading or answer.
- **The lantern** costs 1. It counts the possible chains, shades the curtain between their lowest and
  highest heights, and states that range at the plumb line. If just one is possible, it says only
  that. It stays lit until your next reading or answer, and can't be bought again meanwhile. It
  doesn't end a hint, and a hint doesn't put it out.
- **A wrong answer** costs 2, which includes a reading that shows it up. That reading is taken where
  the answer is furthest out, so it may tell you more than a height.

Par is two for each weight. Stars go by cost alone: a win at par or under earns three, one that's up
to three over earns two, and any other earns one.

### After a win

- **The verdict** is "Proved" if just one chain was possible. Otherwise it's "Lucky", with the number
  of others.
- **The architect's seal** goes to a proved win under par, with no paid hint, lantern or wrong
  answer. The free lesson doesn't forfeit it.
- **The gallery** keeps an arch for each commission. It prefers the most stars, then a seal, and then
  the later win.
- **Look back** steps through your readings in the order that you took them, starting from the hooks
  alone. Each step has that moment's pins, crosses, count and shading. It marks any reading that
  ruled nothing out, any that showed up a wrong answer, and the first that left one chain. Looking
  back is free and saves nothing, so a reload ends it, as does opening another puzzle.
- **The rival** is drawn at the last step of a lucky win's look back. It's the first other possible
  chain, comparing weights from the left, by position and then by kilograms.

### Diamonds and crosses

A chain only bends upward, so a straight ruler through two pins can show that it misses a corner.
The ruler's slope needn't be whole.

- The chain passes **below** a corner that's over the ruler, at or between those pins.
- It passes **above** one that's under the ruler, at or beyond either pin.

Such a corner is drawn as a small, dim **cross**, and any other is a **diamond**. So the chain never
passes through a cross, though it may miss a diamond, even when just one chain is possible. Crosses
are free, and come and go with their lines.

## What's proved

The proofs cover the game's rules, which are in site/src/rules. They don't rule out a crash or an
endless loop. Everything in this table is proved, and the next section has what's only tested.

| Subject | What's proved | Where |
|-|-|-|
| Balance | At every position between the hooks, the pulls of the two sides hold up exactly the weight there, which is a whole number. So the chain is straight where nothing hangs. | chain.stet |
| Kinks | No kink is too slight to read. One step past it, the chain is at least 2 cm off its old line. | chain.stet |
| Heights | No move changes the chain or an earlier reading, and every reading is the chain's height. | game.stet |
| What a move shows | A lift shows the height there and no other. A hint or a lantern adds no reading. | game.stet |
| Wrong answers | One that has the right number of weights and fits the readings shows one new height, where it's furthest out. Any other shows nothing and is free. | game.stet |
| Fair refusals | Only the right answer fits every height. After any other with the right number of weights, you have a reading that rules it out. | cord.stet, game.stet |
| The cost | It's the number of readings, hints, lanterns and wrong answers that fitted. | game.stet |
| The secret | Only two moves can tell apart chains that fit the same pins. They are a reading where the chains differ, and an answer that fits the readings. | game.stet |
| Naming | An answer that's allowed has the weights of a possible chain, and the right answer is always allowed. | answer.stet |
| Winning | A game is won by naming exactly the chain's weights and positions, and in no other way. Only then does it give out its chain, or earn a star. | game.stet |
| Counts | Each possible chain is counted once, the hidden one included, and nothing else is counted. | census.stet |
| Ranges | A possible chain reaches each end of each range, and none goes outside it. Ranges are given out just when more than one chain is possible. | census.stet |
| The lantern | It's charged just when it goes from out to lit, and stays lit until there's a new reading or a win. | game.stet |
| The verdict | "Proved" is said just when one chain is possible, and that's then the hidden one. A lucky win's number is exact. | game.stet |
| The seal | A game has it just when its verdict, its cost and the moves that it paid for are as "After a win" asks. | game.stet |
| The gallery | A new arch takes the place unless the one there has more stars, or as many and the only seal. Changing or forgetting a game changes no arch. | journal.stet |
| Corners | Two lines have a corner just as "How to play" says, and it has their slopes. Every corner on the curtain is found, and no others are. | line.stet, sketch.stet |
| Slopes | The slopes through a point are those of just the whole-sloped lines that pass through it, in order. | sketch.stet |
| Crosses | A corner is a cross just when some ruler through two pins rules it out. One that the hidden chain passes through never is, and each cross has the side on which that chain passes. | corners.stet, ruler.stet |
| The highest corner | The highest diamond or cross at a position is found whenever there is one. | corners.stet |
| Hints to rule, hang or name | Every chain that fits the readings is straight where a hint says so, and has the kink, slopes and weight that one gives. The hint to name the weights comes only when they're right. | apprentice.stet |
| Hints to read | The tassel is unread. For every chain that fits the readings, two stretches' lines do cross there if the hint says so, and the chain does cut a corner that's said to be cut. | apprentice.stet |
| Snapping | A dragged line ends at a pin, at a diamond of your own lines, or at a point that depends only on the pointer and the commission. | snap.stet |
| Saved games | Opening or changing one game leaves every other that you've begun as it was, except to keep within the limit of 100. Putting an arch or a seal in the gallery changes no game. | journal.stet |
| Replaying | A replay of saved moves keeps the chain, is won just when a move names it, and keeps an unfinished game's lifts and hints. | game.stet |

It's also proved, in app.stet, that the page saves an arch for the gallery only with a star. That
proof rests on Stet's experimental model of a page.

The code that counts chains is given only the commission and the pins, and the code that crosses out
is given only those and the corners. Nor is the hidden chain given to the code that allows an answer
or snaps a line. The compiler keeps it from most of the page too, by the `only` lines of package.stet.

## What's only tested

**The page.** All that it draws and says is only tested, and so is what its controls do, including
interrupted drags and two tabs. These are part of that:

- The page gives the rules the right game and sketch, and the Name button goes by the rule for naming.
- The stage, the caption, the notebook, the weights and Look back use the right diamonds and crosses.
- On sampled puzzles and lines, the caption lists each whole slope through a diamond once, and
  promises no weight but the chain's.
- Each step of a look back has the right pins and marks, and looking back saves nothing.
- A hint outlasts the lighting of the lantern, and the lesson costs nothing.
- The pointer finds the nearest pin, diamond or whole point, and a typed point is checked.
- The rival's weights are clear of the heights and the slope tags. That's measured in Chromium on one
  Cathedral, and worked out for sampled games of up to twelve lines.
- On sampled puzzles, the stones cover the overturned chain with no gaps or overlaps. The finale's
  last frame is tested, and the frames before it were only looked at.

**The secret.** Three files outside the rules could show the hidden chain: state/play.stet replays the
saved moves, state/progress.stet saves the arches that have been won, and views/gallery.stet draws
those. It's only tested that they don't.

- Until the win, the page says, draws, snaps and saves the same for two chains with the same pins,
  apart from the puzzle's number. That's tried on one pair of Footbridges, with the lantern lit and
  out, and with a corner at a kink of just one.
- New chain goes by the hooks alone.

**The puzzles.**

- All 5,994 have a chain that matches a textbook calculation in newtons and meters, clears the floor,
  and turns by over 8° at each kink.
- Each still has the chain that it first had. That's checked outside a browser, and for twelve in the
  page too. `stet test --js` checks all of them as JavaScript.

**The rest of the rules.**

- Every possible chain can be named, and not just the right one.
- A win earns the right number of stars.
- A single ruler shows no more and no less than "Diamonds and crosses" says. On sampled puzzles and
  readings, a point is a diamond just when some curve that only bends upward could pass through it
  and every pin.
- The rival is the first other possible chain. That's compared with a slow model on sampled puzzles
  of up to three weights, as are the counts and ranges. On larger ones it's checked to be possible.
- The hints' words are true of the hidden chain, including "a stretch that you haven't found", and
  "may cut" is never said of a cross on the stage. That's tried from the start of every puzzle, after
  any readings of any Gate, and in sampled muddled games.
- On sampled puzzles the hints solve a fresh game in par, and finish a muddled one. The generator
  rejects any chain for which they'd need more readings than par.

**Saving.** The page saves each move, and then rebuilds the game by replaying them all. So the cost,
the lantern, the verdict and the seal all depend on these:

- The game that you're playing is saved, and a game in the first version's saved form still opens.
- A replay keeps the right lanterns and wrong answers, and a won game's readings and hints. Its
  readings, cost and seal are compared with a slow model on sampled moves, with impossible answers.
- A visit returns to the right game, and the oldest is the one to be forgotten.
- A seal reaches the gallery, from a new win or an old one.
- A damaged save gets its notice.

## The fine print

### Input

- "How to play" lists the keys. The lantern's is C.
- A finger pulls only the tassel at the plumb line. On any other, one tap chooses it and a second
  pulls it.
- You can also rule a line by picking two heights in the notebook. It lists the pins, and the diamonds
  at the plumb line, and lets you type any other point.
- A cross doesn't catch a dragged line or a click, and the notebook doesn't list it. Under the hem, a
  click goes through it to the tassel, and so can spend a reading.
- The lantern's shading makes no pin, and nothing snaps to it.

### The caption and the stage

- If a cord passes through every pin but isn't a possible chain, it costs nothing. The caption says
  that its slopes aren't whole, or else that it dips below 0 cm. A hint that's showing keeps the
  caption, though.
- The caption lists the slope of every whole-sloped line through the highest diamond at the plumb
  line, lowest first, and scrolls if the list is too long. It calls a difference the weight only on
  condition that the chain runs in along one of those lines and out along another. Otherwise the
  difference needn't be the weight, even at a kink.
- If the plumb line has only crosses, the caption says that the chain passes above, or below, the
  highest one.
- A hint says that the chain does cut a corner that's crossed out. It says only that the chain "may
  cut" a diamond, or a crossing that makes no corner on the curtain.
- Until the cord is strung, a weight hangs from the highest diamond at its position. With no diamond
  it hangs from the pin, and with neither it stands on the floor.
- If the stage is so crowded that a rival's weight has no clear place above or below its kink, it
  takes the one with most room. On a phone, a height may overlap the edge of a slope tag.

### Addresses

The address names the chain, so you can send it to a friend. Each commission has 999 numbers, though
the small commissions repeat: the Gate has only about two dozen different chains. New chain always
gives one whose hooks are at other heights than the last.

The chain is worked out in the browser, so someone with a debugger can find it. The gallery may show
any arch that you've earned, even if that chain is behind the curtain again.

### Saves

The browser keeps the last 100 games that you've begun, and forgets the oldest without a word. An
arch and its seal outlast their forgotten game. Crosses add nothing to what's saved.

There is no list of saved games. A commission's button returns to the one of its games that you last
had open, but passes over a linked chain that hasn't been played. You can reach any other by Back, or
by its address.

**Old saves.** A game that was won before there were seals brings its seal to the gallery when it's
opened. Opening a game doesn't make it a later win. Saves have no dates, so of two such wins, the one
that the gallery was showing counts as the later. Between two others, the first to be opened keeps
the place.

An old save may also have a wrong answer that fitted the pins but wasn't a possible chain. That still
costs 2, and keeps its reading.

**Damaged saves.** If the page opens and can't read what's saved, a notice says so, and that it's
starting afresh. The notice stays until you dismiss it or leave. At the next save, the old text is set
aside unchanged in the browser's storage, under `journal.unread` (then `journal.unread.2`). **The page
doesn't try to repair it,** and offers no way back, so even one lost character can cost every game and
arch. Damage that leaves the text readable gets no notice. A page that was already open keeps its
games, and saves them again at its next move.

A link's number, and the numbers, weights and lines of a saved game, are checked against their types
as they're read. Those types don't keep a line on the curtain, so one that's been edited by hand to an
enormous height can overflow, and stop that one game from being drawn.

### Speed

Speed was measured by hand, in Chromium on a server. An untouched Cathedral's lantern took about
0.15 s, and its look back with a rival about 0.35 s. On a Cathedral with 190 lines, a reading took
about 0.1 s. With 141 lines through one corner, it took 0.1 to 0.5 s.

## The code

| In site/src | What it has |
|-|-|
| rules/ | The chain, the generator, the game, the lines, the ruler and its crosses, the answers that can be named, the hints, the census of possible chains and the saved journal, with no vars or views |
| rules/proofs/, rules/convexity.stet | The lemmas behind the claims about corners, crosses, hints and the census |
| drawing/ | The geometry of the stage, the slope tags, the rival and the stones |
| state/ | A file for each thing that the page keeps track of, from the open puzzle and its replay to the plumb line and the pointer |
| views/ | The markup, with a style sheet beside each file |
| *.tests | The page's tests, by subject. They share the steps in player.tests, and whole_games.tests plays the worked game above. |

Take care over two kinds of change:

- Saved games and links hold a puzzle's number and not its chain. So a change to the generator, or to
  the hints that it consults, can change what they open.
- Don't roll the site back. A page from before the lantern can't read a journal in which one has been
  lit, and so loses every game and arch.

The page uses Stet's look, icons, dialog, toasts, tooltips, shortcuts and undo. It leaves out
extra/data_table, since the notebook's entries are a few buttons that have to fit beside the stage,
with nothing to sort or filter. It leaves out extra/zoomable, whose dragging and arrow keys are
needed here for ruling lines and moving the plumb line.
