# Crossing Lines of Dancers

This web page helps a ballet's rehearsal director refit a procession to another stage. You draw the ways
that lines of dancers take across the floor, and the page finds when each line should enter so that they
thread through each other evenly and nobody collides. Each dancer then gets a card with her places and
counts.

The page runs in the browser, with no server, and keeps your piece there. It has only been tried in
Chromium. To start it, run `stet run --watch`, which needs Node 22.15 or later, and open
http://127.0.0.1:8080.

## Using it

The page uses these words:

- A **count** is a beat of the music, and everyone takes one step to a count.
- A **file** is a line of dancers who follow one leader along one curve. It's named by its color, and its
  dancers are numbered, so Gold 1 leads Gold.
- A **mark** is a spot on the floor that a file's curve goes through. The dancers enter at mark A, and exit
  at the last one.
- A **pin** ties a mark to a count, on which the leader has to be there.
- A **cue** is the earliest count on which a file may enter. Its **delay** is how many more counts it waits.
- A **crossing** is a place where curves meet, and its **gap** is the least time between two dancers there.
- A **zipper** is a crossing at which two files take strict turns, one dancer from each.

To find the entries for a piece:

1. Choose an example under *Start from*, or draw a file with *Add dancers*. *Add its mirror image* reflects
   one.
2. Drag a mark to move it, or pull a curve anywhere to make a new one. *Refit the stage* moves the whole
   pattern to a stage of another size.
3. Type a count beside a mark to pin it. You can also add a *hold*, which stops a whole file for a picture,
   or let a dancer come in late.
4. Enter the least gap and the longest stride that you'll allow. Each of a file's tiles then offers its
   delay, or says why it can't, and the best has a star.
5. Press *Find the best entries*, which tries every mix of delays for all the files.
6. Play the piece, and print the cards under *Dancers’ cards*. You can also download it to open elsewhere.

The arrow keys move a focused mark, + adds one after it, and Delete removes it. P plays, the comma and the
period step by a count, Ctrl+Z undoes, and Escape drops a drag.

### An example

1. Under *Start from*, choose *Swans, in two files*, which is also what the page first opens with. Its stage
   is 14 by 9 m, and its two files, Rose and Gold, collide.
2. Press *Refit the stage*, and enter a width of 10 and a depth of 7. Leave *Scale the pattern to the new
   stage* chosen, and press *Refit*.
3. Press *Find the best entries*. The page says "The best entries are Rose on 1, Gold on 5."

The verdict beside the stage now reads:

    Every crossing zips
    The tightest gap is 1.39 counts.
    The longest stride is 49 cm.
    Rose 2 and Gold 1 pass 42 cm apart.

Under *Dancers’ cards*, Gold 1's card has these counts, each with its spot on the floor:

    5    Enter at A
    12½  Reach B in 49 cm strides
    16¼  Cross between Rose 1 and 2
    21   Reach C in 49 cm strides
    25¾  Cross between Rose 1 and 2
    29½  Reach D in 49 cm strides
    37   Exit at E in 49 cm strides

## What's proved, and what's only tested

A piece is **safe** if every crossing has the least gap, no stride is over the limit, and the dancers have
*room*, which means that no two are ever under 30 cm apart. It's proved that the page only offers or finds
delays that leave a piece safe, that dancers keep their order within a file, and that entries fall on whole
counts. In the rules below, what follows **Proved** holds for every piece, with these gaps:

- The proofs start from the curves as they were measured, and the crossings and shared lanes that were
  found. Measuring and finding are only tested. A lane is timed at points along it, and wherever someone
  holds.
- They cover the answers that are worked out. That the page shows and saves those answers, and gives the
  cards the same walks as the verdict, is only tested, by reading back its words, figures and drawings.
- They don't rule out a crash or a hang.

Some rules are checked whenever a piece is changed or opened: its marks are on the stage, its pins and holds
come in order after the entry, no hold covers a pin, no leader is late, and each dancer enters after the one
ahead. The functions that check the marks, the pins, the holds and the order are proved.

The other rules are only tested. Many tests draw random tangles of curves, with and without holds and late
dancers, and compare the page's answers with plain models:

- The crossings have every point where curves meet, every mark on a curve, and every lane of over a meter
  between two files, to within 3 cm. Each delay that's offered or found has the gap at those points and
  marks.
- Each dancer is where a plain count of her steps puts her, and on each spot of her card at its moment.
- The closest pass, the offers, the search and the verdict agree with a look at every two dancers on every
  hundredth of a count. The offers and gaps of straight files and lanes also have models of their own.
- The search's mix is the best of all for up to two files. For three, it's compared with some of them.
- The tiles, the verdict, a refit's preview and every card agree on whether a piece is safe.

Touch is tested in Chromium's emulation, and not on a device. Nothing tests the metronome's sound or a
printer.

## The rules

### Pieces

- A piece has up to 4 files, each with up to 16 dancers, 12 marks, 4 holds and 15 counts of delay. Distances
  are kept to a millimeter, and times to a hundredth of a count.
- A browser holds one piece. Opening another, in any tab, replaces it, and Undo only brings it back until a
  reload. A browser that's killed can lose its last minute, and a saved piece that can't be read gives way
  to the first example. A download is the only other copy, and isn't opened if it breaks a rule.

### Curves and refits

- A curve rounds a turn, unless it *turns straight back*. That's where three or more marks in a row are
  within 10 cm of one line, and go both ways along it, to within 30 degrees. The curve then keeps to that
  line, and turns on the spot. If a + or a refit of either kind would spoil that, the marks go on the line,
  to the nearest centimeter, even ones that fit.
- A drawn file's curve stays within 50 cm of the stroke, and passes within 50 cm of all of it, with few
  marks. If 12 marks aren't enough, the page adds the file and says so. What's drawn off the stage counts as
  on its edge, and a stroke of under a meter adds nothing.
- A new mirror image has its file's pins, holds and entry. **Proved:** Nobody in it is late.
- **Proved:** A refit leaves every mark on the stage, and changes nothing but the stage and where the marks
  are.

### Steps and counts

- A file's dancers take their leader's steps, a whole number of counts apart, which is its *spacing*.
- **Proved:** Dancers keep their order within a file, however late anyone is. Nobody is ever further along
  than one who's ahead of her, and she's always at least a count behind. Only a safe piece also stops her
  from walking into one who's in a pause or a loop.
- **Proved:** Entries fall on whole counts.
- **Proved:** The leader is on each pinned mark on its count, and ends on the last mark. Steps with no pin
  between them are even, to a millimeter. After the last pin, none is longer than the file's *easy stride*,
  and there are as few as that allows.
- Pins keep their counts, so a delay or a hold lengthens the strides up to the next pin. A pinned mark that
  becomes the entry loses its pin.
- A new cue clears the delay. **Proved:** A cue is refused just if it doesn't come before the file's first
  pin and first hold. Neither a cue nor a delay moves a hold, or changes how late anyone is.

### Holds

- A hold begins on a whole count, lasts 1 to 32 counts, and ends by 999. From 7 for 8, every dancer of its
  file lands on 7, stands until 15, and lands her next step on 16.
- **Proved:** During a hold, nobody in its file moves, and between its first count and its last, nobody
  enters or exits.
- Spacing and lateness count steps, so a hold puts off everything later in its file. Anyone due to enter on
  its first count waits offstage until its last, and anyone who exits on its first count is gone.
- A hold begins after its leader's entry, and after the hold before it has ended. A pin may be on its first
  count, but on no other, up to and including its last. A hold or a pin that breaks this is refused with the
  reason.
- *Add to every file* is one step for Undo, and if any file refuses the hold, none gets it. **Proved:** It's
  added to the holds that each file already has.
- Holds are listed in the order of the music, and one can be moved past another. A hold's row shows its
  picture on the stage. The bar of counts ends at the last exit, so a hold that begins then or later isn't
  on it, and has no picture.

### Late dancers

- Any dancer but a leader can be 0 to 8 whole counts late, and takes her leader's steps that much later.
  **Proved:** Nobody else's steps or counts in her file change.
- The order comes before the 0 to 8, so each dancer enters at least a count after the one ahead. At a
  spacing of 4, she can be at most 3 counts later than the one behind her, and only the last can be 8 late
  by herself. To make more time, widen the spacing, or make those behind late first.
- **Proved:** A lateness from 0 to 8, a spacing or a number of dancers is refused if it would break the
  order, and only then. That the page says who would lose her place, and which numbers would do, is only
  tested.
- Lateness belongs to a place in the file. **Proved:** It's forgotten when that place is cut.

### Crossings

- A crossing is anywhere that two curves cross, touch or share a lane, or where a file loops through itself.
  A mark within 5 mm of a curve touches it, and curves that stay further apart than that don't cross.
- Two curves share a *lane* where they stay within 5 mm of each other from one mark to another, of either
  file, or for about a meter. So does a file that comes back along its own way. A lane is one crossing, at
  any angle, and of any two dancers the same one has to be ahead by the least gap all along it.
- Two marks in a row on one spot are a *pause*, where the dancers stand if the two are pinned to different
  counts. Pinned or not, it needs the least gap and has a row among the crossings, but it's left out of how
  many crossings zip.
- **Proved:** A pause is never a zipper, and nobody goes between two others in it. The same goes for a
  file's own loop or lane, if each dancer has been through both ways before the next comes.
- Gaps are in counts of the music. A dancer who holds within 5 mm of where two curves cut, or at any point
  of a lane, is there until she leaves, and the gap runs from her leaving to the next one's coming.
- Zippers go by the order of coming. A crossing's row runs until the last dancer has left its first point.

### Safety

- Two dancers, of one file or of two, *brush* if both are on stage and their centers are under 30 cm apart,
  to the nearest centimeter. A dancer is on stage from her entry to her exit, including both, even while she
  stands.
- **Proved:** In a safe piece, nobody covers more than the longest stride from one count to the next, and
  nobody brushes on any hundredth of a count. At each crossing and pause, one dancer leaves at least the gap
  before another comes, and a dancer who steps onto a crossing and holds is there for the whole hold.
- **Proved:** The crossings and files that are blamed for a gap or a stride are just the ones at fault. The
  figures for a file's longest stride and for the tightest gap are right, the gap as far as the 8 counts
  that can be asked for. A brush counts as one problem, and only where there's no other.
- **Proved:** The two who are named for the closest pass are both on stage then, and just that far apart. No
  two are ever nearer. That it names the first of several passes that read the same is only tested.
- While a curve is being dragged, the tiles offer nothing and the verdict calls nothing safe.

### Delays and the search

- **Proved:** A delay is offered only if the whole piece is then safe. Every such delay is offered, if it
  leaves a count before the first pin and the first hold. One that doesn't gives the missed pin, or else the
  missed hold.
- Any other refused tile gives the piece's longest stride if that's too long, or else its tightest gap, or
  else its closest pass. **Proved:** That figure is true, and so is the file or crossing that it names. A
  brush is only given if the gap and the stride are kept.
- If one file merely waits for the other, the tile says *Clear* and not *Zipper*.
- The best delay has the most zippers, then the most dancers going between two others, then the widest gap
  in quarter counts, then the most even crossings, and then the least waiting. If nobody goes between two
  others, a wider gap doesn't count, so the shortest safe delay is the best. The search ranks its mixes in
  the same way.
- For the most even crossings, take those where someone goes between two others, and compare their gaps in
  quarter counts, from the tightest up. The wider wins, and any other crossing or pause counts as the
  widest.
- **Proved:** The star is on the offer that ranks best, and on the shortest if several tie. Counting the
  zippers and the goings between, and listing their gaps, is only tested.
- **Proved:** *Find the best entries* changes nothing but the delays, and what it finds is safe. If it finds
  nothing, no mix of delays up to 15 counts is safe. That it finds the best of the safe mixes is only
  tested.

### Cards

- **Proved:** A card has each of a dancer's marks and crossings, at the moment when she gets there, and
  gives a lane by just one of its points. Each mark has its spot, and the longest stride on the way to it.
  The only other lines are for pauses and holds.
- **Proved:** She enters, and reaches each pinned mark, later than her leader by just her place in the file,
  how late she is, and the holds in between.
- **Proved:** A card has *Hold for* and *Go on* for just the holds that she's on stage for, and she's on its
  spot all through each. It only sends her on from a mark if the next is somewhere else, and she doesn't
  hold there.
- **Proved:** In a safe piece, no card asks for a stride over the limit, and two files' cards are at least
  the gap apart at a crossing, before rounding. Cards round to quarters, which moves a moment by less than
  an eighth of a count. So two cards' counts can be up to a quarter closer than the gap.
- A card says whom she goes between at each crossing. It also says how far she really follows the one ahead,
  given how late each is, and adds *not counting holds* if her file has any.
- A mark or a crossing that she reaches on a hold's first count comes before the hold.
- A card only says *Stand still* where she stays in a pause for a count or more. It sends her on from the
  last of the marks, and says *Be on* for any in the middle. It says *Be on* the last too if a hold begins
  as the pause ends, and *Go on standing still* if a hold ends while she's in a pause.
- While the piece has any problem, each card says *Not safe to dance yet*.
- In a card's drawing, a hold's spot is drawn over any mark. Its count goes above its ring, or below it far
  upstage. If a mark, a hold or another count is in the way, it takes the nearest clear place, with a line
  to its spot. A mark's letter moves aside in the same way, and off the curve, if a hold's spot is on it.

### Typing

- A field that refuses a number gives its name and its range, and changes nothing. A comma does for a
  decimal point.
- A number is saved on Enter or however its field is left, for the file and the mark that it was typed for.
  A new hold's numbers and a refit's wait until their form is sent, and a dancer's name is saved as it's
  typed.
- A press on a pin button just after typing its count only enters that count.
- In a number's field, Ctrl+Z and Ctrl+Shift+Z do just what Undo and Redo do, unless it's being typed in.
  Then Ctrl+Z only takes back all of the typing, and Ctrl+Shift+Z does nothing. Typing lasts from the first
  key until Enter or until the field is left, or for a new hold, until its form is sent. A dancer's name and
  a refit's size have the browser's own undo.

## Known limits

- A refit doesn't always keep the pattern's shape, so look at its preview. Scaled marks are rounded to 5 cm,
  which can bend a way that only goes straight on. A way with only a centimeter or so left of its way back
  can lose its turn.
- A refit can part a shared lane, and a hold just past a crossing isn't in its gap. Room is still kept.
- A dancer who's waiting to enter takes no room.
- Two unpinned marks on one spot can make an exact 50 cm stride read 51.
- A pause's row ends when the last dancer comes, and a card can say *Cross* while she stands in the pause.
- On a ring's card, the last mark hides the first, and a dancer may be told to cross ahead of her leader's
  return.
- Undo keeps 200 steps, and each repeat of an arrow key is one.

## The code

The page is written in Stet, whose pages are experimental. `stet test` runs the tests, some of them in
Chromium, `stet prove` proves the claims, and `stet release` writes the site to site/dist.

- site/src/rules has the rules, with no vars or views. Read `dance_file`, `holds`, `lateness`, `track`,
  `about_turn`, `beat`, `footfalls`, `walk`, `crossings`, `lanes`, `gaps`, `zipper`, `trail`, `room`, `plan`
  and `offers`, in that order. The longer proofs are in its proofs folder. A function `spec_f` is what the
  claims hold `f` to, and the two are kept apart however alike they look.
- site/src has the page's state, starting from `studio`, and site/src/views draws it. views/typing says how
  typing begins, ends and is taken back.
- A change that's refused fails with a `Refusal`, from rules/edits or rules/quantities. `reasons.refusal`
  has its sentence, and `studio.attempt` shows it.
- Tests are filed by what they test. They share page_helpers.tests, number_fields.tests and
  rules/helpers.tests, and the models of the floor are in rules/collisions.tests and rules/tangles.tests.

The page uses Stet's look, data_table, undo, uploads, icons, dialog, menus, tabs, toasts, tooltips and
shortcuts. It leaves these, which might have fitted:

- zoomable, since a drag on the stage pulls a curve, and the whole stage is always in view.
- panes, since the stage already grows with the window, and the panel beside it needs just one width.
- sortable, since the order of a file's marks, holds and dancers is the dance itself.
- data_table on the cards, whose lines are sentences to print and cut out, and for the late entries, which
  are one field for each dancer and would take three times the height as rows.
