# Crossing Lines of Dancers

A web page for refitting a procession to another stage. Pull the floor patterns that files of dancers
follow, and it finds the entry counts that let them thread through each other like a zipper. Each
dancer gets a card with her floor marks and counts.

It runs in the browser, with no server, and keeps the piece there. It's written in Stet, whose pages
are experimental, and it has only been tried in Chromium.

    stet run --watch    # serves it at http://127.0.0.1:8080, and needs Node 22.15 or later
    stet test           # runs the tests, some of them in Chromium
    stet prove          # proves the claims
    stet release        # writes the site to site/dist

## Using it

1. **Shape the floor.** Drag a mark, or pull a curve anywhere to make a new one. *Add dancers* draws
   another file, and *Add its mirror image* reflects one. *Refit the stage* moves it all to another size.
2. **Pin marks to counts.** The leader is on a pinned mark on that count of the music, whatever the delay.
3. **Hold a picture.** A whole file stops on one count, and goes on together. *Add to every file* stops
   them all, and a hold's row shows its picture on the stage.
4. **Let a dancer come in late.** Under *Late entries*, anyone but a leader can have up to 8 more counts.
5. **Choose an entry.** Enter the least gap and the longest stride. The third limit is room, which is
   always 30 cm. Each tile then offers its delay, or says why it can't.
   *Find the best entries* tries every mix of delays for all the files.
6. **Play it, and print the cards.** A piece can also be downloaded, and opened elsewhere.

The arrow keys move a focused mark, + adds one after it, and Delete removes it. P plays, the comma and
the period step by a count, Ctrl+Z undoes, and Escape drops a drag.

## How it reads the brief

- Everyone takes one step to a count. A file's dancers take their leader's steps, a whole number of
  counts apart. Steps are even between pins. With no pin ahead, they're the file's *easy stride*,
  shortened so that the exit falls on a count.
- A delay moves the entry and not the pins, so it lengthens the strides up to the first pin.
  A new cue clears the delay, and a pinned mark that becomes the entry loses its pin.
- A curve rounds a turn, unless it *turns straight back*. That's where three or more marks in a row are
  within 10 cm of one straight line, and go both ways along it, to within 30 degrees. The curve then keeps
  to that line, and turns on the spot. It still does after a + or a refit of either kind. If the 5 cm grid
  or a new edge would spoil that, the marks go on the line, to the nearest centimeter, even ones that fit.
- A drawn file's curve stays within 50 cm of the stroke, and passes within 50 cm of all of it, with few
  marks. What's drawn off the stage counts as on its edge. If the page has used all 12 marks and is still
  further off, it adds the file and says so. A stroke of under a meter is a slip, and adds nothing.
- A crossing is anywhere that two curves cross, touch or share a lane, or where a file loops through
  itself or stands still. Two marks on one spot, pinned to different counts, make such a pause.
- Two curves share a lane where they stay within 5 mm of each other from one mark to another, of either
  file, or for about a meter. So does a file that comes back along its own way. A lane is one crossing,
  at any angle, and of any two dancers the same one has to be ahead by the least gap all along it. A mark
  within 5 mm of a curve touches it. Curves that stay further apart than that don't cross.
- A pause needs the least gap and has a row among the crossings, but it's never a zipper. It's left out
  of how many crossings zip, and of the goings between. A file's own loop or lane is no zipper
  either, if each dancer has left it before the next comes. Two marks on one spot have that row,
  and need the gap, even if they aren't pinned. But a card only says *Stand still* where she stays for a
  count or more. It sends her on from the last of the marks, and says *Be on* for any in the middle.
- A safe delay is offered even if one file merely waits for the other. Its tile then says *Clear* and
  not *Zipper*. The best delay has the most zippers, then the most dancers going between two others,
  then the widest gap in quarter counts, then the most even crossings, and then the least waiting. If nobody
  goes between two others, a wider gap doesn't count, so the shortest safe delay is the best.
- For the most even crossings, take those where someone goes between two others, and compare their gaps in
  quarter counts: the tightest first, then the next tightest, and so on. The wider wins, and any other
  crossing or pause counts as the widest there is. The star and the search rank in the same way.
- A time gap says nothing about curves that only run close together, or about a dancer who creeps away
  from a crossing. So room is a limit too. Two dancers, of one file or of two, *brush* if both are on
  stage and their centers are under 30 cm apart, to the nearest centimeter. A dancer is on stage from
  her entry to her exit, including both. A piece is safe if it keeps the gap, the stride and the room.
- A refused tile gives a missed pin, or else a missed hold, or else the longest stride of the piece if
  that's too long, or else its tightest gap, or else its closest pass. A brush counts as one problem, and
  only where there's no other. Of several passes that read the same, the first is named.
- While a curve is held, the tiles offer nothing and the verdict calls nothing safe.
- While the piece has any problem, each card says *Not safe to dance yet*.
- The least gap is in hundredths of a count. Cards round to quarters, so two cards' counts can be up to a
  quarter closer than the gap.
- A browser holds one piece. Opening another, in any tab, replaces it, and Undo only brings it back until
  a reload. A browser that's killed can lose its last minute, and a saved piece that can't be read gives
  way to the first example. A download is the only other copy.
- A field that refuses a number gives its name and its range, and the piece stays as it was. A comma
  does for a decimal point. A number is saved on Enter or however its field is left, for the file and
  the mark that it was typed for, and a dancer's name as it's typed. A press on a pin button just after
  typing its count only enters that count. A new hold's numbers and a refit's wait for their form's button.
- In a number's field, Ctrl+Z and Ctrl+Shift+Z do just what Undo and Redo do, unless it's being typed in.
  From the first key until Enter or until it's left, Ctrl+Z only takes back all of that typing, and
  Ctrl+Shift+Z does nothing. A dancer's name and a refit's size have the browser's own undo.
- Distances are kept to a millimeter, and times to a hundredth of a count. A piece has up to 4 files,
  each with up to 16 dancers, 12 marks, 4 holds and 15 counts of delay.

### Holds

- A hold belongs to a file. It begins on a whole count, lasts 1 to 32 counts, and ends by 999. From 7
  for 8, every dancer lands on 7, stands until 15, and lands her next step on 16.
- Spacing counts steps, so a hold puts off everything later in its file. Anyone due to enter on its first
  count waits offstage until its last, and anyone who exits on its first count is gone. Pins keep their
  counts, so the strides to the next pin lengthen, and stay even.
- A hold begins after its leader's entry, and after the hold before it has ended. A pin may be on its
  first count, but on no other, up to and including its last. A hold, pin or cue that breaks this is
  refused with the reason, and a delay that does says *Misses hold*. A hold for every file is one step
  for Undo, and if any file refuses it, none gets it.
- Delays, cues, refits and the search never move a hold. A new mirror image gets its file's holds.
  They're listed in the order of the music, and one can be moved past another.
- Gaps are in counts of the music. A dancer who holds on a crossing, or at any point of a lane, is there
  until she leaves, and the gap runs from her leaving to the next one's coming. For the gap, within 5 mm of
  where two curves cut is on the crossing. Standing dancers need their 30 cm too. Zippers go by the order
  of coming, and a crossing's row runs until the last dancer has left its first point.
- A dancer who's on stage for a hold has *Hold for 8 counts* and *Go on* on her card, with her own spot.
  A mark or crossing that she reaches on the first count comes before the hold. How far she follows
  behind is given as *not counting holds*.
- A card never sends her off a spot that she has to stay on. If a hold ends while she's in a pause, it
  says *Go on standing still*. If a pause ends as a hold begins, it says *Be on* the pause's last mark.
- The bar of counts ends at the last exit, so a hold that begins then or later has no mark and no picture.

### Late dancers

- Any dancer but a leader can be 0 to 8 whole counts late. She takes her leader's steps that many counts
  later than she would have, and nobody else's counts move. Like spacing, it counts steps, so a hold puts
  it off. Her card, and that of the one behind her, say how far each really follows.
- **Dancers still keep their order, which comes before the 0 to 8.** Each enters at least a count after the
  one ahead. So at a spacing of 4, a dancer can be at most 3 counts later than the one behind her, and only
  the last can be 8 late by herself. To make more time, widen the spacing, or make those behind late first.
- Any change that would break that order is refused, with who would lose her place and the numbers that
  would do. That goes for making a dancer late, making the one behind her less late, narrowing the spacing,
  and adding dancers behind a late one. A downloaded piece that breaks it isn't opened.
- Lateness belongs to a place in the file, and is forgotten when that place is cut. Cues, delays, refits
  and the search leave it alone. Nobody's late in a new mirror image, or in an older piece.

### A card's drawing

- A hold's spot is drawn over any mark. Its count goes above its ring, or below it far upstage, unless a
  mark, another hold or another count is in the way. It then takes the nearest clear place, with a line to
  its spot. A mark's letter moves aside in the same way, and off the curve, if a hold's spot is on it.

## The rules that it keeps

The rules below are proved, apart from what each calls only tested. They all share these gaps:

- The proofs start from the curves as they were measured, and the crossings and lanes that were found.
  Measuring and finding are only tested. A lane is timed at points along it, and wherever someone holds.
- They cover the answers that are worked out. That the page shows and saves those answers is only tested.
- They don't rule out a crash or a hang.

*Safe* means that every crossing has the least gap, no stride is over the limit, and no two dancers brush.

### Steps and counts

- **Dancers keep their order within a file,** however late anyone is. Nobody is ever further along than one
  who's ahead of her, and she's always at least a count behind. That alone doesn't stop her from walking
  into one who's in a pause or a loop. Only a safe piece rules that out.
- **Entries fall on whole counts.**
- **Making one dancer late changes nobody else's steps or counts** in her file. That the other files stay
  as they were is only tested.
- A lateness from 0 to 8, a spacing or a number of dancers is refused if it would break the order, and only
  then. A cut place forgets how late it was, and nobody's late in a new mirror image.
- **During a hold, nobody in its file moves,** and between its first count and its last, nobody enters or
  exits. That everyone then goes on at one step to a count is only tested.
- The leader is on each pinned mark on its count, and ends on the last mark. Steps with no pin between them
  are even, to a millimeter. After the last pin, none is longer than the easy stride, and there are as few
  as that allows.

### Delays and the search

- **A delay is offered only if the whole piece is then safe.** Every such delay is offered, if it leaves a
  count before the first pin and the first hold. One that doesn't says which it misses.
- The star is on the offer that ranks best, and on the shortest if several tie. Counting the zippers and
  the goings between, and listing the gaps where someone goes between, which decide the rank, is only tested.
- A refused delay gives a true figure: the piece's longest stride and a file that takes it, or its tightest
  gap and a crossing that has it, or its closest pass. A brush is only given if the gap and the stride are kept.
- **Find the best entries changes nothing but the delays, and what it finds is safe.** If it finds nothing,
  no mix of delays up to 15 counts is safe. That it finds the best of the safe mixes is only tested.
- A pause is never a zipper, and nobody goes between two others in it. The same goes for a file's own
  loop or lane, if each dancer has been through both ways before the next comes.

### A safe piece, and one that isn't

- In a safe piece, nobody covers more than the longest stride from one count to the next.
- At each of its crossings, loops and pauses, one dancer leaves at least the gap before another comes.
  A dancer who steps onto a crossing and holds is there for the whole hold.
- On every hundredth of a count, any two of its dancers who are on stage are 30 cm apart or more, to the
  nearest centimeter.
- The two who are named for the closest pass are both on stage then, and just that far apart. No two are
  ever nearer.
- The crossings and files that are blamed for a gap or a stride are just the ones at fault. The figures for
  a file's longest stride and for the tightest gap are right, the gap as far as the 8 counts that can be
  asked for.

### Cards

- **A card has each of her marks and crossings, at the moment when she gets there.** A lane is given by just
  one of its points. Each mark has its spot, and the longest stride on the way to it. The only other lines
  are for pauses and holds.
- She enters, and reaches each pinned mark, later than her leader by just her place in the file, how late
  she is, and the holds in between.
- It only sends her on from a mark if the next is somewhere else, and she doesn't hold there.
- **It has the start and the end of just the holds that she's on stage for,** and she's on its spot all
  through each.
- In a safe piece, no card asks for a stride over the limit, and two files' cards are at least the gap apart
  at a crossing, before rounding. Rounding to a quarter moves a moment by less than an eighth of a count.
- The rest of a card is only tested: whom she crosses between, a crossing's spot, how far she follows behind,
  when it tells her to stand still, and the order of lines that share a count.

### Changes

- A refit leaves every mark on the stage, and changes nothing but the stage and where the marks are.
  That it keeps the pattern's shape isn't proved, and isn't always so. Scaled marks are rounded to 5 cm,
  which can bend a way that only goes straight on, or part a shared lane, so look at the preview.
  REVIEWS.md has an example.
- A delay or a cue moves no hold, and leaves everyone as late as she was. A hold for every file is added to
  those that each already has.

### Checked or tested, and not proved

These are checked as the page runs, whenever a piece is changed or opened: its marks are on the stage,
its pins and its holds come in order after the entry, no hold covers a pin, no leader is late, and each
dancer enters after the one ahead. The functions that check the marks, the pins, the holds and the order
have proved claims.

Everything else is only tested. Several tests draw random tangles, with loops, pauses, turns back and
marks on other curves, and compare the page's answers with plain models. Those of the offers, the search,
the closest pass and the cards draw them with holds and without, and with late dancers and without.

- Every point that two curves have in common, every mark within 5 mm of a curve, and every lane of over
  a meter between two files is part of a crossing, to within 3 cm along the curves. Every delay that's
  offered or found has the gap at those points and marks. Each point of such a lane is paired with one
  beside it.
- A straight way that turns back stays within 10 cm of its line through any run of refits and new marks.
  A refit that leaves only a centimeter or so of its way back can lose the turn.
- A drawn curve is within 50 cm of its stroke, or else it has 12 marks and is said to be further off.
- Each dancer is on stage, and is as far along, as a plain count of her steps, her lateness and her holds says.
- The closest pass is right to the nearest centimeter, against a look at every two dancers on every
  hundredth of a count. By that model, a delay that keeps the gap and the stride is offered just if
  nobody brushes, and nobody does with the search's mix or when the verdict is green.
- The tiles, the verdict, a refit's preview and every card agree on whether a piece is safe, and a held
  curve isn't called safe if it will brush.
- The search's mix is as good as the best of all the mixes, for up to two files. For three, it's
  compared with some of them.
- A tight pause elsewhere doesn't change how evenly the star or the search threads two straight files.
- A dancer is on each spot of her card at its moment, and whom she goes between agrees with the other
  cards. She moves off wherever it says *Go on*, unless that's *standing still*, and stands until it does.
  Each span is as long as a tape along it would say.
- A number is saved or refused just as by Enter when its field is left by a finger, the mouse or a key.
  In every field, Ctrl+Z after Enter does what Undo does. Touch is Chromium's emulation, and not a device.
- In a card's drawing, each hold's count is clear of the marks, the rings and the other counts, and no spot
  hides a mark's letter, even with 12 marks and 4 holds bunched together.

The offers are also compared with a separate model of two straight files, and the gap with one of two
files that hold anywhere in a straight lane, and may have late dancers. Straight lanes are drawn at many
angles, to check that they get the same offers and that no two dancers meet in them. Other tests cover
what counts as a zipper, where a card says *Stand still*, mirroring and the fields' messages. No proof
covers what the page draws, or that it gives the cards the same walks as the verdict, so page tests read
back its words, figures and drawings. Nothing tests the metronome's sound, or a real printer.

## The code

site/src/rules has the rules, with no vars or views. Read `dance_file`, `holds`, `lateness`, `track`,
`about_turn`, `beat`, `walk`, `crossings`, `lanes`, `zipper`, `trail`, `room`, `plan` and `offers`, in
that order. The longer proofs about `beat`, `zipper`, `room`, `search` and `cards` are in its proofs
folder, and the models of the floor in collisions.tests and tangles.tests. site/src has the page's state,
starting from `studio`, and site/src/views draws it.

It uses Stet's look, data_table, undo, uploads, icons, dialog, menus, tabs, toasts, tooltips and
shortcuts. It leaves these, which might have fitted:

- zoomable, since a drag on the stage pulls a curve, and the whole stage is always in view.
- panes, since the stage already grows with the window, and the panel beside it needs just one width.
- sortable, since the order of a file's marks, holds and dancers is the dance itself.
- data_table on the cards, whose cues are a list of sentences to print and cut out, and for the late
  entries, which are one field for each dancer and would take three times the height as rows.
