# Reviews

## 2027-01-09, of 7ac3237

I drove the built page in Chromium, and compared it with a separate model that goes count by count. On
about 2,500 random pieces with pins, holds, pauses and late dancers, the tiles and the cards agreed with
it, and so did the search on about 900 pieces of two files. Nothing unsafe was offered or found. I also
tried refits, leaving a field by a click, double clicks, Undo, two tabs, a download that's opened twice or
cut short, and the print layout. With 64 dancers, a search took from 2 to 13 s, and nothing else over 3 s.

Unless it says otherwise, the stage is 10 by 8 m, the least gap is 1 count and the longest stride is
75 cm. Files have cue 1 and an easy stride of 50 cm. A mark is given as (across, up) in meters.

### Bugs, worst first

1. **A refit turns a straight way into a wide spiral.**
   - Input: one dancer goes down a diagonal and halfway back: (4 SR, 7), (4 SL, 1), and then (center, 4),
     pinned to 31. Refit to 9 by 7 m, with *Scale the pattern to the new stage*.
   - Right: the same straight line, in 45 cm strides where they were 50. README.md says that a refit keeps
     the pattern's shape, and refitting is the page's job.
   - Seen: the curve swings 2.6 m off the line, up to the back wall, and her card asks for 57 cm strides
     on the smaller stage. With a limit of 50 cm, a safe piece becomes unsafe. The preview draws the new
     curve, but says nothing of the change. Refitting back to 10 by 8 m keeps the spiral, with 64 cm
     strides. A refit to 8 by 6 m is right.
   - Adding a mark can do the same. On (4 SR, 7), (3.95 SL, 1.5), (4 SR, 7), press + on mark B, and the
     straight way swings out by 2.8 m.
2. **Typing a count and then clicking its pin button leaves the mark unpinned.**
   - Input: type 20 in an unpinned mark's count, and without pressing Enter, click the pin beside it, whose
     tip says *Pin to the nearest count*. The field above the stage does the same.
   - Right: the mark is pinned to 20. A number is saved when its field is left, and the button offered to pin.
   - Seen: the field is empty again, the mark isn't pinned, and there's no message. The verdict and the
     cards go by the old counts. Undo brings the pin back.
3. **Two unpinned marks on one spot withhold a delay that keeps the limits.**
   - Input: three dancers, 4 counts apart, go (4 SR, 4), (center, 4), (center, 4), (4 SL, 4), with the exit
     pinned to 17. The longest stride is 50 cm.
   - Right: +0 is offered, since 8 m in 16 steps is 50 cm a step.
   - Seen: *Rose needs strides of 51 cm*, and no delay is offered. It only matters right at the limit.

### For the owner to decide

README.md allows each of these, but they could hurt.

- **A refit can lose a shared lane, and its gap.** Soloist Rose goes (4 SR, 7) to (4 SL, 1), and soloist
  Gold, with cue 8, goes (2 SR, 5.5) to (2 SL, 2.5). With a least gap of 3, the page reports a gap of only 2.
  After a refit to 9 by 7 m, their ways are 1 to 3 cm apart, which is over the 5 mm for a lane. The page
  turns green with *Nothing crosses yet*, and neither card names the other dancer. Room is still kept.
- **A hold just past a crossing doesn't count toward its gap.** Soloist Rose goes (4 SR, 4) to (4 SL, 4),
  and holds on the center line from 9 for 8. Soloist Gold, with cue 12, comes straight down from 7 m up.
  With a least gap of 4, that's refused as *Gap 1* on the center line. With Gold 5 cm toward stage right,
  it's starred, with a "tightest gap" of 9.1 counts, though she still comes 1 count after Rose leaves.
- **A card gives a lane by one point, which can be its far end.** Two soloists go opposite ways along that
  8 m line, with cues 1 and 18. Gold's card says *Cross behind Rose 1* on 33¼, though the count that matters
  is her entry on 18, just after Rose has left that spot.
- **A dancer who's waiting to enter takes no room,** even if her first mark is in the middle of the stage,
  on another file's way. Such a piece can say *Every crossing zips*.
- **A saved piece that can't be read gives way to the first example, with no message.**
- **Only the last dancer can be 8 counts late by herself** at a spacing of 4, where the ticket asked for
  anyone but a leader. The spec's order was put first.
- **Where nobody goes between two others, the star ignores the gap.** For two crossing soloists, it's on a
  delay with a gap of 1 count, though others have up to 15. README.md said that the widest gap wins. The
  code means to do this, so I corrected README.md.

## 2027-01-09, of d08e76b

A second review of the same code, which looks where the first didn't. I drove the built page in Chromium
by mouse, keys and emulated touch, at the sizes of a desktop, a tablet and a phone. I tried drawing by hand,
Ctrl+Z in fields, oddly written numbers, odd files, full storage, a refit that keeps the size, the pages of
the crossings' table, and printing in dark mode. With 64 dancers and up to 409 crossings, nothing took 8 s.

I also opened over 1,100 random pieces of two files, many with marks on the edges and corners, on stages from
4 by 4 to 30 by 30 m. Each was compared with its mirror image, and with its files in the other order. Nothing
crashed, and the offers agreed for all but one piece, where a gap on the front edge read 1.01 or 0.99 by the
order. I saw nothing unsafe offered, but had no separate model of the timing.

The stage, the limits and the way of giving marks are as in the review above.

### Bugs, worst first

1. **On a touch screen, a typed number is thrown away if the next tap is on the stage.**
   - Input: in the first example, tap mark B, and type 10 in the count above the stage. Tap mark C and type
     20, and then tap mark D. Don't press Enter.
   - Right: B is pinned to 10 and C to 20. README.md says that a number is saved when its field is left.
     It is with a mouse, or after a tap off the stage.
   - Seen: neither is pinned. There's no message, and nothing to undo. A tap on the bare floor does the same.
   - A file's settings are lost too, if the tap is on another file's curve. In the ticket's case 2, type 2 in
     *Rose 2 late by*, and tap Gold's curve. She's still on time and the page says *Every crossing zips*,
     where it should say that dancers collide. Gold's settings now show, so the loss is out of sight.
2. **A file that's drawn by hand can land 2 m from the stroke, and cross itself where the stroke didn't.**
   - Input: on an empty stage, draw a serpentine of four straight rows, at 6, 5, 4 and 3 m up. Start and end
     at 4.5 m SR, and join the rows with half circles that reach 4 m SL, 4 m SR and 4 m SL.
   - Right: four rows about a meter apart, and no crossing. The page says to draw the file's way.
   - Seen: the first row arches to 7.9 m up, at the back wall, and the last sags to 1.3 m. The middle two
     cross twice, and dancers pass 33 cm apart. It has only 8 of the 12 marks that it may have.
   - A narrow V, drawn from (4 SR, 4.5) to (4 SL, 4) to (4 SR, 3.5), becomes an oval 5 m deep. A circle is fine.
3. **Ctrl+Z just after entering a number seems to undo it, but doesn't.**
   - Input: in the first example, press *Find the best entries*, which gives Gold +4 and a safe piece. Type 2
     in Gold's cue, press Enter and then Ctrl+Z, and click the page's heading.
   - Right: cue 1 with +4, and safe again. README.md says that Ctrl+Z undoes.
   - Seen: the cue is 1 again, but the delay is gone, and dancers collide at both crossings.
   - In the same way, make Gold 8 two counts late, enter 4 dancers, and press Ctrl+Z. There are 8 again,
     but she's no longer late, and nothing says so.
   - Until the field is left, it also disagrees with the verdict. Enter a longest stride of 60 and press
     Ctrl+Z, and the field reads 80 while the verdict refuses strides of 67 cm.
4. **A pause's row ends when the last dancer comes, and not when she leaves.**
   - Input: a soloist goes (4 SR, 4), (center, 4) pinned to 9, (center, 4) pinned to 17, and (4 SL, 4).
   - Right: *Counts 9 to 17*. README.md says that a row runs until the last dancer has left its first point.
   - Seen: *Counts 9 to 9*. It's only the row, and her card has her go on at 17.

### For the owner to decide

- **One tight place anywhere makes the star and the search pick an uneven zipper.** On a 14 by 9 m stage, Rose
  goes (3 SR, 6) to (3 SL, 6), and Gold (center, 9) to (center, 4.5), each with four dancers 8 counts apart.
  Gold's best is +4, with a dancer every 4 counts. Now add Jade, three dancers 4 counts apart, who go
  (4 SR, 1), (1 SR, 1) pinned to 7, (1 SR, 1) pinned to 10, and (4 SL, 1), and so meet neither file. Gold's
  best becomes +1, with dancers 1 and 7 counts apart by turns, though +4 is still offered. Only the whole
  piece's tightest gap is ranked, and that's in Jade's pause. The spec asks for files that thread evenly.
- **Holding an arrow key can use up Undo.** Each repeat is a step, and only 200 are kept, which README.md
  doesn't say. After *Start from*, and 200 repeats on a mark, Undo can't bring back the piece that was replaced.
- **A card can say *Stand still* and then *Cross*.** Add soloist Gold, with cue 12, from (center, 7) to
  (center, 1), to the piece of bug 4. On 9, Rose's card says *Stand still* and then *Cross ahead of Gold 1*,
  though she has to stay until 17.
- **A ring's cards are hard to follow.** Two dancers go (center, 7), (3 SL, 4), (center, 1), (3 SR, 4) and
  (center, 7). The cards say *Enter at A*, but E hides A in the drawing, as any later mark on one spot would.
  Rose 2 is told to follow Rose 1, and also to *Cross ahead of Rose 1* as she enters, which means ahead of
  her return 34 counts later.
