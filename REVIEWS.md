# Reviews

## 2027-01-09, of 7ac3237

I drove the built page in Chromium, and compared it with a separate model that goes count by count. On
about 2,500 random pieces with pins, holds, pauses and late dancers, the tiles and the cards agreed with
it, and so did the search on about 900 pieces of two files. Nothing unsafe was offered or found. I also
tried refits, leaving a field by a click, double clicks, Undo, two tabs, a download that's opened twice or
cut short, and the print layout. With 64 dancers, a search took from 2 to 13 s, and nothing else over 3 s.

Unless it says otherwise, the stage is 10 by 8 m, the least gap is 1 count and the longest stride is
75 cm. Files have cue 1 and an easy stride of 50 cm. A mark is given as (across, up) in meters.

### Bugs, worst first

1. **A refit turns a straight way into a wide spiral.**
   - Input: one dancer goes down a diagonal and halfway back: (4 SR, 7), (4 SL, 1), and then (center, 4),
     pinned to 31. Refit to 9 by 7 m, with *Scale the pattern to the new stage*.
   - Right: the same straight line, in 45 cm strides where they were 50. README.md says that a refit keeps
     the pattern's shape, and refitting is the page's job.
   - Seen: the curve swings 2.6 m off the line, up to the back wall, and her card asks for 57 cm strides
     on the smaller stage. With a limit of 50 cm, a safe piece becomes unsafe. The preview draws the new
     curve, but says nothing of the change. Refitting back to 10 by 8 m keeps the spiral, with 64 cm
     strides. A refit to 8 by 6 m is right.
   - Adding a mark can do the same. On (4 SR, 7), (3.95 SL, 1.5), (4 SR, 7), press + on mark B, and the
     straight way swings out by 2.8 m.
2. **Typing a count and then clicking its pin button leaves the mark unpinned.**
   - Input: type 20 in an unpinned mark's count, and without pressing Enter, click the pin beside it, whose
     tip says *Pin to the nearest count*. The field above the stage does the same.
   - Right: the mark is pinned to 20. A number is saved when its field is left, and the button offered to pin.
   - Seen: the field is empty again, the mark isn't pinned, and there's no message. The verdict and the
     cards go by the old counts. Undo brings the pin back.
3. **Two unpinned marks on one spot withhold a delay that keeps the limits.**
   - Input: three dancers, 4 counts apart, go (4 SR, 4), (center, 4), (center, 4), (4 SL, 4), with the exit
     pinned to 17. The longest stride is 50 cm.
   - Right: +0 is offered, since 8 m in 16 steps is 50 cm a step.
   - Seen: *Rose needs strides of 51 cm*, and no delay is offered. It only matters right at the limit.

### For the owner to decide

README.md allows each of these, but they could hurt.

- **A refit can lose a shared lane, and its gap.** Soloist Rose goes (4 SR, 7) to (4 SL, 1), and soloist
  Gold, with cue 8, goes (2 SR, 5.5) to (2 SL, 2.5). With a least gap of 3, the page reports a gap of only 2.
  After a refit to 9 by 7 m, their ways are 1 to 3 cm apart, which is over the 5 mm for a lane. The page
  turns green with *Nothing crosses yet*, and neither card names the other dancer. Room is still kept.
- **A hold just past a crossing doesn't count toward its gap.** Soloist Rose goes (4 SR, 4) to (4 SL, 4),
  and holds on the center line from 9 for 8. Soloist Gold, with cue 12, comes straight down from 7 m up.
  With a least gap of 4, that's refused as *Gap 1* on the center line. With Gold 5 cm toward stage right,
  it's starred, with a "tightest gap" of 9.1 counts, though she still comes 1 count after Rose leaves.
- **A card gives a lane by one point, which can be its far end.** Two soloists go opposite ways along that
  8 m line, with cues 1 and 18. Gold's card says *Cross behind Rose 1* on 33¼, though the count that matters
  is her entry on 18, just after Rose has left that spot.
- **A dancer who's waiting to enter takes no room,** even if her first mark is in the middle of the stage,
  on another file's way. Such a piece can say *Every crossing zips*.
- **A saved piece that can't be read gives way to the first example, with no message.**
- **Only the last dancer can be 8 counts late by herself** at a spacing of 4, where the ticket asked for
  anyone but a leader. The spec's order was put first.
- **Where nobody goes between two others, the star ignores the gap.** For two crossing soloists, it's on a
  delay with a gap of 1 count, though others have up to 15. README.md said that the widest gap wins. The
  code means to do this, so I corrected README.md.
