// The entry delays of one file. Each tile offers its delay, or says why it can't.
import ../reasons
import ../rules/dance_file { Delay, longest_delay }
import ../rules/offers { Outcome }
import ../studio
import ../words

pub view Delays(index: Size) {
  if studio.has_draft { <Waiting/> } else { <Tiles index={index}/> }
}

// Nothing is offered while a curve is dragged, since nobody has looked for a brush.
view Waiting() {
  <div class="delays" role="group" aria-label="Entry delays">
    for delay in 0..=longest_delay {
      <button class="plain tile" aria-label="Delay {delay}: Let go to see" aria-disabled={true}>
        <strong>"+{delay}"</strong>
        <small>"…"</small>
      </button>
    }
  </div>
  <p class="advice">"Let go to see which delays are offered."</p>
}

view Tiles(index: Size) {
  live outcomes = offers.try_delays(studio.piece, studio.pattern, index)
  live best = offers.best(@outcomes)

  file = studio.piece.files[index]

  <div class="delays" role="group" aria-label="Entry delays">
    for delay, outcome in @outcomes key delay {
      <button
        class="plain tile"
        class.best={@best == delay}
        aria-label="Delay {delay}: {caption(outcome)}"
        aria-pressed={file.delay == delay}
        aria-disabled={outcome is not :offered(_)}
        data-tip="Enter on count {file.cue + delay}. {detail(outcome)}"
        on.click={if outcome is :offered(_) { take_up(index, delay) }}
      >
        <strong>"+{delay}"</strong>
        <small>{caption(outcome)}</small>
      </button>
    }
  </div>
  <p class="advice">
    if @best is some(delay) {
      "{file.ribbon.label} {if file.delay == delay { "has" } else { "threads best with" }} "
      if file.delay == delay { "its best delay, and enters" } else { "+{delay}, entering" }
      " on count {file.cue + delay}."
    } else {
      "No delay is offered. {reasons.advice(studio.piece, studio.pattern, studio.problems, index)}"
    }
  </p>
}

fn take_up(index: Size, delay: Delay) {
  if studio.piece.delayed(index, delay) is some(delayed) { studio.save(delayed) }
}

fn caption(outcome: Outcome) -> Text {
  match outcome {
    :offered(threading) if threading.zippers == 0 => "Clear"
    :offered(threading) if threading.zippers < studio.pattern.most_zippers() => "Part zipper"
    :offered(_) => "Zipper"
    :refused(:too_close(_, 0)) => "Collision"
    :refused(:too_close(_, gap)) => "Gap {words.count(gap)}"
    :refused(:too_long(_, stride)) => "Stride {words.stride(stride)}"
    :refused(:brush(brush)) => "Brush {brush.distance} cm"
    :misses_pin => "Misses pin"
    :misses_hold => "Misses hold"
  }
}

fn detail(outcome: Outcome) -> Text {
  match outcome {
    :offered(threading) => {
      gap = threading.gap else return "Nobody’s way is crossed."
      "The tightest gap is {words.counts(gap)}."
    }
    :refused(problem) => reasons.problem(problem, studio.piece)
    :misses_pin => "That’s too late for the first pin."
    :misses_hold => "That’s too late for the first hold."
  }
}
