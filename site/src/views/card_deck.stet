// A card for each dancer, to read here or to print and cut out.
import icons { Icon }
import ../rules/cards { Cue, Dancer, Task }
import ../rules/dance_file { letter }
import ../rules/edits
import ../rules/piece { ticks_per_count }
import ../rules/track
import ../studio
import ../words
import ./miniature { Miniature }

pub view CardDeck() {
  if studio.piece.files.is_empty() {
    <p class="empty">"There are no dancers yet. Draw a file on the floor, and each gets a card."</p>
    return
  }

  <div class="row key">
    <p class="muted">
      "Take one step to a count. Counts are given to the nearest quarter. Marks are measured from the center line, toward stage left (SL) "
      "or stage right (SR), and up from the front edge."
    </p>
    <button class="primary end" on.click={Window.print()}>
      <Icon name={icons.printer}/>"Print the cards"
    </button>
  </div>
  if not studio.problems.is_empty() {
    <p class="alert danger">
      "These cards aren’t safe to dance yet. The floor has "
      "{studio.problems.size.with_noun("problem")} to mend."
      if studio.problems is [:brush(_)] { " Two dancers would brush each other." }
    </p>
  }
  <div class="deck">
    for index, file in studio.piece.files key file.ribbon {
      for dancer in 0..file.dancers { <Card index={index} dancer={dancer}/> }
    }
  </div>
}

view Card(index: Size, dancer: Size) {
  file = studio.piece.files.get(index) else return
  title = "{file.ribbon.label} {dancer + 1}"
  cues = cards.cues(studio.piece, studio.pattern, studio.walks, index, dancer)

  <article class="dancer-card ribbon-{file.ribbon.name}" aria-label={title}>
    <header>
      <h2>{title}</h2>
      <NameField index={index} dancer={dancer} label="Who dances {title}"/>
    </header>
    if not studio.problems.is_empty() { <p class="unsafe">"Not safe to dance yet"</p> }
    <p class="follows">
      if dancer == 0 {
        "You lead."
      } else {
        behind = studio.walks[index].lag(dancer) - studio.walks[index].lag(dancer - 1)
        "Follow {file.ribbon.label} {dancer}, {words.counts(behind * ticks_per_count)} behind"
        if file.holds.is_empty() { "." } else { ", not counting holds." }
      }
    </p>
    <Miniature
      piece={studio.piece}
      tracks={studio.pattern.tracks}
      label="The way of {title}"
      only={index}
      holds={cues.filter(cue => cue.task is :hold(_))}
    />
    <ol>
      for i, cue in cues key i { <Line cue={cue}/> }
    </ol>
  </article>
}

// A name is saved at each letter, since the page may be closed before its field is left.
view NameField(index: Size, dancer: Size, label: Str) {
  var has_begun = false

  fn rename(name: Str) {
    file = studio.piece.files[index]
    if name == file.name(dancer) { return }
    studio.save(
      edits.with_file(studio.piece, index, file.with_name(dancer, name)),
      joins: @has_begun,
    )
    @has_begun = true
  }

  <input
    aria-label={label}
    placeholder="Dancer’s name"
    maxlength="40"
    value={studio.piece.files.get(index)?.name(dancer) else ""}
    on.input={rename(value)}
    on.change={
      rename(value.trim())
      @has_begun = false
    }
    on.blur={@has_begun = false}
  />
}

view Line(cue: Cue) {
  time = words.nearest_quarter(cue.time)

  <li class.crosses={cue.task is :cross(..)} class.holds={cue.task is :hold(_) | :go_on(_)}>
    <b class="count">{words.in_quarters(time)}</b>
    <span class="task">
      {instruction(cue.task)}
      if warning(cue.task) is some(text) { <b class="danger">" {text}"</b> }
    </span>
    <small class="eights">{words.in_eights(time / ticks_per_count)}</small>
    <small class="place">{words.spot(cue.spot)}</small>
  </li>
}

fn instruction(task: Task) -> Text {
  match task {
    :enter => "Enter at A"
    :reach(mark, stride) => "Reach {letter(mark)} in {words.stride(stride)} strides"
    :remain(mark) => "Be on {letter(mark)}"
    :leave(mark) => "Go on from {letter(mark)}"
    :exit(mark, 0) => "Exit at {letter(mark)}"
    :exit(mark, stride) => "Exit at {letter(mark)} in {words.stride(stride)} strides"
    :stand(_) => "Stand still"
    :cross(_, some(a), some(b)) => "Cross between {title_of(a)} and {b.place + 1}"
    :cross(_, some(a), none) => "Cross behind {title_of(a)}"
    :cross(_, none, some(b)) => "Cross ahead of {title_of(b)}"
    :cross(_, none, none) => "Cross your own way"
    :hold(counts) => "Hold for {words.counts(counts * ticks_per_count)}"
    :go_on(is_pausing) => if is_pausing { "Go on standing still" } else { "Go on" }
  }
}

fn title_of(dancer: Dancer) -> Text { "{dancer.ribbon.label} {dancer.place + 1}" }

// A card may be cut out and carried off, so it has its own warnings.
fn warning(task: Task) -> Text? {
  match task {
    :cross(crossing, _, _) | :stand(crossing) if studio.is_too_close(crossing) => "Too close"
    :reach(_, stride) | :exit(_, stride) if studio.piece.limits.is_too_long(stride) => "Too long"
    else => none
  }
}
