// The pots of one kiln load, each with how far off its answer was.
import ../picture/ware { Ware }
import ../rules/drill { Attempt }
import ../rules/loads { load_size }
import ../words

pub view Shelf(attempts: List<Attempt>) {
  live room = ware.room_for(attempts.map(it => it.pot()))

  <ol class="shelf" aria-label="This load’s pots">
    for attempt in attempts key attempt.number {
      mark = attempt.mark()
      <li data-grade={mark.grade().name}>
        <Ware pot={attempt.pot()} room={@room}/>
        <span class="sr-only">"{attempt.pot().form.label}: "</span>
        <strong>{words.signed_miss(mark)}</strong>
      </li>
    }
    // A ball of clay waits in each place that's still to be filled.
    for place in attempts.size..load_size {
      <li class="vacant" aria-hidden="true"><span></span></li>
    }
  </ol>
}
