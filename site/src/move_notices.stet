// Notices about routines that move when the director changes something.
import calls
import icons { Icon }
import ../../src/moves { Move }

// Warns the director what their change would do. `moves` is none until the server has said.
pub view MovesAhead(moves: List<Move>?) {
  if moves is some(found) and not found.is_empty() {
    <div class="alert warning" role="alert">
      <Icon name={icons.triangle_alert}/>
      <div>
        <b>"This would move {found.size.with_noun("routine", "routines")}:"</b>
        <ul class="moves">
          for move in found {
            <li>"{move.title}, from {move.from.label()} to {move.to.label()}"</li>
          }
        </ul>
      </div>
    </div>
  }
}

// Tells a teacher what has happened, until they say that they've seen it.
pub view MovedNotice(move: Move) {
  live decision = calls.deciding_on(move)

  <div class="alert warning moved" role="status">
    <Icon name={icons.triangle_alert}/>
    <p>
      <a href="/routines/{move.id}">{move.title}</a>
      " has moved from {move.from.label()} to {move.to.label()}, after a change by the director."
    </p>
    <button
      class="small"
      aria-label="Got it: {move.title}"
      on.click={await Server.moves.acknowledge(@decision.seen)}
    >
      "Got it"
    </button>
  </div>
}
