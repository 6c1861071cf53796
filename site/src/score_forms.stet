// A judge's card, to fill in, to correct or to read.
import calls
import drafts
import editing { Draft }
import widgets/toasts
import ../../share/awards { Band, max_choreography, max_performance, max_technique }
import ../../src/cast_requests { Lineup }
import ../../src/scoring { Card }
import ./badges { BandBadge, NotSavedBadge }
import ./corrections

pub view FirstScoreForm(lineup: Lineup, on.scored) {
  var draft = Draft<Card>.blank()
  live decision = calls.deciding_on(lineup)

  <form
    edits={edit @draft}
    key={lineup.id}
    on.submit={
      await Server.scoring.score(@decision.seen, form)

      // Any correction was to a score that has been cleared, and would come back over this one.
      corrections.discard(lineup.id)
      await on.scored()
    }
  >
    <CardFields card={edit @draft}/>
    <drafts.Autosave name="score"/>
    <footer>
      <small class="muted">"Saving a score locks the cast."</small>
      <button class="primary">"Save and go on"</button>
    </footer>
  </form>
}

pub view CorrectionForm(id: Text, saved: Card, is_unsaved: Bool) {
  var draft = Draft.of(saved)

  <form
    edits={edit @draft}
    key={id}
    on.submit={
      await Server.scoring.correct(id, form)
      toasts.show("The score has been corrected.", kind: :success)
    }
  >
    <CardFields card={edit @draft} is_unsaved={is_unsaved}/>
    <drafts.Autosave name={corrections.draft_name(id)}/>
    <footer><button class="primary">"Correct the score"</button></footer>
  </form>
}

view CardFields(edit card: Draft<Card>, is_unsaved: Bool = false) {
  <MarkField label="Technique" most={max_technique} mark={edit @card.marks.technique}/>
  <MarkField label="Performance" most={max_performance} mark={edit @card.marks.performance}/>
  <MarkField label="Choreography" most={max_choreography} mark={edit @card.marks.choreography}/>
  <p class="total" role="status">
    if @card.marks.value() is some(marks) {
      <BandBadge total={marks.total()}/>
    } else {
      <span class="muted">
        "Silver starts at {Band.silver.lowest_total}, and gold at {Band.gold.lowest_total}."
      </span>
    }
    if is_unsaved { <NotSavedBadge/> }
  </p>
  <div>
    <label>
      "A few words for the dancers" <textarea rows="2" value={edit @card.comment}></textarea>
    </label>
  </div>
}

// The slider is for a finger, and the number for a keyboard.
view MarkField(label: Str, most: Int, edit mark: Draft<Int>) {
  live position = @mark.value() else 0

  <div class="mark">
    <b>{label}</b>
    <input
      type="range"
      aria-label="{label} slider"
      tabindex="-1"
      min="0"
      max="{most}"
      value={@position}
      on.input={@mark.set(value)}
    />
    <input type="number" aria-label={label} min="0" max="{most}" value={edit @mark} required/>
    <span class="muted">"/ {most}"</span>
  </div>
}

pub view MarksGiven(card: Card) {
  <dl class="stats marks">
    <div><dt>"Technique"</dt><dd>"{card.marks.technique}/{max_technique}"</dd></div>
    <div><dt>"Performance"</dt><dd>"{card.marks.performance}/{max_performance}"</dd></div>
    <div><dt>"Choreography"</dt><dd>"{card.marks.choreography}/{max_choreography}"</dd></div>
  </dl>
  if not card.comment.is_blank() { <blockquote>{card.comment}</blockquote> }
}
