// The running commentary under one method's ladder.
import ../display/narration
import ../lab
import ../playback
import ../rules/settings { Method }

pub view Commentary(method: Method) {
  live story = narration.latest(lab.comparison.run(method), lab.scenario.message, playback.tick)

  // A screen reader couldn't keep up with playback, so it's told only of steps.
  <p
    class="commentary {method.name}"
    aria-live={if playback.is_playing { "off" } else { "polite" }}
    aria-atomic="true"
  >
    if @story is some(story) {
      <b class="sr-only">"{method.title}, "</b>
      <b class="when">"Tick {story.tick} "</b>
      for i, sentence in story.sentences key i {
        <span class={sentence.tone.name}>"{sentence.text} "</span>
      }
    }
  </p>
}
