import ../play
import ../wording

pub view Subtitles() {
  live lines = wording.subtitles(play.current, play.now)

  <div class="subtitles" aria-live="polite">
    if @lines.yours is some(line) {
      <p class="yours" key={line}><b>"You: "</b>{line}</p>
    }
    if @lines.hers is some(line) {
      <p class="hers" key={line}><b>"Mabel: "</b>{line}</p>
    }
  </div>
}
