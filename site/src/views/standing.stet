// Where practice stands, and the way out of it.
import ../play
import ../rules/lesson { full_run }
import ../rules/practice { Practice }
import ../wording

pub view Standing(practice: Practice) {
  <section class="standing" aria-label="What you're practicing">
    <p aria-live="polite">
      match practice {
        :lesson(progress) => {
          <b>"{wording.name_lesson(progress.lesson)} · run {progress.run.size} of {full_run}"</b>
          <span>"Stage {Int(progress.stage) + 1}: {progress.stage.label}"</span>
        }
        :rehearsal(_, reply) => {
          <b>"{reply.label}, rehearsal"</b>
          <span>"With the hen"</span>
        }
      }
    </p>
    <button
      on.click={
        play.end_practice()

        // This button is about to go, and the next Space has to be a press.
        Window.focus("slap")
      }
    >
      "Back to the story"
    </button>
  </section>
}
