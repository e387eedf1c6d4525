// The lessons to choose from.
import widgets/dialog
import ../play
import ../rules/bar { Reply, level_count }
import ../rules/lesson { Lesson }
import ../wording
import ./board { ReplyIcon }

pub view Lessons(on.close) {
  <dialog.Dialog aria-label="Practice" on.close={on.close()}>
    <h2>"Practice"</h2>
    <p>"Choose a level. It starts with the hen and ends by ear, while your story waits."</p>
    for reply in Reply.all {
      <section class="reply-{reply.name}" aria-label="{reply.label} lessons">
        <h3><ReplyIcon reply={reply}/>{reply.label}<small>{reply.recipe}</small></h3>
        <div class="choices">
          for level in 0..level_count {
            lesson = Lesson { reply, level }
            <button
              class="plain lesson"
              aria-label={wording.name_lesson(lesson)}
              on.click={
                play.start_lesson(lesson)
                on.close()
              }
            >
              <b>{level + 1}</b>
            </button>
          }
        </div>
      </section>
    }
    <footer>
      <button class="primary" on.click={on.close()}>"Back to the yard"</button>
    </footer>
  </dialog.Dialog>
}
