// The lessons to choose from, and the rehearsal, if there's a bar for one.
import icons { Icon }
import widgets/dialog
import ../play
import ../rules/bar { Bar, Reply, level_count }
import ../rules/lesson { Lesson }
import ../rules/rosette { fastest }
import ../saved
import ../wording
import ./board { ReplyIcon, Steps }

pub view Lessons(on.close) {
  <dialog.Dialog aria-label="Practice" on.close={on.close()}>
    <h2>"Practice"</h2>
    <p>"Choose a level. Each starts with the hen, and ends by ear."</p>
    for reply in Reply.all {
      <section class="reply-{reply.name}" aria-label="{reply.label} lessons">
        <h3><ReplyIcon reply={reply}/>{reply.label}<small>{reply.recipe}</small></h3>
        <div class="choices">
          for level in 0..level_count {
            lesson = Lesson { reply, level }
            best = fastest(saved.rosettes, lesson)
            <button
              class="plain lesson"
              class.earned={best is not none}
              aria-label={wording.name_lesson(lesson)}
              aria-description={best.map(pace => "{pace.label} rosette")}
              on.click={
                play.start_lesson(lesson)
                on.close()
              }
            >
              <b>
                {level + 1} if best is not none { <Icon name={icons.award}/> }
              </b>
              if best is some(pace) { <small>{pace.label}</small> }
            </button>
          }
        </div>
      </section>
    }
    if play.current.talk.shrugged_bar() is some(bar) {
      <Rehearsal bar={bar} on.close={on.close()}/>
    }
    <footer>
      <button class="primary" on.click={on.close()}>"Back to the yard"</button>
    </footer>
  </dialog.Dialog>
}

view Rehearsal(bar: Bar, on.close) {
  <section class="rehearsal" aria-label="Rehearsal">
    <h3>"Rehearse"<small>"the bar that got a shrug"</small></h3>
    <Steps pattern={bar}/>
    <div class="choices">
      for reply in Reply.all {
        <button
          aria-label="Rehearse with {reply.label}"
          on.click={
            play.start_rehearsal(bar, reply)
            on.close()
          }
        >
          {reply.label}
        </button>
      }
    </div>
  </section>
}
