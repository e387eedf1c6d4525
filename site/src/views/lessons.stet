// The lessons to choose from, and the bars to rehearse.
import icons { Icon }
import widgets/dialog
import ../play
import ../rules/bar { Bar, Flaw, Reply, check_bar, level_count }
import ../rules/lesson { Lesson }
import ../rules/pattern { Pattern, Step, steps_per_bar }
import ../rules/rosette { fastest }
import ../saved/prizes
import ../wording
import ./board { ReplyIcon, Steps }

pub view Lessons(on.close) {
  <dialog.Dialog aria-label="Practice" on.close={on.close()}>
    <h2>"Practice"</h2>
    <p>"Choose a level. Each starts with the hen, and ends by ear."</p>
    for reply in Reply.all {
      <section class="reply-{reply.name}" aria-label="{reply.label} lessons">
        <h3><ReplyIcon reply={reply}/>{reply.label}<small>{reply.recipe}</small></h3>
        <div class="choices">
          for level in 0..level_count {
            lesson = Lesson { reply, level }
            best = fastest(prizes.rosettes, lesson)
            <button
              class="plain lesson"
              class.earned={best is not none}
              aria-label={wording.name_lesson(lesson)}
              aria-description={best.map(pace => "{pace.label} rosette")}
              on.click={
                play.start_lesson(lesson)
                on.close()
              }
            >
              <b>
                {level + 1} if best is not none { <Icon name={icons.award}/> }
              </b>
              if best is some(pace) { <small>{pace.label}</small> }
            </button>
          }
        </div>
      </section>
    }
    if play.current.talk.shrugged_bar() is some(bar) {
      <ShruggedBar bar={bar} on.close={on.close()}/>
    }
    <OwnBar on.close={on.close()}/>
    <footer>
      <button class="primary" on.click={on.close()}>"Back to the yard"</button>
    </footer>
  </dialog.Dialog>
}

view ShruggedBar(bar: Bar, on.close) {
  <section class="rehearsal" aria-label="Rehearsal">
    <h3>"Rehearse"<small>"the bar that got a shrug"</small></h3>
    <Steps pattern={bar}/>
    <Replies
      purpose="Rehearse"
      on.choose={
        play.start_rehearsal(bar, value)
        on.close()
      }
    />
  </section>
}

// Its vars start afresh whenever Practice opens.
view OwnBar(on.close) {
  var pattern: Pattern = play.current.suggested_bar()
  var refusal: Flaw? = none

  fn switch(step: Step) {
    @pattern = @pattern.switched(step)
    @refusal = none
  }

  fn rehearse(reply: Reply) {
    bar = check_bar(@pattern) catch flaw {
      @refusal = flaw
      return
    }

    play.start_rehearsal(bar, reply)
    on.close()
  }

  <section class="own" aria-label="Your own bar">
    <h3>"Your own bar"</h3>
    if @refusal is some(flaw) {
      <p class="advice refusal" role="alert">{wording.explain_flaw(flaw)}</p>
    } else {
      <p class="advice">
        "Press a step to switch it. Give Mabel four slaps, and then choose your reply."
      </p>
    }
    <div class="switches">
      for step in 0..steps_per_bar {
        <button
          class="plain switch"
          aria-label="Slap on step {step + 1}"
          aria-pressed={@pattern.has(step)}
          on.click={switch(step)}
        >
          {step + 1}
        </button>
      }
    </div>
    <Replies purpose="Rehearse your own bar" on.choose={rehearse(value)}/>
  </section>
}

view Replies(purpose: Str, on.choose: Reply) {
  <div class="choices">
    for reply in Reply.all {
      <button aria-label="{purpose} with {reply.label}" on.click={on.choose(reply)}>
        {reply.label}
      </button>
    }
  </div>
}
