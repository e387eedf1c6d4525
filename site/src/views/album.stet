// The stories to choose from, and the endings that have been found in each.
import widgets/dialog
import ../play
import ../saved/prizes
import ../stories/script { Drift, replies_per_story }
import ../stories/stories { Story }

pub const ending_count = Story.all.size * (replies_per_story + 1)

pub view Album(on.close) {
  <dialog.Dialog aria-label="Stories" on.close={on.close()}>
    <h2>"Stories"</h2>
    <p>"Each reply that Mabel didn't gesture for takes you one ending further along."</p>
    for story in Story.all {
      <section class="story" aria-label={story.title}>
        <h3>{story.title}</h3>
        <button
          aria-label="Start {story.title}"
          on.click={
            if play.current.talk.is_half_told() and not await confirm_start(story) { return }
            play.start_story(story)
            await on.close()
          }
        >
          "Start"
        </button>
        <Keepsakes story={story}/>
      </section>
    }
    <footer>
      <button class="primary" autofocus on.click={on.close()}>"Back to the yard"</button>
    </footer>
  </dialog.Dialog>
}

fn confirm_start(story: Story) -> Bool {
  talk = play.current.talk
  await dialog.confirm(
    "Start {story.title}?",
    detail: "You're {talk.answered.with_noun("reply", "replies")} into {talk.story.title},"
      + " and that conversation will be lost.",
    accept: "Start afresh",
    decline: "Keep talking",
    is_destructive: true,
  )
}

// Pressing an ending that has been found shows its words.
view Keepsakes(story: Story) {
  var shown: Drift? = none

  <ol>
    for drift in 0..=replies_per_story {
      if prizes.has_ending(story, drift) {
        topic = story.topic(drift)
        <li class="found">
          <button
            class="plain"
            aria-label={topic.name}
            aria-expanded={@shown == drift}
            on.click={@shown = if @shown == drift { none } else { drift }}
          >
            {topic.emoji}
          </button>
        </li>
      } else {
        <li><span role="img" aria-label="Not found yet">"?"</span></li>
      }
    }
  </ol>
  <div class="words" aria-live="polite">
    if @shown is some(drift) { <p>{story.topic(drift).ending}</p> }
  </div>
}
