import icons { Icon }
import ../play
import ../saved/failures
import ../saved/prizes
import ../sound/speaker { Speaker }
import ../stories/script { replies_per_story }
import ./album { Album, ending_count }
import ./lessons { Lessons }
import ./settings { Settings }
import ./unsaved { Unsaved }

type Popup = album | lessons | settings

var popup: Popup? = none

fn open(chosen: Popup) {
  // A delay that's set by hand depends on whether sound is allowed, so this finds out.
  if chosen == :settings { Speaker.wake() }
  play.interrupt()
  @popup = chosen
}

// The focus goes to the big button, or the next Space would open the dialog again.
action close() {
  restart if running

  @popup = none
  await next_draw()
  Window.focus("slap")
}

pub view Masthead() {
  live talk = play.current.talk

  <header class="masthead">
    <hgroup>
      <h1 class.covered={not failures.current.is_empty()}>"A Conversation in Boots"</h1>
      <p class="progress">
        "{@talk.story.title} · {@talk.answered} of {replies_per_story} replies"
      </p>
    </hgroup>
    <button class="ghost" aria-label="Stories" on.click={open(:album)}>
      <Icon name={icons.book_open}/>
      <span class="wide-only">"Stories · {prizes.endings.size} of {ending_count} endings"</span>
    </button>
    <button class="ghost" aria-label="Practice" on.click={open(:lessons)}>
      <Icon name={icons.bird}/>
      <span class="wide-only">"Practice"</span>
    </button>
    <button class="ghost" aria-label="Settings" on.click={open(:settings)}>
      <Icon name={icons.sliders_horizontal}/>
      <span class="wide-only">"Settings"</span>
    </button>
  </header>
  <Unsaved/>
  if @popup == :album { <Album on.close={close()}/> }
  if @popup == :lessons { <Lessons on.close={close()}/> }
  if @popup == :settings { <Settings on.close={close()}/> }
}
