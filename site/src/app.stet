import ./play
import ./sound/speaker { Speaker, WebSpeaker }
import ./views/board { ExampleBoard, TurnBoard, VerdictBoard }
import ./views/button { SlapButton, press_by_key }
import ./views/sound_check { SoundCheck }
import ./views/subtitles { Subtitles }
import ./wording
import ./yard/yard { Yard }

with Speaker = WebSpeaker {}

view Page() {
  <div class="page light" on.keydown={press_by_key(event)}>
    <header class="masthead"><h1>"A Conversation in Boots"</h1></header>
    <main>
      <section class="stage" aria-label="The yard"><Yard/><Subtitles/></section>
      <p class="coaching" role="status">{wording.coaching(play.current, play.now)}</p>
      <div class="panel"><Panel/></div>
      <SlapButton/>
    </main>
  </div>
}

view Panel() {
  match play.current.phase {
    :waiting | :ended => <ExampleBoard/>
    :checking(check) => <SoundCheck taps={check.taps} measured={none}/>
    :checked(check, measured) => <SoundCheck taps={check.taps} measured={measured}/>
    :playing(turn) => <TurnBoard turn={turn}/>
    :judged(verdict) => <VerdictBoard turn={verdict.turn} exchange={verdict.exchange}/>
  }
}
