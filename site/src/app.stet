// No index, sum or `require` anywhere in the page may be left to fail at run time.
must only panic explicitly

import ./play
import ./saved
import ./sound/speaker { Speaker, WebSpeaker }
import ./views/board { ExampleBoard, TurnBoard, VerdictBoard }
import ./views/button { SlapButton, press_by_key }
import ./views/ending { Ending }
import ./views/masthead { Masthead }
import ./views/sound_check { SoundCheck }
import ./views/subtitles { Subtitles }
import ./views/transcript { Transcript }
import ./wording
import ./yard/yard { Yard }

with Speaker = WebSpeaker {}

view Page() {
  <div class="page light" on.keydown={press_by_key(event)}>
    <Masthead/>
    <main>
      <section class="stage" aria-label="The yard"><Yard/><Subtitles/></section>
      <p class="coaching" role="status">
        {wording.coaching(play.current, play.now, saved.profile.delay)}
      </p>
      <div class="panel"><Panel/></div>
      <SlapButton/>
    </main>
    <Transcript talk={play.current.talk}/>
  </div>
}

view Panel() {
  match play.current.phase {
    :waiting => <ExampleBoard/>
    :checking(check) => <SoundCheck taps={check.taps} measured={none}/>
    :checked(check, measured) => <SoundCheck taps={check.taps} measured={measured}/>
    :playing(turn) => <TurnBoard turn={turn}/>
    :judged(verdict) => <VerdictBoard turn={verdict.turn} exchange={verdict.exchange}/>
    :ended => <Ending talk={play.current.talk}/>
  }
}
