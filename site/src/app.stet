// No index, sum or `require` anywhere in the page may be left to fail at run time.
must only panic explicitly

import widgets/dialog
import ./play
import ./rules/conversation { Conversation }
import ./rules/game { Game }
import ./saved/prizes
import ./saved/profile
import ./sound/speaker { Speaker, WebSpeaker }
import ./views/board { BlankBoard, ExampleBoard, TurnBoard, VerdictBoard }
import ./views/button { SlapButton, press_by_key }
import ./views/ending { Ending }
import ./views/masthead { Masthead }
import ./views/slider { DelayField }
import ./views/sound_check { SoundCheck }
import ./views/standing { Standing }
import ./views/subtitles { Subtitles }
import ./views/transcript { Transcript }
import ./wording
import ./yard/yard { Yard }

with Speaker = WebSpeaker {}

// Whatever handler is added later, a press reaches the rules only by way of play.press.
claim never uses Game.press except [play.press]

// The rules' clock is never put ahead, which would cut a bar short.
claim before Game.tick(_, now) {
  any Window.next_frame returned stamp { play.is_time_of(now, stamp) }
}

// Nor can any handler drop a half-told story without asking.
claim never uses Game.start_story except [play.start_story, Game.press]

claim before play.start_story(_) {
  Conversation.is_half_told returned false or dialog.confirm returned true
}

// Nor can any handler award a rosette that the rules didn't.
claim before prizes.add_rosette(rosette) {
  any Game.tick returned news { news == :earned(rosette) }
}

// Nor can any handler but the slider's change the delay. A sound check's result comes by the clock.
claim never uses profile.set_delay except [DelayField, play.keep_time]

// The page keeps the focus. With nothing focused, its handler would be given a copy of each key's
// event, whose time stamp says when it was copied and not when the key went down.
view Page() {
  <div class="page light" tabindex="-1" autofocus on.keydown={press_by_key(event)}>
    <Masthead/>
    <main>
      <section class="stage" aria-label="The yard"><Yard/><Subtitles/></section>
      <p class="coaching" role="status">
        {wording.coaching(play.current, play.now, profile.current.delay)}
      </p>
      <div class="panel" class.practicing={play.current.practice is not none}>
        if play.current.practice is some(practice) { <Standing practice={practice}/> }
        <Panel/>
      </div>
      <SlapButton/>
    </main>
    <Transcript talk={play.current.talk}/>
    <dialog.ConfirmDialog/>
  </div>
}

view Panel() {
  match play.current.phase {
    :waiting if play.current.practice is some(practice) => <BlankBoard reply={practice.reply()}/>
    :waiting => <ExampleBoard/>
    :checking(check) => <SoundCheck taps={check.taps} measured={none}/>
    :checked(check, outcome) => <SoundCheck taps={check.taps} measured={outcome.measured()}/>
    :playing(turn) => <TurnBoard turn={turn}/>
    :tried(turn) => <TurnBoard turn={turn} is_judged={true}/>
    :judged(verdict) => <VerdictBoard turn={verdict.turn} exchange={verdict.exchange}/>
    :ended => <Ending talk={play.current.talk}/>
  }
}
