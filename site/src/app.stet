import ./play
import ./views/button { SlapButton, press_by_key }
import ./views/subtitles { Subtitles }
import ./wording

view Page() {
  <div class="page" on.keydown={press_by_key(event)}>
    <header class="masthead"><h1>"A Conversation in Boots"</h1></header>
    <main>
      <section class="stage" aria-label="The yard"><Subtitles/></section>
      <p class="coaching" role="status">{wording.coaching(play.current, play.now)}</p>
      <SlapButton/>
    </main>
  </div>
}
