import ../rules/conversation { Conversation }

pub view Ending(talk: Conversation) {
  live shrugs = talk.shrugs()
  live flawless = talk.exchanges.count(exchange => exchange.is_flawless())

  <section class="ending" aria-label="The ending">
    <span class="emoji" aria-hidden="true">{talk.topic().emoji}</span>
    <div>
      <h2>{headline(talk)}</h2>
      <p class="epilogue">{talk.topic().ending}</p>
      <ul>
        <li>{talk.drift.with_noun("change of subject", "changes of subject")}</li>
        <li>{@flawless.with_noun("flawless bar", "flawless bars")}</li>
        <li>{@shrugs.with_noun("shrug", "shrugs")}</li>
      </ul>
    </div>
  </section>
}

fn headline(talk: Conversation) -> Text {
  if talk.drift == 0 { return "You stuck to {talk.topic().name}" }
  "From {talk.story.topic(0).name} to {talk.topic().name}"
}
