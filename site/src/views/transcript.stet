import ../rules/conversation { Conversation, Exchange }

pub view Transcript(talk: Conversation) {
  if talk.exchanges.is_empty() { return }
  <section class="transcript">
    <h2>"What was said"</h2>
    <ol>
      for i, exchange in talk.exchanges key i {
        lines = exchange.subtitles()
        <li>
          <p class="hers"><b>"Mabel: "</b>{exchange.remark.says}</p>
          <p class="yours"><b>"You, {manner(exchange)}: "</b>{lines.yours}</p>
          <p class="hers"><b>"Mabel: "</b>{lines.retort}</p>
        </li>
      }
    </ol>
  </section>
}

fn manner(exchange: Exchange) -> Text {
  match exchange.reading() {
    :understood(:agree) => "agreeing"
    :understood(:object) => "objecting"
    :understood(:ask) => "asking"
    :tie => "dithering"
    :distant => "mumbling"
  }
}
