// The beat grid: Mabel's bar, the three replies to it, and what you've played.
import icons { Icon }
import ../play
import ../rules/bar { Bar, Reply }
import ../rules/conversation { Exchange }
import ../rules/pattern { Pattern, Step, silence, steps_per_bar }
import ../rules/reading { slips }
import ../rules/time { Stamp }
import ../rules/turn { Part, Turn }
import ../saved

const example: Bar = Pattern { bits: 0b1010_1100 }

pub view ExampleBoard() {
  <section class="board" aria-label="How to reply">
    <div class="lane hers">
      <p><b>"If Mabel slaps"</b></p>
      <Steps pattern={example}/>
    </div>
    for reply in Reply.all { <ReplyLane reply={reply} bar={example}/> }
    <p class="aside">"She'll gesture for one of them. You're free to play another."</p>
  </section>
}

pub view TurnBoard(turn: Turn) {
  live hints = saved.profile.hints
  live part = turn.part(play.now)
  live has_gestured = @part is not (:settling | :hers(_))
  live her_step: Step? = if @part is :hers(step) { step } else { none }

  <section class="board" aria-label="The beat grid">
    <div class="lane hers">
      <p><b>"Mabel"</b></p>
      <Steps
        pattern={if @hints == :by_ear { silence } else { heard_so_far(turn.bar, @part) }}
        lit={@her_step}
      />
    </div>
    for reply in Reply.all {
      is_wanted = @has_gestured and reply == turn.wanted
      <ReplyLane
        reply={reply}
        bar={if @has_gestured and @hints == :replies { turn.bar } else { none }}
        lit={if @part is :yours(step) { step } else { none }}
        is_picked={is_wanted}
        note={if is_wanted { "wanted" } else { "" }}
      />
    }
    <YourLane turn={turn} part={@part}/>
  </section>
}

fn heard_so_far(bar: Pattern, part: Part) -> Pattern {
  match part {
    :settling => silence
    :hers(step) => bar.up_to(step)
    else => bar
  }
}

pub view VerdictBoard(turn: Turn, exchange: Exchange) {
  <section class="board" aria-label="The beat grid">
    <div class="lane hers">
      <p><b>"Mabel"</b></p>
      <Steps pattern={turn.bar}/>
    </div>
    for reply in Reply.all {
      count = slips(exchange.bar, exchange.played, reply)
      <ReplyLane
        reply={reply}
        bar={turn.bar}
        is_picked={exchange.reading() == :understood(reply)}
        note={if count == 0 { "exact" } else { count.with_noun("slip", "slips") }}
      />
    }
    <YourLane turn={turn} part={:judging}/>
  </section>
}

// Practice has only its own reply, and numbers the steps, since a verdict names them.
pub view TryBoard(turn: Turn, is_judged: Bool) {
  live part: Part = if is_judged { :judging } else { turn.part(play.now) }
  live shows_bar = is_judged or turn.help != :by_ear
  live shows_reply = is_judged or (turn.help == :with_hen and @part is not (:settling | :hers(_)))

  <section class="board try" aria-label="The beat grid">
    <StepNumbers/>
    <div class="lane hers">
      <p><b>"Mabel"</b></p>
      <Steps
        pattern={if @shows_bar { heard_so_far(turn.bar, @part) } else { silence }}
        lit={if @part is :hers(step) { step } else { none }}
      />
    </div>
    <ReplyLane
      reply={turn.wanted}
      bar={if @shows_reply { turn.bar } else { none }}
      lit={if @part is :yours(step) { step } else { none }}
    />
    <YourLane turn={turn} part={@part}/>
  </section>
}

pub view BlankBoard(reply: Reply) {
  <section class="board try" aria-label="The beat grid">
    <StepNumbers/>
    <div class="lane hers"><p><b>"Mabel"</b></p><Steps pattern={silence}/></div>
    <ReplyLane reply={reply} bar={none}/>
    <div class="lane yours"><p><b>"You"</b></p><Steps pattern={silence}/></div>
  </section>
}

view StepNumbers() {
  <div class="lane" aria-hidden="true">
    <div class="steps numbers">
      for step in 0..steps_per_bar { <span>{step + 1}</span> }
    </div>
  </div>
}

view ReplyLane(
  reply: Reply,
  bar: Pattern?,
  lit: Step? = none,
  is_picked: Bool = false,
  note: Str = "",
) {
  <div class="lane reply-{reply.name}" class.picked={is_picked}>
    <p><ReplyIcon reply={reply}/><b>{reply.label}</b><small>{reply.recipe}</small></p>
    <Steps pattern={bar.map(heard => reply.to(heard)) else silence} lit={lit}/>
    <span class="note">{note}</span>
  </div>
}

pub view ReplyIcon(reply: Reply) {
  match reply {
    :agree => <Icon name={icons.thumbs_up}/>
    :object => <Icon name={icons.x}/>
    :ask => <Icon name={icons.rewind}/>
  }
}

view YourLane(turn: Turn, part: Part) {
  <div class="lane yours">
    <p><b>"You"</b></p>
    <div class="track">
      <Steps pattern={turn.played()} lit={if part is :yours(step) { step } else { none }}/>
      for i, tap in turn.taps key i {
        <span class="tick" style.left="{percent_across(turn, tap)}%"></span>
      }
      if part is :count_in(beats_left) {
        <span class="count" key={beats_left}>{beats_left}</span>
      }
    </div>
  </div>
}

// Where a tap really fell, once the delay is off. Each step's time is at the middle of its cell.
fn percent_across(turn: Turn, tap: Stamp) -> F64 {
  steps = F64(tap - turn.delay - turn.grid.start) / F64(turn.grid.step_length)
  (steps + 0.5) / F64(steps_per_bar) * 100.0
}

pub view Steps(pattern: Pattern, lit: Step? = none) {
  <div class="steps" role="img" aria-label={describe(pattern)}>
    for step in 0..steps_per_bar {
      <span class="step" class.slapped={pattern.has(step)} class.lit={lit == step}></span>
    }
  </div>
}

fn describe(pattern: Pattern) -> Text {
  if pattern == silence { return "No slaps" }
  "Slaps on steps {pattern.slaps().map(step => "{step + 1}").join(", ")}"
}
