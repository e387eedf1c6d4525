// The beat grid: Mabel's bar, the three replies to it, and what you've played.
import icons { Icon }
import ../play
import ../rules/bar { Bar, Reply }
import ../rules/conversation { Exchange }
import ../rules/pattern { Pattern, Step, silence, steps_per_bar }
import ../rules/reading { slips }
import ../rules/time { Stamp }
import ../rules/turn { Part, Stage, Turn }
import ../saved/profile { Hints }

const example: Bar = Pattern { bits: 0b1010_1100 }

pub view ExampleBoard() {
  <section class="board" aria-label="How to reply">
    <HerLane pattern={example} title="If Mabel slaps"/>
    for reply in Reply.all { <ReplyLane reply={reply} bar={example}/> }
    <p class="aside">"She'll gesture for one of them. You're free to play another."</p>
  </section>
}

// This shows a story's turn or a try. A try has only its own reply, and has this board once it's
// judged too, with nothing hidden.
pub view TurnBoard(turn: Turn, is_judged: Bool = false) {
  live is_try = turn.help is not none
  live part: Part = if is_judged { :judging } else { turn.part(play.now) }
  live hints: Hints = if is_judged { :replies } else { hints_for(turn.help, profile.current.hints) }
  live has_gestured = @part is not :listening(_)

  <Board is_try={@is_try}>
    <HerLane
      pattern={if @hints == :by_ear { silence } else { heard_so_far(turn.bar, @part) }}
      lit={if @part is :listening(step) { step } else { none }}
    />
    for reply in Reply.all {
      if @is_try and reply != turn.wanted { continue }
      is_marked = not @is_try and @has_gestured and reply == turn.wanted
      <ReplyLane
        reply={reply}
        bar={if @has_gestured and @hints == :replies { turn.bar } else { none }}
        lit={if @part is :yours(step) { step } else { none }}
        is_picked={is_marked}
        note={if is_marked { "wanted" } else { "" }}
      />
    }
    <YourLane turn={turn} part={@part}/>
  </Board>
}

// In a try, the stage decides what's drawn, whatever was chosen in Settings.
table hints_for(help: Stage?, chosen: Hints) -> Hints {
  none                | _ => chosen
  some(:with_hen)     | _ => :replies
  some(:from_her_bar) | _ => :her_bar
  some(:by_ear)       | _ => :by_ear
}

fn heard_so_far(bar: Pattern, part: Part) -> Pattern {
  match part {
    :listening(none) => silence
    :listening(some(step)) => bar.up_to(step)
    else => bar
  }
}

// A story's verdict says how far each reply is from what you played.
pub view VerdictBoard(turn: Turn, exchange: Exchange) {
  <Board is_try={false}>
    <HerLane pattern={turn.bar}/>
    for reply in Reply.all {
      count = slips(exchange.bar, exchange.played, reply)
      <ReplyLane
        reply={reply}
        bar={turn.bar}
        is_picked={exchange.reading() == :understood(reply)}
        note={if count == 0 { "exact" } else { count.with_noun("slip", "slips") }}
      />
    }
    <YourLane turn={turn} part={:judging}/>
  </Board>
}

pub view BlankBoard(reply: Reply) {
  <Board is_try={true}>
    <HerLane pattern={silence}/>
    <ReplyLane reply={reply} bar={none}/>
    <div class="lane yours"><p><b>"You"</b></p><Steps pattern={silence}/></div>
  </Board>
}

// A try's steps are numbered, since its verdict names them.
view Board(is_try: Bool, children: view()) {
  <section class="board" class.try={is_try} aria-label="The beat grid">
    if is_try {
      <div class="lane" aria-hidden="true">
        <div class="steps numbers">
          for step in 0..steps_per_bar { <span>{step + 1}</span> }
        </div>
      </div>
    }
    children()
  </section>
}

view HerLane(pattern: Pattern, lit: Step? = none, title: Str = "Mabel") {
  <div class="lane hers">
    <p><b>{title}</b></p>
    <Steps pattern={pattern} lit={lit}/>
  </div>
}

view ReplyLane(
  reply: Reply,
  bar: Pattern?,
  lit: Step? = none,
  is_picked: Bool = false,
  note: Str = "",
) {
  <div class="lane reply-{reply.name}" class.picked={is_picked}>
    <p><ReplyIcon reply={reply}/><b>{reply.label}</b><small>{reply.recipe}</small></p>
    <Steps pattern={bar.map(heard => reply.to(heard)) else silence} lit={lit}/>
    <span class="note">{note}</span>
  </div>
}

pub view ReplyIcon(reply: Reply) {
  match reply {
    :agree => <Icon name={icons.thumbs_up}/>
    :object => <Icon name={icons.x}/>
    :ask => <Icon name={icons.rewind}/>
  }
}

view YourLane(turn: Turn, part: Part) {
  <div class="lane yours">
    <p><b>"You"</b></p>
    <div class="track">
      <Steps pattern={turn.played()} lit={if part is :yours(step) { step } else { none }}/>
      for i, tap in turn.taps key i {
        <span class="tick" style.left="{percent_across(turn, tap)}%"></span>
      }
      if part is :count_in(beats_left) {
        <span class="count" key={beats_left}>{beats_left}</span>
      }
    </div>
  </div>
}

// Where a tap really fell, once the delay is off. Each step's time is at the middle of its cell.
fn percent_across(turn: Turn, tap: Stamp) -> F64 {
  steps = F64(tap - turn.delay - turn.grid.start) / F64(turn.grid.step_length)
  (steps + 0.5) / F64(steps_per_bar) * 100.0
}

pub view Steps(pattern: Pattern, lit: Step? = none) {
  <div class="steps" role="img" aria-label={describe(pattern)}>
    for step in 0..steps_per_bar {
      <span class="step" class.slapped={pattern.has(step)} class.lit={lit == step}></span>
    }
  </div>
}

fn describe(pattern: Pattern) -> Text {
  if pattern == silence { return "No slaps" }
  "Slaps on steps {pattern.slaps().map(step => "{step + 1}").join(", ")}"
}
