import ../play
import ./acting { hen_reach, her_act, your_act }
import ./friend { Friend }
import ./pose { Stance }
import ./scenery { Scenery }
import ./washing { WashingLine }

pub view Yard() {
  live drift = play.current.talk.drift
  live hers = her_act(play.current, play.now)
  live yours = your_act(play.current, play.last_slap, play.now)
  live peck: F64? = if play.current.practice is none {
    none
  } else {
    hen_reach(play.current, play.now)
  }

  // The view box has the friends and the hen, and always fits. The scenery fills any room around
  // it.
  <svg
    class="yard"
    viewBox="170 0 660 320"
    preserveAspectRatio="xMidYMax meet"
    role="img"
    aria-label="A farmyard, where the talk is of {play.current.talk.topic().name}"
  >
    <Scenery drift={@drift} peck={@peck}/>
    <WashingLine story={play.current.talk.story} drift={@drift}/>
    <g transform="translate(305 304)"><Friend who={:you} act={@yours}/></g>
    <g transform="translate(695 304) scale(-1 1)"><Friend who={:mabel} act={@hers}/></g>
    <Caption stance={@hers.stance}/>
  </svg>
}

// A bubble spells out Mabel's gesture.
view Caption(stance: Stance) {
  match stance {
    :gesturing(reply) => <g class="reply-{reply.name}">
      <Bubble title="{reply.label}!" detail={reply.recipe}/>
    </g>
    :shrugging => <Bubble title="? ? ?" detail="come again?"/>
    else => {}
  }
}

view Bubble(title: Str, detail: Str) {
  <g class="bubble">
    <path
      class="inked"
      d="M428 92H572q20 0 20 20v4l24 10l-24 8v18q0 20-20 20H428q-20 0-20-20V112q0-20 20-20Z"
    />
    <text class="title" x="500" y="130">{title}</text>
    <text x="500" y="156">{detail}</text>
  </g>
}
