import ../play
import ./scenery { Scenery }
import ./washing { WashingLine }

pub view Yard() {
  live drift = play.current.talk.drift

  <svg
    class="yard"
    viewBox="0 0 1000 320"
    preserveAspectRatio="xMidYMid slice"
    role="img"
    aria-label="A farmyard, where the talk is of {play.current.talk.topic().name}"
  >
    <Scenery drift={@drift}/>
    <WashingLine story={play.current.talk.story} drift={@drift}/>
  </svg>
}
