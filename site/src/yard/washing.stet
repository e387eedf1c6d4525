// The washing line has a towel for each topic, which stays blank until the talk wanders that far.
import ../stories/script { replies_per_story }
import ../stories/stories { Story }

pub view WashingLine(story: Story, drift: Int) {
  <g class="inked">
    <path d="M0 -6Q500 42 1000 -6" fill="none" stroke-width="2"/>
    for place in 0..=replies_per_story {
      offset = (F64(place) - 2.5) * 66.0
      <g transform="translate({500.0 + offset} {sag(offset)}) rotate({offset / -90.0})">
        <g class="towel" class.reached={place <= drift} class.current={place == drift}>
          <path class="cloth" d="M-25 0H25V54q-12 4-25 0t-25 0Z"/>
          <path d="M-16-5V6M16-5V6" stroke="#a8632f" stroke-width="5"/>
          <text y="38">
            if place <= drift { {story.topic(place).emoji} } else { "?" }
          </text>
        </g>
      </g>
    }
  </g>
}

// How far down the line hangs, at this distance from its middle.
fn sag(offset: F64) -> F64 { 18.0 - 24.0 * offset * offset / 250_000.0 }
