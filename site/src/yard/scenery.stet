// The farmyard, which loses its daylight and then its gravity as the conversation wanders.

// In practice, `peck` says how far down the hen's beak is. Otherwise she pleases herself.
pub view Scenery(drift: Int, peck: F64?) {
  <g class="scenery drift-{drift}">
    <Sky/>
    <path class="far-hill" d="M0 170Q130 105 300 160T620 150T1000 135V320H0Z"/>
    <path class="near-hill" d="M0 200Q220 170 450 195T1000 175V320H0Z"/>
    <Fence/>
    <path class="mud" d="M0 238Q500 222 1000 238V320H0Z"/>
    <path class="puddle" d="M430 292q10-14 60-13t70 6q34 8 0 17t-90 4q-46-3-40-14Z"/>
    <path class="ruts" d="M40 298h50m14 8h30M385 258h34M575 252h40M850 300h60m-85 9h30M470 291h36"/>
    <g class="barn"><Barn/></g>
    <g class="tractor"><Tractor/></g>
    <g class="hen" class.teaching={peck is not none}>
      <g transform="translate(440 266)"><Hen peck={peck else 0.0}/></g>
    </g>
  </g>
}

data Star { x: Int, y: Int, radius: Int }

const stars = List.filled_by(30, i => {
  Star { x: i * 337 % 1000, y: i * i * 53 % 140, radius: 1 + i % 2 }
})

view Sky() {
  <rect class="sky" y="-320" width="1000" height="640"/>
  <g class="stars" fill="#fff6d0">
    for i, star in stars key i { <circle cx={star.x} cy={star.y} r={star.radius}/> }
  </g>
  <circle class="sun" cx="165" cy="70" r="34"/>
  <g class="clouds" fill="white">
    <path d="M20 85a18 18 0 0 1 18-22a26 26 0 0 1 48-4a19 19 0 0 1 26 26Z"/>
    <path d="M400 132a14 14 0 0 1 14-17a20 20 0 0 1 38-3a15 15 0 0 1 20 20Z"/>
    <path d="M900 50a14 14 0 0 1 14-17a20 20 0 0 1 38-3a15 15 0 0 1 20 20Z"/>
  </g>
}

view Fence() {
  <g class="fence">
    <path d="M0 206H1000M0 220H1000" stroke-width="4"/>
    for post in 0..21 { <path d="M{post * 50} 198v42" stroke-width="7"/> }
  </g>
}

view Barn() {
  <g class="inked" transform="translate(890 250)">
    <path d="M-82 0V-100L-52-146L0-170L52-146L82-100V0Z" fill="#c4503c"/>
    <path d="M-92-94L-57-152L0-179L57-152L92-94L82-90L50-143L0-166L-50-143L-82-90Z" fill="#5d4a66"/>
    <rect x="-42" y="-80" width="84" height="80" fill="#9c3a2c"/>
    <path d="M-37-75H37V-5H-37ZL37-5M37-75L-37-5" fill="none" stroke="#fff3dc" stroke-width="5"/>
    <circle cy="-118" r="15" fill="#ffe9a3"/>
    <path d="M-15-118H15M0-133V-103"/>
  </g>
}

view Tractor() {
  <g class="inked" transform="translate(105 264)">
    <circle class="smoke" cx="48" cy="-112" r="8"/>
    <circle class="smoke second" cx="48" cy="-112" r="8"/>
    <g class="engine">
      <path d="M48-68v-36" stroke-width="7"/>
      <path d="M-54-62l5-52H0l10 48" fill="#dff3f7"/>
      <rect x="-60" y="-123" width="70" height="10" rx="5" fill="#3f9460"/>
      <path d="M-60-70H68q14 0 14 14V-26H-60Z" fill="#3f9460"/>
      <path d="M42-58v14m10-14v14m10-14v14"/>
    </g>
    <circle cx="-38" cy="-36" r="36" fill="#463c52"/>
    <circle cx="-38" cy="-36" r="17" fill="#ffcf3f"/>
    <circle cx="58" cy="-20" r="20" fill="#463c52"/>
    <circle cx="58" cy="-20" r="8" fill="#ffcf3f"/>
    <text class="racket" x="-66" y="-138" transform="rotate(-7)">"CHUGGA"</text>
  </g>
}

view Hen(peck: F64) {
  <g class="inked bird">
    <path d="M-4-12V0h5M6-12V0h5" fill="none"/>
    <g class="pecking" style.rotate="{peck * 65.0}deg">
      <path d="M11-48q-2-11 5-7q7-6 7 6Z" fill="#de4a36"/>
      <path d="M24-44l10 4l-10 5Z" fill="#ffcf3f"/>
      <path d="M-24-42Q-10-28 7-33Q6-50 18-50Q27-48 25-30Q22-10 0-10Q-24-12-24-42Z" fill="#fffaf0"/>
      <path d="M-10-25q8 10 18 0M18-42v.5" fill="none"/>
    </g>
    if peck > 0.7 { <path class="cluck" d="M40-26l8-12M44-15l14-5M44-4h14"/> }
  </g>
}
