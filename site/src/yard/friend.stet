// A figure in rubber boots, which stands at the origin and looks to the right.
import ./acting { Act }
import ./pose { Half, Point, Stance }

pub type Who = you | mabel

pub view Friend(who: Who, act: Act) {
  live pose = act.pose()
  live chest = @pose.chest

  <g class="inked friend-{who.name}" class.shrugging={act.stance == :shrugging}>
    <ellipse class="shadow" rx="60" ry="8"/>
    <g transform="scale(-1 1)"><Leg half={@pose.left}/></g>
    <Leg half={@pose.right}/>
    <Torso chest={@chest}/>
    <g transform="translate({@chest.x * 1.3} {@chest.y - 31.0}) rotate({@pose.head_angle})">
      <Head who={who}/>
      <Face stance={act.stance}/>
    </g>
    <g transform="scale(-1 1)">
      <Arm half={@pose.left} chest={Point { x: -@chest.x, y: @chest.y }} stance={act.stance}/>
    </g>
    <Arm half={@pose.right} chest={@chest} stance={act.stance}/>
    if act.reach > 0.7 {
      <path
        class="smack"
        transform="scale({if act.is_right { 1 } else { -1 }} 1)"
        d="M84-74l16-9M86-58h20M81-42l15 11"
      />
    }
  </g>
}

// A limb is a thick line, drawn over a thicker one that makes its outline.
view Limb(path: Str) {
  <path class="limb-outline" d={path}/>
  <path class="limb" d={path}/>
}

view Leg(half: Half) {
  live knee = half.knee

  <g class="leg"><Limb path="M12-92Q{@knee.x + 4.0} {@knee.y - 22.0} {@knee.x} {@knee.y}"/></g>
  <g transform="translate({@knee.x} {@knee.y}) rotate({half.boot_angle})">
    <path class="boot" d="M-14 0H14L12 33Q33 35 33 52H-13Z"/>
    <rect class="boot" x="-16" y="-3" width="32" height="9" rx="3"/>
    <path class="sole" d="M-14 52H34V57H4V54H-2V57H-14Z"/>
    <path class="shine" d="M-6 14V34"/>
  </g>
}

view Torso(chest: Point) {
  <g transform="matrix(1 0 {chest.x / -58.0} {(chest.y + 84.0) / -58.0} 0 -84)">
    <path class="shirt" d="M-26-10L-25-52Q-22-66 0-66T25-52L26-10Z"/>
    <path class="dungarees" d="M-27-24H-16V-62h7v16H9v-16h7V-24H27V-6Q0 12-27-6Z"/>
    <path d="M-7-34H7v6q-7 6-14 0Z" fill="none" stroke-width="2"/>
  </g>
}

view Arm(half: Half, chest: Point, stance: Stance) {
  live hand = half.hand

  <g class="arm">
    <Limb path="M{chest.x + 23.0} {chest.y + 3.0}Q{half.elbow.x} {half.elbow.y} {@hand.x} {@hand.y}"/>
    <g transform="translate({@hand.x} {@hand.y})"><Hand stance={stance}/></g>
  </g>
}

view Hand(stance: Stance) {
  match stance {
    :gesturing(:agree) => {
      <path class="skin" d="M-11 8V-6Q-18-22-9-22Q-3-21 0-9H9Q15-8 15 2T8 13H-6Z"/>
      <path d="M14-2H5M14 5H5" stroke-width="2"/>
    }
    :shrugging => <ellipse class="skin" cx="3" rx="14" ry="7"/>
    else => <circle class="skin" r="10"/>
  }
}

view Head(who: Who) {
  match who {
    :you => {
      <circle class="skin" r="27"/>
      <path class="boot" d="M-23-22Q-20-44 0-44T23-22Z"/>
      <path class="boot" d="M-23-25H23L37-15Q0-22-40-6Z"/>
    }
    :mabel => {
      <circle class="hair" cx="-5" cy="-37" r="12"/>
      <circle class="skin" r="27"/>
      <path class="hair" d="M-28 5Q-34-31 0-31T28 0Q20-16 5-20Q-18-18-28 5Z"/>
      <circle class="lens" cx="-7" cy="-1" r="8.5"/>
      <circle class="lens" cx="12" cy="-1" r="8.5"/>
    }
  }
}

// The eyes are drawn as strokes, so that one path can hold them and their brows.
table eyes(stance: Stance) -> Str {
  :pleased                       => "M-10 0q4-7 8 0M8 0q4-7 8 0"
  :startled                      => "M-6-4v5M12-4v5M-11-11q5-5 9-2M8-13q5-3 9 2"
  :shrugging or :gesturing(:ask) => "M-6-2v3M12-3v4M-11-7h9M8-11q5-5 10 0"
  :gesturing(:object)            => "M-6-1v3M12-1v3M-11-10l9 4M8-6l9-4"
  else                           => "M-6-3v4M12-3v4"
}

view Face(stance: Stance) {
  <circle class="cheek" cx="-14" cy="8" r="5"/>
  <circle class="cheek" cx="19" cy="7" r="4"/>
  <path d={eyes(stance)} fill="none" stroke-width="3.5"/>
  match stance {
    :standing => <path d="M-4 11q7 7 14 0" fill="none"/>
    :shrugging => <path d="M-6 15q4-6 8-2t9-2" fill="none"/>
    :gesturing(:object) => <path d="M-4 15q7-6 14 0" fill="none"/>
    :gesturing(:ask) | :startled => <ellipse class="sole" cx="3" cy="13" rx="3.5" ry="4.5"/>
    else => <path d="M-7 9H13Q11 20 3 20T-7 9Z" fill="white" stroke-width="2.5"/>
  }
}
