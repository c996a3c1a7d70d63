import ../rules/crew { DancerId }

const hues = [305, 5, 142, 275, 48, 190, 330, 222, 26, 85, 168]

fn hue(dancer: DancerId) -> Int { hues[Int(dancer).floor_mod(hues.size)] }

pub type Pose = standing | dancing | slumped

// A pantsula dancer in a bucket hat and canvas sneakers. With no dancer, it's a chalk outline.
pub view Figure(dancer: DancerId?, pose: Pose = :standing) {
  <svg
    class="figure pose-{pose.name}"
    class.outline={dancer is none}
    viewBox="0 0 40 60"
    aria-hidden="true"
    style.color="hsl({dancer.map(hue) else 0} 72% 52%)"
  >
    <g class="leg left">
      <path class="trousers" d="M13.5 34h7l-3 19h-5.5z"/>
      <path class="shoe" d="M12 53h5.5v5h-10q0-3 4.5-3z"/>
    </g>
    <g class="leg right">
      <path class="trousers" d="M26.5 34h-7l3 19h5.5z"/>
      <path class="shoe" d="M28 53h-5.5v5h10q0-3-4.5-3z"/>
    </g>
    <g class="body">
      <path class="arm left" d="M13.5 22l-6 6.5 4 5.5"/>
      <path class="arm right" d="M26.5 22l6 6.5-4 5.5"/>
      <path class="shirt" d="M15 18.5h10l5.5 5-3 3-1-1V36h-13V25.5l-1 1-3-3z"/>
      <g class="head">
        <circle class="face" cx="20" cy="13" r="5.5"/>
        <path class="hat" d="M15.5 3h9l1.5 5.5 3 3.5H11l3-3.5z"/>
      </g>
    </g>
  </svg>
}
