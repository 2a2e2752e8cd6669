// The medal and the confetti that are drawn over the dunes when a round is won.
import ./medals { Medal }
import ./teams { team }

pub view Ceremony(medal: Medal, crossings: Int) {
  <g aria-hidden="true">
    for i in 0..60 {
      <rect
        class="confetti"
        x={i * 283 % 1100}
        y="-24"
        width="9"
        height="15"
        fill={if i % 5 == 4 { medal.color } else { team(i % 5).color }}
        style.animation-delay="{600 + i * i * 53 % 1900}ms"
      />
    }
    <g transform="translate(935 400)">
      <g class="medal">
        <path fill="#3d4fc0" d="M -110 -410 h 56 L 22 -90 h -44 Z"/>
        <path fill="#bd3524" d="M 110 -410 h -56 L -22 -90 h 44 Z"/>
        <circle class="disc" r="108" fill={medal.color}/>
        <circle class="beading" r="93"/>
        <text y="-44">{medal.title}</text>
        <text class="count" y="30">"{crossings}"</text>
        <text y="58">
          if crossings == 1 { "crossing" } else { "crossings" }
        </text>
      </g>
    </g>
  </g>
}
