// A picture of a planned drive from the driver's seat, with what to watch for on a warning sign.
import ../rules/conditions { Condition }
import ../rules/plans { Plan }
import ./condition_icon { ConditionIcon }

pub view Windshield(plan: Plan, sign: Condition) {
  live road = plan.of_kind(:road)[0]

  <div
    class="windshield"
    class.at-night={plan.conditions.has(:darkness)}
    class.snowy={plan.conditions.has(:snow)}
    aria-hidden="true"
  >
    // The origin is where the road meets the horizon, so scaling a thing moves it into the
    // distance.
    <svg viewBox="-240 -75 480 150" preserveAspectRatio="xMidYMid slice">
      <rect class="sky" x="-240" y="-75" width="480" height="75"/>
      <circle class="orb" cx="-20" cy="-45" r="13"/>
      <g class="land">
        <rect class="ground" x="-240" y="0" width="480" height="75"/>
        <Pavement road={@road}/>
        for size in [0.3, 0.55, 1.0] key size.bits() {
          <g transform="scale({size})"><Roadside road={@road}/></g>
          <g transform="scale({-size} {size})"><Roadside road={@road}/></g>
          if plan.conditions.has(:heavy_traffic) { <g transform="scale({size})"><CarAhead/></g> }
        }
      </g>
      <path class="beams" d="M-75 75L-22 20H22L75 75z"/>
      <Weather weather={plan.of_kind(:weather)[0]}/>
    </svg>
    <span class="post"></span>
    <span class="diamond"><ConditionIcon condition={sign}/></span>
  </div>
}

view Pavement(road: Condition) {
  if road == :parking_lot {
    <path class="asphalt" d="M-240 75V30L-90 8H90L240 30V75z"/>
    <path class="paint" d="M-130 20h95m70 0h95M-190 36h135m110 0h135M-240 62h150m180 0h150"/>
  } else if road is :highway | :main_roads {
    <path class="asphalt" d="M-260 75L-5 0H5L260 75z"/>
    <path class="paint" stroke-dasharray="12 9" d="M-85 75L-2 2M85 75L2 2"/>
  } else {
    <path class="asphalt" d="M-150 75L-3 0H3L150 75z"/>
    <path class="paint" stroke-dasharray="12 9" d="M0 75V2"/>
  }
}

view Roadside(road: Condition) {
  match road {
    :side_streets => <g>
      <path fill="#f7ecd9" d="M160 28v-44h66v44z"/>
      <path fill="#c4573f" d="M152-16l41-28l41 28zM170 28V2h14v26z"/>
      <path fill="#7fb2d1" d="M196-4h20v16h-20z"/>
    </g>
    :main_roads => <g>
      <path fill="#e6d3b3" d="M155 26v-60h80v60z"/>
      <path fill="#c4573f" d="M150-6l5-14h80l5 14z"/>
      <path fill="#7fb2d1" d="M163 0h40v18h-40zM211 0h16v26h-16z"/>
    </g>
    :downtown => <g>
      <path fill="#8791a6" d="M150 30V-110h90V30z"/>
      <path
        stroke="#e9eef5"
        stroke-width="14"
        stroke-dasharray="12 9"
        d="M170 15V-100M195 15V-100M220 15V-100"
      />
    </g>
    :highway => <path fill="none" stroke="#6d7580" stroke-width="4" d="M190 42V-52q0-10-12-10h-34"/>
    else => <g>
      <path fill="#6b4a2f" d="M191 18v-26h8v26z"/>
      <circle fill="#2f7d52" cx="195" cy="-26" r="26"/>
    </g>
  }
}

view CarAhead() {
  <path fill="#4f86c6" d="M14 58V38l7-16h34l7 16v20h-8v-4H22v4z"/>
  <path fill="#22334a" d="M20 37l4-11h28l4 11z"/>
  <path fill="#ff5a47" d="M16 42h9v5h-9zM51 42h9v5h-9z"/>
}

view Weather(weather: Condition) {
  if weather != :dry {
    <rect
      fill="#b9c0c7"
      opacity={if weather == :fog { "0.7" } else { "0.25" }}
      x="-240"
      y="-75"
      width="480"
      height="150"
    />
  }
  for i in 0..70 {
    // Stepping by primes scatters the drops without any randomness.
    (x, y) = (i * 131 % 480 - 240, i * 47 % 150 - 75)
    if weather == :rain {
      <line class="drop" x1={x} y1={y} x2={x - 3} y2={y + 11}/>
    }
    if weather == :snow { <circle fill="white" cx={x} cy={y} r="1.8"/> }
  }
}
