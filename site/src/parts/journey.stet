// The road to the license, with the car as far along it as the learner is.

pub view Journey(percent: Int, children: view()) {
  <div class="journey">
    <Landscape/>
    <div class="sky">children()</div>
    <div
      class="road"
      role="progressbar"
      aria-label="The way to the license"
      aria-valuenow={percent}
    >
      <div class="course">
        for mark in [25, 50, 75, 100] {
          <span class="milepost" class.passed={percent >= mark} style.left="{mark}%">
            if mark == 100 { "License" } else { "{mark}%" }
          </span>
        }
        <div class="traveled" style.width="{percent}%"><Car/></div>
      </div>
    </div>
  </div>
}

view Landscape() {
  <span class="sun"></span>
  <svg class="stars" viewBox="0 0 240 110" aria-hidden="true">
    <path d="M190 22a19 19 0 1 0 20 27a16 16 0 0 1-20-27z"/>
    for (x, y) in [(20, 24), (64, 58), (98, 18), (134, 46), (150, 88), (226, 14), (220, 84)] key x {
      <circle cx={x} cy={y} r="1.4"/>
    }
  </svg>
  <svg class="hills" viewBox="0 0 1200 100" preserveAspectRatio="none" aria-hidden="true">
    <path fill="#43876f" d="M0 50Q150-5 330 38T680 34T960 30T1200 20V100H0z"/>
    <path fill="#1d6a4d" d="M0 68Q180 40 400 68T820 62T1200 62V100H0z"/>
  </svg>
}

view Car() {
  <svg class="car" viewBox="0 0 84 44" aria-hidden="true">
    <rect x="31" width="13" height="11" rx="2" fill="#fff"/>
    <path d="M35.5 2v6h5" fill="none" stroke="#d7362b" stroke-width="2"/>
    <path
      fill="#ffcb2e"
      d="M2 34V26q0-4 6-5l8-8q2-2 6-2h26q4 0 7 3l8 8l14 2q5 1 5 6v4q0 3-3 3H5q-3 0-3-3z"
    />
    <path fill="#27405a" d="M15 22l6-7h13v7zM38 15h11l7 7H38z"/>
    for x in [19, 64] {
      <circle cx={x} cy="36" r="5.5" fill="#d9dbe0" stroke="#15171b" stroke-width="4"/>
    }
  </svg>
}
