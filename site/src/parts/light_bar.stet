import ../rules/legs { Leg }

// A drive from start to end, colored by its light.
pub view LightBar(legs: List<Leg>) {
  <span class="light-bar" aria-hidden="true">
    for i, leg in legs key i {
      <span class.dark-leg={leg.is_dark} style.flex-grow="{leg.minutes}"></span>
    }
  </span>
}
