// Shows where the snow is.
import ./census { Census, Place }
import ./globe { flake_count }

pub view Tally(census: Census) {
  <section class="tally">
    <h2>"Where the {flake_count.with_commas()} flakes are"</h2>
    <div class="bar" aria-hidden="true">
      for place in Place.all {
        <span
          class="at-{place.name}"
          style.width="{100.0 * F64(census.count(place)) / F64(flake_count)}%"
        ></span>
      }
    </div>
    <dl>
      for place in Place.all {
        <div class="at-{place.name}">
          <dt>{place.label}</dt><dd>{census.count(place).with_commas()}</dd>
        </div>
      }
    </dl>
  </section>
}
