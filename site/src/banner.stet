import icons { Icon }
import ./advice
import ./state
import ./verdict { verdict_of }

pub view Banner() {
  live given = verdict_of(state.night)
  live is_found = advice.advise(state.night) is :listen(_)

  <div class="banner" class.found={@is_found} role="status" tabindex="0">
    if @is_found { <Icon name={icons.ear}/> } else { <Icon name={icons.footprints}/> }
    <div>
      <h2>{@given.headline}</h2>
      <p>{@given.detail}</p>
      for warning in verdict.warnings(state.night) { <p class="banner-warning">{warning}</p> }
    </div>
  </div>
}
