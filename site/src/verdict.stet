import icons { Icon }
import ./advice
import ./state
import ./words

pub view Verdict() {
  live verdict = words.verdict(state.night)
  live is_found = advice.advise(state.night) is :listen(_)

  <div class="verdict" class.found={@is_found} role="status" tabindex="0">
    if @is_found { <Icon name={icons.ear}/> } else { <Icon name={icons.footprints}/> }
    <div>
      <h2>{@verdict.headline}</h2>
      <p>{@verdict.detail}</p>
      for warning in words.warnings(state.night) { <p class="banner-warning">{warning}</p> }
    </div>
  </div>
}
