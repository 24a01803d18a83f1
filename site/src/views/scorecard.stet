import icons { Icon }
import ../casebook
import ../rules/stars { Star }

pub view Scorecard() {
  live earned = casebook.stars

  <ul class="stars" aria-label="{@earned.size} of {Star.all.size} stars">
    for star in Star.all {
      <li class.is-earned={@earned.has(star)}>
        <Icon name={icons.star}/>
        if @earned.has(star) { {star.title} } else { <s>{star.title}</s> }
      </li>
    }
  </ul>
}
