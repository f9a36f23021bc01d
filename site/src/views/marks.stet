// The small marks that stand for a rating or a change, wherever one is shown.
import ../desk
import ../words

// Its color goes by how far up the scale the rating is.
pub view RatingBadge(rating: Int, ...span) {
  live tenth = (rating - desk.scale.lowest) * 10 / desk.scale.span()

  <span
    class="rating"
    class.elite={@tenth >= 8}
    class.good={@tenth == 7}
    class.fair={@tenth == 6}
    ...
  >
    "{rating}"
  </span>
}

pub view ChangeMark(change: Int) {
  <span class="change" class.up={change > 0} class.down={change < 0}>{words.signed(change)}</span>
}
