// What a member and a candidate each said about one statement.
import messages { translate }
import ../../share/closeness { Comparison }
import ./positions { DoubleBadge, PositionBadge }

pub view Sides(name: Text, comparison: Comparison) {
  live answer = comparison.answer

  <div class="row sides">
    if @answer.position is not none {
      <span>
        {translate("You")}
        <PositionBadge position={@answer.position}/>
        if @answer.is_double { <DoubleBadge/> }
      </span>
    }
    <span>{name}<PositionBadge position={comparison.reply?.position}/></span>
  </div>
  if comparison.reply is some(reply) {
    <blockquote class="prose">{reply.explanation}</blockquote>
  } else if @answer.position is not none {
    <p class="muted">
      {translate("They skipped this, which counts as the greatest possible distance.")}
    </p>
  }
}
