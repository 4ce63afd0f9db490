// How the five positions are shown and chosen.
import icons { Icon }
import messages { translate }
import ../../share/scale { Position }

pub fn position_name(position: Position) -> Text {
  match position {
    :strongly_disagree => translate("Strongly disagree")
    :disagree => translate("Disagree")
    :neutral => translate("Neutral")
    :agree => translate("Agree")
    :strongly_agree => translate("Strongly agree")
  }
}

view PositionIcon(position: Position) {
  match position {
    :strongly_disagree => <Icon name={icons.chevrons_down}/>
    :disagree => <Icon name={icons.chevron_down}/>
    :neutral => <Icon name={icons.minus}/>
    :agree => <Icon name={icons.chevron_up}/>
    :strongly_agree => <Icon name={icons.chevrons_up}/>
  }
}

// None is a statement that wasn't answered.
pub view PositionBadge(position: Position?) {
  if position is some(chosen) {
    <span class="badge position tone-{chosen.name}">
      <PositionIcon position={chosen}/>
      {position_name(chosen)}
    </span>
  } else {
    <span class="badge position unanswered">{translate("No answer")}</span>
  }
}

pub view DoubleBadge() {
  <span class="badge double">{translate("Counts double")}</span>
}

// Goes around a `Choice` for each position.
pub view Scale(children: view()) {
  <fieldset class="scale">
    <legend class="sr-only">{translate("Your position")}</legend>
    children()
  </fieldset>
}

// `children` is the position's radio button.
pub view Choice(position: Position, children: view()) {
  <label class="choice tone-{position.name}">
    children()
    <PositionIcon position={position}/>
    <span>{position_name(position)}</span>
  </label>
}
