import icons { Icon }
import ../rules/weights { Criterion }

// It has the color of its criterion's part of each bar, so it's their legend too.
pub view CriterionIcon(criterion: Criterion) {
  <span class="criterion-{criterion.name}">
    match criterion {
      :price => <Icon name={icons.pound_sterling}/>
      :cleaning => <Icon name={icons.sparkles}/>
      :fleet => <Icon name={icons.leaf}/>
      :jobs => <Icon name={icons.users}/>
      :own_1 => <Icon name={icons.star}/>
      :own_2 => <Icon name={icons.diamond}/>
      :own_3 => <Icon name={icons.triangle}/>
      :own_4 => <Icon name={icons.flag}/>
      :own_5 => <Icon name={icons.circle}/>
      :own_6 => <Icon name={icons.square}/>
    }
  </span>
}
