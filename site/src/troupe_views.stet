// How a troupe is shown, on whichever screen.
import icons { Icon }
import ../../src/model { Kind }

pub view Emblem(kind: Kind) {
  <span class="emblem {kind.name}" role="img" aria-label={kind.label}>
    match kind {
      :musicians => <Icon name={icons.drum}/>
      :performers => <Icon name={icons.drama}/>
      :sedan_chair => <Icon name={icons.crown}/>
    }
  </span>
}
