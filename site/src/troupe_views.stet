// How a troupe is shown, on whichever screen.
import icons { Icon }
import ../../src/board { BoardTroupe }
import ../../src/model { Kind }

pub view Emblem(kind: Kind) {
  <span class="emblem {kind.name}" role="img" aria-label={kind.label}>
    match kind {
      :musicians => <Icon name={icons.drum}/>
      :performers => <Icon name={icons.drama}/>
      :sedan_chair => <Icon name={icons.crown}/>
    }
  </span>
}

pub view Flags(troupe: BoardTroupe) {
  if troupe.is_withdrawn {
    <span class="badge">"Withdrawn"</span>
  } else if troupe.progress.is_performing_rites {
    <span class="badge rites"><Icon name={icons.flame}/>"Rites"</span>
  }
  if troupe.hold is not none {
    <span class="badge warning"><Icon name={icons.hand}/>"Held"</span>
  }
}
