// The three postage stamps that a message can earn.
import ../rules/album { StampSet }
import ../rules/verdict { Stamp }

table title(stamp: Stamp) -> Str {
  :delivered   => "Delivered"
  :monday_word => "Monday word"
  :secret_word => "Her eyes only"
}

// An envelope, a crescent moon for the moon's day, and a key.
table emblem(stamp: Stamp) -> Literal {
  :delivered   => "M18 25h28v20H18zM18 25l14 12 14-12"
  :monday_word => "M35 21a14 14 0 1 0 11 18 12 12 0 0 1-11-18z"
  :secret_word => "M32 20a7 7 0 1 0 .01 0zM32 34v17m0-2h7m-7-6h5"
}

pub view Stamps(earned: [Stamp], wanted: Str) {
  <ul class="stamps">
    for stamp in Stamp.all {
      <li class={stamp.name} class.earned={earned.has(stamp)}>
        <Picture stamp={stamp} label={if earned.has(stamp) { "Earned" } else { "Not earned yet" }}/>
        <strong>{title(stamp)}</strong>
        <small>{task_for(stamp, wanted)}</small>
      </li>
    }
  </ul>
}

pub view SmallStamps(earned: StampSet) {
  <span class="small-stamps">
    for stamp in Stamp.all if earned.has(stamp) {
      <span class="earned {stamp.name}"><Picture stamp={stamp} label={title(stamp)}/></span>
    }
  </span>
}

fn task_for(stamp: Stamp, wanted: Str) -> Text {
  match stamp {
    :delivered => "You both read the whole month"
    :monday_word => "The skipped letters spell a word"
    :secret_word => "She reads {wanted}, but you never wrote it"
  }
}

view Picture(stamp: Stamp, label: Str) {
  <svg viewBox="0 0 64 72" role="img" aria-label={label}>
    <rect class="face" x="4" y="4" width="56" height="64"/>
    <rect class="perforations" x="4" y="4" width="56" height="64"/>
    <path class="engraving" d="M11 11h42v50H11z" stroke-width="1"/>
    <path class="engraving" d={emblem(stamp)} stroke-width="2.5"/>
  </svg>
}
