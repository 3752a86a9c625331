// The three postage stamps that a message can earn.
import ../rules/album { StampSet }
import ../rules/prospects { Obstacle, Outlook, Prospect }
import ../rules/verdict { Stamp }

pub table title(stamp: Stamp) -> Str {
  :delivered   => "Delivered"
  :monday_word => "Monday word"
  :secret_word => "Her eyes only"
}

// An envelope, a crescent moon for the moon's day, and a key.
table emblem(stamp: Stamp) -> Literal {
  :delivered   => "M18 25h28v20H18zM18 25l14 12 14-12"
  :monday_word => "M35 21a14 14 0 1 0 11 18 12 12 0 0 1-11-18z"
  :secret_word => "M32 20a7 7 0 1 0 .01 0zM32 34v17m0-2h7m-7-6h5"
}

// The stamps of an unfinished sheet leave room for its outlook, which may still be on its way.
pub view Stamps(
  earned: [Stamp],
  wanted: Str,
  is_unfinished: Bool = false,
  outlook: Outlook? = none,
) {
  <ul class="stamps" class.unfinished={is_unfinished}>
    for stamp in Stamp.all {
      prospect = if is_unfinished { outlook.map(found => found.of(stamp)) } else { none }
      <li class={stamp.name} class.earned={earned.has(stamp)}>
        <Picture stamp={stamp} label={if earned.has(stamp) { "Earned" } else { "Not earned yet" }}/>
        <strong>{title(stamp)}</strong>
        if is_unfinished { <ProspectLabel prospect={prospect}/> }
        <small>
          if prospect is some(:ruled_out(obstacle)) {
            {explain(obstacle, wanted)}
          } else {
            {task_for(stamp, wanted)}
          }
        </small>
      </li>
    }
  </ul>
}

view ProspectLabel(prospect: read Prospect?) {
  match prospect {
    some(:possible(_)) => <span class="prospect possible">"Still possible"</span>
    some(:ruled_out(_)) => <span class="prospect ruled-out">"Ruled out"</span>
    some(:unknown) => <span class="prospect">"Can’t tell"</span>
    none => <span class="prospect pending">"Checking…"</span>
  }
}

pub fn explain(obstacle: Obstacle, wanted: Str) -> Text {
  match obstacle {
    :unreadable(:writer) => "You couldn’t read the month"
    :unreadable(:traveler) => "She couldn’t read the month"
    :no_monday_word => "No listed word fits the Monday letters"
    :written_out => "{wanted} is written out"
    :no_hiding_place => "No Monday is left that could split {wanted}"
    :no_way => "No way to finish the month earns it"
  }
}

// Gives the stamps' names, as in "Monday word and Her eyes only".
pub fn names_of(stamps: [Stamp]) -> Text {
  names = stamps.map(stamp => Text(title(stamp)))
  if names.size < 2 { return names.join("") }
  "{names[..names.size - 1].join(", ")} and {names[names.size - 1]}"
}

pub view SmallStamps(earned: StampSet) {
  <span class="small-stamps">
    for stamp in Stamp.all if earned.has(stamp) {
      <span class="earned {stamp.name}"><Picture stamp={stamp} label={title(stamp)}/></span>
    }
  </span>
}

fn task_for(stamp: Stamp, wanted: Str) -> Text {
  match stamp {
    :delivered => "You both read the whole month"
    :monday_word => "The skipped letters spell a word"
    :secret_word => "She reads {wanted}, but you never wrote it"
  }
}

view Picture(stamp: Stamp, label: Str) {
  <svg viewBox="0 0 64 72" role="img" aria-label={label}>
    <rect class="face" x="4" y="4" width="56" height="64"/>
    <rect class="perforations" x="4" y="4" width="56" height="64"/>
    <path class="engraving" d="M11 11h42v50H11z" stroke-width="1"/>
    <path class="engraving" d={emblem(stamp)} stroke-width="2.5"/>
  </svg>
}
