// The time machine, which is one large button. It does nothing except skip Mondays.
import ../focus

pub view Machine(edit is_running: Bool) {
  <button
    class="plain machine"
    on.mousedown={focus.stay_put(event)}
    class.running={@is_running}
    on.click={@is_running = not @is_running}
  >
    <span class="label">
      if @is_running { "Bring back Mondays" } else { "See it her way" }
      <small aria-hidden="true">"Pull the lever"</small>
    </span>
    <svg viewBox="0 0 170 84" aria-hidden="true">
      <Steam/>
      <Gear x={62} y={33} radius={15}/>
      <Gear x={88} y={30} radius={9}/>
      <g class="lever">
        <path d="M128 62V18"/>
        <circle cx="128" cy="16" r="6.5"/>
      </g>
      <path class="brass" d="M23 38V22l-4-7h18l-4 7v16zM22 74v7h12v-7zM106 74v7h12v-7z"/>
      <rect class="cabinet" x="10" y="36" width="114" height="40" rx="7"/>
      <circle class="brass" cx="128" cy="62" r="7"/>
      <Dial/>
      <rect class="window" x="58" y="46" width="56" height="21" rx="3"/>
      <text x="86" y="62">"MON"</text>
      <path class="strike" d="M62 57h48"/>
    </svg>
  </button>
}

view Steam() {
  <circle class="puff" cx="28" cy="12" r="6"/>
  <circle class="puff later" cx="28" cy="12" r="6"/>
}

// The teeth are the dashes of a thick outline, one for each unit of its radius.
view Gear(x: Int, y: Int, radius: Int) {
  <g transform="translate({x} {y})">
    <g class="gear">
      <circle class="teeth" r={radius} pathLength={2 * radius}/>
      <circle class="wheel" r={radius - 1}/>
      <path class="spokes" d="M{4 - radius} 0H{radius - 4}M0 {4 - radius}V{radius - 4}"/>
    </g>
  </g>
}

view Dial() {
  <g transform="translate(34 56)">
    <circle class="window" r="14"/>
    <circle class="ticks" r="10" pathLength="7"/>
    <path class="needle" d="M0 2V-10"/>
  </g>
}
