// The words and figures beside the jar.
import icons { Icon }
import ./kitchen
import ./mood
import ./notebook { Deed }

pub view Condition() {
  live now = mood.of(kitchen.starter)
  live height = if kitchen.starter.is_being_fed() {
    "–"
  } else {
    "{kitchen.starter.rise().to_fixed(1)}×"
  }

  <section class="condition" aria-label="Condition">
    <div role="status"><h2>{@now.title}</h2><p>{@now.advice}</p></div>
    <dl class="figures">
      <Figure label="Since fed" value={mood.time_text(kitchen.starter.culture.hours)}/>
      <Figure label="Height" value={@height}/>
      <Figure label="Pockets" value="{kitchen.starter.gas.pocket_count()}"/>
      <Figure label="Gluten" value="{(kitchen.starter.culture.gluten() * 100.0).to_fixed(0)}%"/>
    </dl>
  </section>
}

pub view GasCount() {
  live dissolved = kitchen.starter.gas.dissolved
  live trapped = kitchen.starter.gas.trapped()
  live escaped = kitchen.starter.gas.escaped

  <section class="gas" aria-label="Gas">
    <h2>"Gas made"<span>"{kitchen.starter.gas.made.with_commas()} units"</span></h2>
    <div class="bar" aria-hidden="true">
      <span class="dissolved" style.flex-grow="{@dissolved}"></span>
      <span class="trapped" style.flex-grow="{@trapped}"></span>
      <span class="escaped" style.flex-grow="{@escaped}"></span>
    </div>
    <dl class="figures">
      <Figure class="dissolved" label="Dissolved" value={@dissolved.with_commas()}/>
      <Figure class="trapped" label="Trapped" value={@trapped.with_commas()}/>
      <Figure class="escaped" label="Escaped" value={@escaped.with_commas()}/>
    </dl>
  </section>
}

pub view Mischief() {
  <section class="mischief" aria-label="Mischief">
    <h2>"Mischief"<span>"{kitchen.mischief.done.size} of {Deed.all.size}"</span></h2>
    <ul>
      for deed in Deed.all {
        is_done = kitchen.mischief.done.has(deed)
        <li class.done={is_done}>
          <Icon name={if is_done { icons.circle_check } else { icons.circle }}/>
          <span class="deed">{deed.label}</span>
          if is_done { <span class="sr-only">"Done"</span> }
        </li>
      }
    </ul>
  </section>
}

pub view Figure(label: Str, value: Str, ...div) {
  <div ...><dt class="caption">{label}</dt><dd>{value}</dd></div>
}
