import icons { Icon }
import ../checksum { Method }
import ../layout { Layout }
import ../mistakes { Mistake }
import ../workshop

// Each check character, with what it would catch in the present alphabet and length.
pub view Checks() {
  <div class="checks" role="radiogroup" aria-label="Check character">
    <CheckChoice check={none}/>
    for method in Method.all { <CheckChoice check={method}/> }
  </div>
}

view CheckChoice(check: Method?) {
  live layout = Layout { ..workshop.design.layout, check }
  live catches_slips = Mistake.slip.is_always_caught(@layout)
  live catches_swaps = Mistake.swap.is_always_caught(@layout)

  <label>
    <input
      type="radio"
      name="check"
      value={check?.name else "none"}
      checked={workshop.design.layout.check == check}
      on.change={choose(check)}
    />
    <span class="name">{check?.title else "None"}</span>
    <Promise is_kept={@catches_slips} mistake="slips"/>
    <Promise is_kept={@catches_swaps} mistake="swaps"/>
  </label>
}

view Promise(is_kept: Bool, mistake: Str) {
  <span class="promise" class.is-kept={is_kept}>
    <Icon name={if is_kept { icons.check } else { icons.x }}/>
    <span class="sr-only">
      {if is_kept { " catches all " } else { " may miss " }}
    </span>
    {mistake}
  </span>
}

fn choose(check: Method?) { workshop.change_layout(it => it.check = check) }
