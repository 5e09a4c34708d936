import icons { Icon }
import widgets/toasts

import ../desk
import ../drafts
import ../rules/seals { Reason, Seal, SealStep }
import ./paper { Part }

pub view SealList() {
  <Part title="Seals">
    <ul tabindex="-1">
      for seal in desk.form.seals key seal.name { <SealRow seal={seal}/> }
    </ul>
    <NewSeal/>
  </Part>
}

// A tab that has been asleep may still show this list once another has started the walk.
fn write(name: Str, step: SealStep) -> ignorable Bool {
  is_taken = desk.write(:seal(name, step))
  if not is_taken and desk.form.stage is :walking {
    toasts.show(
      "That wasn't written down, as seals can't be changed during the walk.",
      kind: :error,
    )
  }

  is_taken
}

view SealRow(seal: Seal) {
  fn tick(step: SealStep) { write(seal.name, step) }

  <li class.in-place={seal.is_in_place()}>
    <span class="typed">{seal.name}</span>
    // Unticking this would be a way round the rule, so the only way on is Removed.
    <label>
      <input
        type="checkbox"
        aria-label="{seal.name} fitted"
        checked={seal.is_in_place()}
        disabled={seal.is_in_place()}
        on.change={tick(:fit)}
      />
      <span class="caption">"Fitted"</span>
    </label>
    if seal.was_fitted() {
      <label>
        <input
          type="checkbox"
          aria-label="{seal.name} removed"
          checked={not seal.is_in_place()}
          on.change={tick(if checked { :remove } else { :fit })}
        />
        <span class="caption">"Removed"</span>
      </label>
    } else if seal.can_be_dropped(desk.form.log.latest_number()) {
      <button class="ghost icon" aria-label="Drop {seal.name}" on.click={tick(:drop)}>
        <Icon name={icons.x}/>
      </button>
    }
    if desk.form.stage is :sealing and not seal.is_in_place() {
      <div class="choices">
        <span class="caption">"Or left open"</span>
        for reason in Reason.all {
          <button
            aria-label="{seal.name} left open: {reason.label}"
            aria-pressed={seal.why_open(desk.form.log.latest_number()) == reason}
            on.click={tick(:leave_open(reason))}
          >
            {reason.label}
          </button>
        }
      </div>
    }
  </li>
}

view NewSeal() {
  live is_listed = desk.form.seals.any(seal => seal.name == drafts.seal.trim())

  <form on.submit={if write(drafts.seal.trim(), :plan) { drafts.set_seal("") }}>
    <input
      aria-label="New seal"
      placeholder="Another opening"
      autocomplete="off"
      value={drafts.seal}
      on.input={drafts.set_seal(value)}
    />
    <button disabled={drafts.seal.is_blank() or @is_listed}>"Add seal"</button>
    if @is_listed {
      <p class="hint">"That one's listed. Give each seal its own name."</p>
    }
  </form>
}
