// Tells someone what their edit would do, while they're still typing it.
import locale
import ../../share/days
import ../../src/previews { Effect, Proposal }
import ../../src/state { Pair, RateId }

pub view OfficialEffect(rate: RateId, proposal: Proposal) {
  live effect = Server.previews.official(rate, proposal)

  <EffectNote effect={@effect else none}/>
  <small class="muted">"A day counts once for each calculator that uses this rate."</small>
}

pub view InstalledEffect(pair: Pair, proposal: Proposal) {
  live effect = Server.previews.installed(pair, proposal)

  <EffectNote effect={@effect else none} may_hold={true}/>
}

// It's always drawn, so that the buttons under it don't jump as the answer comes.
view EffectNote(effect: Effect?, may_hold: Bool = false) {
  is_serious = effect is some(it) and (it.held > 0 or it.reopened > 0 or it.become_wrong > 0)

  <p class="alert effect" class.warning={is_serious} role="status">
    if effect is some(known) {
      "{sentence(known)}"
      if may_hold and known.held == 0 { " It holds no days." }
    } else {
      "What this does to past days will be shown here."
    }
  </p>
}

fn sentence(effect: Effect) -> Text {
  var parts = List<Text>()
  if effect.held > 0 {
    parts.push("holds {days.show_count(effect.held)} for review")
  }

  if effect.reopened > 0 {
    parts.push("reopens {effect.reopened.with_noun("reviewed day", "reviewed days")}")
  }

  if effect.become_wrong > 0 {
    parts.push("makes {days.show_count(effect.become_wrong)} wrong")
  }

  if effect.become_right > 0 {
    parts.push("clears {effect.become_right.with_noun("wrong day", "wrong days")}")
  }

  if parts.is_empty() { return "This makes no more days wrong, and reopens none." }
  "This {locale.list(parts)}."
}
