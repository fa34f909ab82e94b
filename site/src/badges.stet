// The small marks that say how a day or a stretch stands.
import ../../src/reports { Stretch }
import ./facts
import ./facts { Verdict }

pub view StatusBadge(stretch: Stretch) {
  status = facts.status(stretch)

  <span class="badge {status.tone}">{status.label}</span>
  if not stretch.is_wrong { " " <span class="badge">"No longer wrong"</span> }
}

pub view VerdictMark(verdict: Verdict) {
  <span class="status {verdict.tone}">{verdict.label}</span>
}
