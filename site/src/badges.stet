// The small marks that say how a day or a stretch stands.
import ../../src/reports { Report, Stretch }
import ./facts
import ./facts { Summary, Verdict }

pub view StatusBadge(stretch: Stretch) {
  status = facts.status(stretch)

  <span class="badge {status.tone}">{status.label}</span>
  if not stretch.is_wrong { " " <span class="badge after-text">"No longer wrong"</span> }
}

pub view VerdictMark(verdict: Verdict) {
  <span class="status {verdict.tone}">{verdict.label}</span>
}

// A link to a report, with how it stands today.
pub view PairName(report: Report, children: view()) {
  verdict = facts.verdict_today(report)

  <a href={facts.pair_link(report.pair)}>children()</a>
  <small class="detail {verdict.tone}">"{verdict.label} today"</small>
}

// How some reports stand today, taken together.
pub view TodayMark(summary: Summary) {
  if summary.wrong > 0 {
    <span class="status danger">"{summary.wrong} of {summary.in_use} wrong"</span>
  } else if summary.unofficial > 0 {
    <VerdictMark verdict={:unofficial}/>
  } else if summary.in_use > 0 {
    <span class="status success">"{summary.in_use} of {summary.in_use} right"</span>
  } else {
    <VerdictMark verdict={:unused}/>
  }
}
