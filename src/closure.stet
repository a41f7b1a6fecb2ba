// How an outline closes. Every command puts this one finding in its own words.
import ./deed { Deed, Parcel }
import ./outline { Outline }

// A boundary needn't close, so it has no gap over the tolerance.
pub type Verdict = within_tolerance | by_ratio | does_not_close

// How its last call helped an outline to close.
pub table Help | words: Str {
  overridden   | "with its last call overridden"
  unmeasured   | "by a last call that isn't fully measured"
}

pub data Closure { verdict: Verdict, help: Help? }

pub fn Closure.new(deed: Deed, parcel: Parcel, outline: Outline) -> Closure {
  claim (result.verdict == :does_not_close) == not outline.closes(deed)
  claim (result.verdict == :within_tolerance) == outline.ends_within(deed.tolerance)
  claim result.help == if outline.closes(deed) { last_call_help(parcel, outline) } else { none }

  if outline.fails_to_close(deed) { return Closure { verdict: :does_not_close, help: none } }
  Closure {
    verdict: if outline.has_gap(deed.tolerance) { :by_ratio } else { :within_tolerance },
    help: last_call_help(parcel, outline),
  }
}

// Any words that follow those which say that it closes.
pub fn Closure.remark(self) -> Text {
  if @help is some(help) { ", but {help.words}" } else { "" }
}

fn last_call_help(parcel: Parcel, outline: Outline) -> Help? {
  // Any override of the last call counts, except that it missed the beginning.
  claim if not outline.is_open {
    (result is some(:overridden)) == any each in outline.steps[outline.steps.size - 1].overrides {
      parcel.calls[parcel.calls.size - 1].target is not some(:beginning)
        or each.discrepancy is not :landmark(_, _)
    }
  }

  if outline.is_open { return none }
  call = parcel.calls.last() else panic("a parcel has a call")
  step = outline.steps.last() else panic("each call has a step")

  // Missing the beginning is just the gap, which the standard has allowed.
  is_to_beginning = call.target is some(:beginning)
  if step.overrides.any(each => not (is_to_beginning and each.discrepancy is :landmark(_, _))) {
    return :overridden
  }

  if call.is_measured() { none } else { :unmeasured }
}
