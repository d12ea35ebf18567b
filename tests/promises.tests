// Works out which frames the rule on the preview's recovery in NOTES.md promises it, and checks
// them as they're exposed.

import ../sensor { Frame, Label, Settings }
import ./buses { Sent }

pub data Promises {
  preview: Settings? = none,
  frames: Map<Int, Settings> = Map(),

  // These count the gaps in a row that had no request outstanding and no change of preview. One
  // needs clean gaps. The other also takes those that are short of room, or whose focus is refused.
  clean_gaps: Size = 0,
  gaps_punctual_but_for_focus: Size = 0,

  // The last gap that was served, and the last one that its writes may have taken room from.
  last_gap: Int = -1,
  spilled_into: Int = -1,
}

pub fn Promises.set_preview(edit self, preview: Settings?) {
  @preview = preview
  @restart_counts()
}

fn Promises.restart_counts(edit self) {
  @clean_gaps = 0
  @gaps_punctual_but_for_focus = 0
}

// Counts a gap that was served.
pub fn Promises.note_gap(edit self, frame: Frame, writes: [Sent], has_requests: Bool) {
  if frame != @last_gap + 1 { @restart_counts() }
  faulty = writes.filter(sent => sent.answer != :landed(frame))
  is_clean = frame > @spilled_into and faulty.is_empty()
  is_only_focus = faulty.all(sent => sent.answer == :refused and sent.write is :focus(_))
  @clean_gaps = if is_clean { @clean_gaps + 1 } else { 0 }
  @gaps_punctual_but_for_focus = if is_only_focus { @gaps_punctual_but_for_focus + 1 } else { 0 }
  if has_requests { @restart_counts() }

  has_recovered = @clean_gaps >= 3 or @gaps_punctual_but_for_focus >= 6
  if has_recovered and @preview is some(settings) { @frames[frame + 1] = settings }

  @last_gap = frame
  @spilled_into = match writes.last()?.answer {
    none => frame
    some(:landed(landed)) => landed
    some(:refused) => Int.max_value()
  }
}

pub fn Promises.expect_kept(self, image: Label) {
  if @frames.get(image.frame) is some(settings) {
    expect image.exposure == settings.exposure and image.gain == settings.gain
  }
}
