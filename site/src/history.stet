// The steps that Undo and Redo can retrace.
import extra/undo
import ./rules/study { Step, Study }

const max_steps = 200

pub type Direction = undo | redo

// A study as it was last seen, and the step that led to its group.
pub data Version { study: Study, made_by: Step }

// `last_step` led to the group that's open, which isn't among the versions.
pub type History { versions: undo.History<Version>, last_step: Step }

pub fn History.new() -> History {
  History { versions: undo.History<Version>.new(max_steps: max_steps), last_step: :replaced_group }
}

pub fn History.can_undo(self) -> Bool { @versions.can_undo() }

pub fn History.can_redo(self) -> Bool { @versions.can_redo() }

pub fn History.record(edit self, before: Study, step: Step) {
  @versions.record(Version { study: before, made_by: @last_step })
  @last_step = step
}

// Returns the study to show in place of `now`, or none if there's no step that way.
pub fn History.retrace(edit self, now: Study, direction: Direction) -> Study? {
  var version = Version { study: now, made_by: @last_step }
  has_moved = match direction {
    :undo => @versions.undo(edit version)
    :redo => @versions.redo(edit version)
  }

  if not has_moved { return none }

  // The step between two versions is the one that made the later. Undo leaves that version, and
  // Redo arrives at it.
  step = if direction == :undo { @last_step } else { version.made_by }
  @last_step = version.made_by
  now.back_to(version.study, step)
}
