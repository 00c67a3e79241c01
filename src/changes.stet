// What can happen to an input after a run has read it.
import ./history { VersionId }
import ./inputs { Confidence }

// `name` is the name that the change shows under. It's absolute, but may go through links.
pub data Change { name: Text, kind: ChangeKind, confidence: Confidence }

pub type ChangeKind =
  | written_again  // The very version that was read has had another write.
  | replaced(by: VersionId)
  // The input was rewritten at a path during its run, which is excused, and this came afterward.
  | corrected_later(by: VersionId, rewritten_at: Text)
  // The name leads to another file now. The run may itself have put a version there.
  | repointed(to: Text, own_version: VersionId?)
  | drifted(Difference)  // A declared PATH doesn't cover the name as it did at launch.

pub table Difference | confidence: Confidence {
  added              | :seen
  removed            | :seen
  changed            | :probable  // Nothing watched the file, so this goes by its stamp.
}

// The version that took the input's place, if the change gives one.
pub fn Change.successor(self) -> VersionId? {
  match @kind {
    :replaced(id) | :corrected_later(id, _) => id
    :repointed(_, own_version) => own_version
    :written_again | :drifted(_) => none
  }
}
