// The public record of what has been done to a project. Members are sent these as they're stored.
import json { Json }
import ./exception { Exception }
import ./shapes { Blocks }

// `by` is a member's id, and `revision` is the project's, once the action had been taken.
pub data Event is Json { at: Moment, by: Text, revision: Int, action: Action }

pub type Action =
  | submitted(Drawing)
  | revised(RevisedDrawing)
  | reassessed
  | commented(Comment)
  | returned(Reason)
  | recommended(Reason)
  | granted(Grant)
  | refused(Reason)
  | built
  | withdrawn

pub Action is Json { tag = :member("type") }

pub data Drawing { blocks: Blocks }
pub data RevisedDrawing { blocks: Blocks, minor: Bool = false }

pub type Words = Text where 1 <= it.char_count() <= 4_000 and not it.is_blank()
pub data Comment { garden: Text, text: Words }
pub data Reason { reason: Words }
pub data Grant { reason: Words, exception: Exception }
