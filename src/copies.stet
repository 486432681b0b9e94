// The route that sets a hotel up from another of its owner's.
import json { Json }
import server/db { Tx }
import server/http
import server/verbs { Verbs }
import ./access { UnlockedOwner }
import ./fields { bad_field }
import ./holidays

pub fn add_routes(edit router: http.Router<Text>) {
  // This is enough for a holiday on every date that's allowed (slow/largest_copy.sh).
  router.with(http.Options { time_limit: 2m }, group => {
    group.change("POST /hotels/:hotel/copy", copy_hotel)
  })
}

data CopyRequest is Json { from: Text }
data Counts is Json { holidays_added: Int, holidays_skipped: Int, members_added: Int }

fn copy_hotel(caller: UnlockedOwner, edit tx: Tx, body: CopyRequest) -> Counts {
  if body.from == caller.hotel { fail bad_field("from", "must be another hotel") }

  (target, source) = caller.lock_with(edit tx, body.from)
  (holidays_added, holidays_skipped) = holidays.add_from(source, target, edit tx)
  Counts { holidays_added, holidays_skipped, members_added: target.hire_from(edit tx, source) }
}
