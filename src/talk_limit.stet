// The limit on talk, which keeps a room from sending its members more than they can read. It's
// counted in bytes as they're heard, and has about what a slow link can carry on top of a room's
// joins. Most is shared, but each member has a little that nobody can use up.
import rate_limit { Bucket, BucketLimit }

const room_pace = BucketLimit { n: 200, per: 1s, burst: 6000 }
const own_pace = BucketLimit { n: 30, per: 1s, burst: 300 }

pub fn for_new_room() -> Bucket { Bucket.full(room_pace, Clock.monotonic()) }

// A newcomer has no talk saved up, or joining again would be a way around the limit.
pub fn for_newcomer() -> Bucket {
  var allowance = Bucket.full(own_pace, Clock.monotonic())
  _ = try_spend(edit allowance, own_pace, own_pace.burst)
  allowance
}

// Counts `size` bytes toward the room's limit, or else the speaker's. Returns false if neither has
// room for them.
pub fn try_count(edit room: Bucket, edit own: Bucket, size: Int) -> Bool {
  try_spend(edit room, room_pace, size) or try_spend(edit own, own_pace, size)
}

fn try_spend(edit allowance: Bucket, pace: BucketLimit, size: Int) -> Bool {
  decision = allowance.try_take_many(pace, Clock.monotonic(), size) catch _ {
    panic("a full allowance has room for any line")
  }

  decision is :allowed
}
