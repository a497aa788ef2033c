// How frames and readings get their ids, which set the order of readings that have the same time.
//
// Each frame takes an id from the counter `reading_id_seq` as it's uploaded. An upload reserves ids
// for the frames that it decodes, and then the table of held frames gives one to each that it
// holds.
//
// A reading's id is its frame's plus its field's position. The counter's step leaves room for that,
// so no other reading sorts between those of one frame. A reading also keeps its frame's id, as
// `frame_id`, which tells a download by field where each row ends.
//
// A held frame keeps its id until it's decoded. So its readings sort among those that were uploaded
// with it, and the table's key would refuse them a second time.
//
// Builds from before the migration `add_reading_frame_id` left `frame_id` null, and gave each of an
// upload's readings its own id from the counter. Those ids don't show where a frame ends.

must only panic explicitly

import server/db { Tx }

// The migration `space_reading_ids` set the counter's step to this.
pub const step = 1_000

// Returns the ids in rising order.
pub fn reserve(edit tx: Tx, count: Size) -> List<Int> {
  claim if succeeds { result.size == count }

  ids = tx.execute_all<Int>(
    "select nextval('reading_id_seq') as id from generate_series(1, {count}) order by id"
  )
  if ids.size != count { panic("the series has a row for each frame") }
  ids
}

pub fn reading_id(frame_id: Int, position: Size) -> Int {
  claim result == frame_id + position

  frame_id.checked_add(position) else panic("the counter of ids is far from its end")
}
