// Why a call was refused. A call that's refused changes nothing.
pub type Problem = invalid_tile | empty_area | overlapping_area
