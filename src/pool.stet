// Lends each running job a worker of its own, with the buffers and files that it needs. A job makes
// a new one if none is idle, so there are at most as many workers as cores.

pub port type Pool<T: Owned> { idle: List<T> }

pub fn Pool.new<T: Owned>() -> Pool<T> { Pool { idle: [] } }

// The last to be put back is the likeliest to be in this core's cache.
pub fn Pool.borrow(edit self) -> T? { @idle.pop() }

pub fn Pool.put_back(edit self, take worker: T) { @idle.push(worker) }

pub fn Pool.take_all(edit self) -> List<T> { @idle.take() }
