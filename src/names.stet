// Gives each distinct name a number, counting from 0 in the order that they're added.

pub type Names { numbers: Map<List<u8>, Bool> }

pub fn Names.new() -> Names { Names { numbers: Map() } }

pub fn Names.size(self) -> Size { @numbers.size }

pub fn Names.name(self, number: Int) -> [u8] { @numbers.key_at(number) }

pub fn Names.find(self, name: [u8]) -> Int? { @numbers.position(name) }

// Returns the name's number, and adds the name if it's new.
pub fn Names.add(edit self, name: [u8]) -> ignorable Int { @numbers.position_or_insert(name, true) }
