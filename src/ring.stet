// A virtio packed descriptor ring, and where the driver and the device are in it.

// The bits of a descriptor's flags, from the lowest. Those that virtio doesn't define go by number.
pub type Flag =
  | next
  | write
  | indirect
  | bit3
  | bit4
  | bit5
  | bit6
  | avail
  | bit8
  | bit9
  | bit10
  | bit11
  | bit12
  | bit13
  | bit14
  | used

pub fn Flag.mask(self) -> u16 { u16(1) << Int(self) }

pub data Descriptor { address: u64, length: u32, id: u16, flags: u16 }

pub fn Descriptor.has(self, flag: Flag) -> Bool { (@flags & flag.mask()) != 0 }

// What the device does with the memory at a descriptor's address. An indirect one has a table
// there.
pub type Sort = readable | writable | indirect

pub fn Descriptor.sort(self) -> Sort {
  if @has(:indirect) { :indirect } else if @has(:write) { :writable } else { :readable }
}

// Where one side will write next. Its wrap counter flips each time it passes the end of the ring.
pub data Position { wrap: Bool, next: u16 }

// Every index and buffer id is below the ring size, so a ring is never empty.
pub data Ring { driver: Position, device: Position, descriptors: List<Descriptor> }
  where descriptors.size <= 0xffff
    and driver.next < descriptors.size
    and device.next < descriptors.size
    and every descriptor in descriptors { descriptor.id < descriptors.size }

pub fn Ring.size(self) -> Size { @descriptors.size }
