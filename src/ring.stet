// A virtio packed descriptor ring, and where the driver and the device are in it.

pub data Descriptor { address: u64, length: u32, id: u16, flags: u16 }

// Where one side will write next. Its wrap counter flips each time it passes the end of the ring.
pub data Position { wrap: Bool, next: u16 }

// Every index and buffer id is below the ring size, so a ring is never empty.
pub data Ring { driver: Position, device: Position, descriptors: List<Descriptor> }
  where descriptors.size <= 0xffff
    and driver.next < descriptors.size
    and device.next < descriptors.size
    and every descriptor in descriptors { descriptor.id < descriptors.size }

pub fn Ring.size(self) -> Size { @descriptors.size }
