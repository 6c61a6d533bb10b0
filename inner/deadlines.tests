type Room = attic | garden | cellar
type Change = set(Room, u8) | remove(Room)

fn Room.id(self) -> Id<Room> { Id.from_number(u64(Int(self))) }

test "it agrees with a plain list, and keeps nothing that was replaced" (changes: List<Change>) {
  var deadlines = Deadlines<Room>.new(), plain = List<(Instant, Id<Room>)>()
  for change in changes {
    match change {
      :set(room, time) => {
        deadlines.set(room.id(), time % 4)
        plain.retain(((_, id)) => id != room.id())
        plain.push((time % 4, room.id()))
      }
      :remove(room) => {
        deadlines.remove(room.id())
        plain.retain(((_, id)) => id != room.id())
      }
    }

    expect deadlines.first() == plain.sorted_by(((time, _)) => time).first()
    expect deadlines.turns.size == plain.size and deadlines.queue.size == plain.size
  }
}
