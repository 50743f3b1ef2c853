// The chalk marks in a maze. They're kept by a room's address, which is the same by every route.
import bytes { Bytes }
import ./tiling { Room }

// Marks are lettered in the order they were made, and start again at A after Z.
pub data Mark { number: Size }

pub fn Mark.letter(self) -> Char { Char(u8('A') + u8(@number % 26)) }

pub type Chalk { marks: Map<Room, Mark> = Map(), made: Size = 0 }

pub Chalk is Bytes

pub fn Chalk.new() -> Chalk { Chalk {} }

pub fn Chalk.mark_in(self, room: Room) -> Mark? { try @marks.get(room) }

// Marks the room, or rubs out the mark that it has.
pub fn Chalk.toggle(edit self, room: Room) {
  claim (@mark_in(room) is none) != ((old self).mark_in(room) is none)
  claim every other: Room {
    other == room or @mark_in(other) == (old self).mark_in(other)
  }

  if @marks.swap_remove(room) is none {
    @marks[room] = Mark { number: @made }
    @made += 1
  }
}
