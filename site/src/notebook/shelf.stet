// All the stars that are saved in this browser.
import json { Json }
import ../lessons/lessons { Lesson }
import ./star { Star }

pub data Volume { key id: Int, star: Star, lesson: Lesson? = none }

pub data Shelf { volumes: List<Volume> } where volumes.size > 0

pub Shelf is Json

pub fn with_lessons() -> Shelf {
  Shelf {
    volumes: Lesson.all.map(lesson => Volume { id: Int(lesson), star: lesson.star(), lesson }),
  }
}

// The position of the volume with this id, or of the first if that one has gone.
pub fn Shelf.position_of(self, id: Int) -> Int { @volumes.find_where(it => it.id == id) else 0 }

// Returns the new volume's id.
pub fn Shelf.add(edit self, take subject: Star) -> Int {
  id = (@volumes.map(it => it.id).max() else 0) + 1
  @volumes.push(Volume { id, star: subject })
  id
}

// A teaching star can't be lost, so it goes back to how it began.
pub fn Shelf.discard(edit self, id: Int) {
  position = @volumes.find_where(it => it.id == id) else return
  if @volumes[position].lesson is some(lesson) {
    @volumes[position].star = lesson.star()
  } else if @volumes.size > 1 {
    _ = @volumes.remove(position)
  }
}
