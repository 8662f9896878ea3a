// All the stars that are saved in this browser.
import json { Json }
import ../lessons/lessons { Lesson }
import ./star { Star }

pub data Volume { key id: Int, star: Star, lesson: Lesson? = none }

pub data Shelf { volumes: List<Volume> } where volumes.size > 0

pub Shelf is Json

pub fn with_lessons() -> Shelf {
  Shelf {
    volumes: Lesson.all.map(lesson => Volume { id: Int(lesson), star: lesson.star(), lesson }),
  }
}

// The position of the volume with this id, or of the first if that one has gone.
pub fn Shelf.position_of(self, id: Int) -> Int { @volumes.find_where(it => it.id == id) else 0 }
