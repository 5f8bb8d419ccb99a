// What the contractor asks for: a hall, and the courts to mark in it. Lengths are in millimeters.
import ./colors { Color }
import ./shapes { Mark, Point, Turn }

pub const most_copies = 12

pub type Count = Int where 1 <= it <= most_copies
pub type Marks = List<Mark> where it.size > 0
pub type Courts = List<Court> where it.size > 0

// Where a court lies, as the summary gives it. `corner` is the southwest one of its turned outline.
pub data Position { corner: Point, turn: Turn }

pub data Court {
  name: Text,
  color: Color,
  priority: Int,  // The higher number wins. Between equals, the court that's listed first does.
  margin: Size,
  marks: Marks,  // These give the middle of each line, in the court's own coordinates.
  count: Count = 1,  // How many copies of it to lay.
  between: Size = 0,  // The least room from one copy's outline to another's.
  fixed_at: List<Position> = [],  // In any order. It's empty if the search lays the court.
} where fixed_at.is_empty() or fixed_at.size == count

pub fn Court.is_fixed(self) -> Bool { not @fixed_at.is_empty() }

// Copies are numbered from 1.
pub fn Court.name_of_copy(self, number: Int) -> Text {
  if @count == 1 { @name } else { "{@name} {number}" }
}

pub data Hall {
  size: Point,  // The southwest corner is the origin.
  line_width: Size = 50,
  spacing: Size = 300,  // Lines that run side by side are confusing if they're closer than this.
  courts: Courts,
}

pub fn Hall.colors(self) -> List<Color> { Set.of(@courts.map(court => court.color)).keys() }

// One copy of a court. `court` is its place in the description.
pub data CopyId { court: Size, number: Int }

// Every copy of every court, in the order that they count as listed.
pub fn Hall.copies(self) -> List<CopyId> {
  claim every id: CopyId {
    result.has(id) == (id.court < @courts.size and 1 <= id.number <= @courts[id.court].count)
  }

  claim every j in 0..result.size {
    every i in 0..j {
      (result[i].court, result[i].number) < (result[j].court, result[j].number)
    }
  }

  var ids = List<CopyId>()
  for index, court in @courts {
    ids.append(List.filled_by(court.count, earlier => CopyId { court: index, number: earlier + 1 }))
  }

  ids
}
