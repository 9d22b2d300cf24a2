// The room that something takes up on the paper.
pub data Area { left: F64, right: F64, top: F64, bottom: F64 }

pub fn Area.overlaps(self, other: Area) -> Bool {
  @left < other.right and other.left < @right and @top < other.bottom and other.top < @bottom
}

// Goes straight up, no further than it has to. It passes each of the others once at most.
pub fn Area.lifted_clear_of(self, others: [Area]) -> Area {
  claim every other in others { not result.overlaps(other) }

  var lifted = copy self
  while others.first_where(other => lifted.overlaps(other)) is some(in_the_way) {
    lifted.top = in_the_way.top - (@bottom - @top)
    lifted.bottom = in_the_way.top
  }

  lifted
}
