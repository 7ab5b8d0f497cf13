// Small generated problems. They have few crews and short calendars, so that tasks often collide.
import ./board { Board }
import ./problem { Need, Problem, Task }

type Small = Size where it <= 3

pub data TaskSketch {
  program: Bool,
  days: Small,
  crews: (Small, Small),
  after: List<u8>,
  permit: u8,
}

// Each calendar is a pattern that repeats.
pub data Sketch { today: u8, calendars: ([Small; 4], [Small; 3]), tasks: List<TaskSketch> }

// Both patterns end with a full day, and those meet every 20 days. So any task can be done.
fn fresh_problem_of(sketch: Sketch) -> Problem {
  horizon = 40 + 80 * sketch.tasks.size
  tasks = List.filled_by(sketch.tasks.size, id => task_of(sketch.tasks[id], id))
  Problem {
    today: 0,
    horizon,
    on_duty: [repeat(sketch.calendars.0, horizon), repeat(sketch.calendars.1, horizon)],
    priorities: [1, 3],
    order: List.filled_by(tasks.size, id => id),
    tasks,
  }
}

// The sketch's tasks a few days in, when some of them have started.
pub fn problem_of(sketch: Sketch) -> Frozen<Problem> {
  fresh = fresh_problem_of(sketch)
  var board = Board(fresh), later = Problem { ..fresh, today: Int(sketch.today) % 8 }
  for id, start in board.shift_earlier(fresh.order).starts {
    if start < later.today {
      later.tasks[id].started = fresh.booking_from(fresh.tasks[id], start)
    }
  }

  Frozen.of(later)
}

fn repeat(pattern: [Small], size: Size) -> List<Int> {
  List.filled_by(size, day => Int(pattern.get(day % (pattern.size + 1)) else 3))
}

fn task_of(sketch: TaskSketch, id: Size) -> Task {
  var needs = List<Need>()
  for crew, count in [sketch.crews.0, sketch.crews.1] {
    if count > 0 and sketch.days > 0 { needs.push(Need { crew, count }) }
  }

  Task {
    program: Int(sketch.program),
    days: sketch.days,
    needs,
    after: if id == 0 {
      []
    } else {
      sketch.after.first_items(2).map(pick => Size(Int(pick) % id))
    },
    permit: Int(sketch.permit) % 16,
  }
}
