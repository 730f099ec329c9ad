// A made-up list to practice on. It's twenty to twelve, and the court is fifty minutes overbooked.
import ./cases { Change }
import ./court_list { CourtList }
import ./day { Day }
import ./hours { Minute, at, usual_hours }

const listed: List<(Text, Text, Size)> = [
  ("R v Pellow", "Trial, criminal damage", 21),
  ("R v Okonedo", "Bail application", 5),
  ("R v Marchetti", "Sentence", 6),
  ("R v Dunmore", "Plea, no insurance", 3),
  ("Council v Tapp", "Noisy cockerel", 8),
  ("R v Szabo", "Plea, needs an interpreter", 6),
  ("R v Achterberg", "Driving ban, hardship", 7),
  ("Re The Jolly Sailor", "Licensing appeal", 12),
  ("R v Quill", "Trial, theft of a canoe", 11),
  ("R v Bhandari", "Unpaid fines", 2),
  ("R v Lindqvist", "Breach of curfew", 4),
]

const morning: List<(Minute, Int, Change)> = [
  (at(10, 0), 6, :stand_down),
  (at(10, 0), 1, :call_on),
  (at(11, 30), 1, :finish),
  (at(11, 30), 2, :call_on),
]

pub fn practice_day() -> Day {
  Day(list_so_far() catch _ { panic("the practice list breaks the rules") }, at(11, 40))
}

fn list_so_far() -> CourtList {
  var list = CourtList(usual_hours)
  for (name, matter, strokes) in listed { list.apply(:add_case(name, matter, strokes), at(9, 0)) }
  for (time, number, change) in morning { list.apply(:on_case(number, change), time) }

  list
}
