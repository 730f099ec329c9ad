{
  "is_practicing": true,
  "practice": {
    "opening": {
      "hours": {"opens": 600, "lunch_starts": 780, "lunch_ends": 840, "rises": 990},
      "cases": [
        {"number": 1, "name": "R v Pellow", "matter": "Trial, criminal damage", "strokes": 21, "stage": {"finished": 690}, "heard_earlier": 90},
        {"number": 2, "name": "R v Okonedo", "matter": "Bail application", "strokes": 5, "stage": {"being_heard": 690}, "heard_earlier": 0},
        {"number": 3, "name": "R v Marchetti", "matter": "Sentence", "strokes": 6, "stage": "waiting", "heard_earlier": 0},
        {"number": 4, "name": "R v Dunmore", "matter": "Plea, no insurance", "strokes": 3, "stage": "waiting", "heard_earlier": 0},
        {"number": 5, "name": "Council v Tapp", "matter": "Noisy cockerel", "strokes": 8, "stage": "waiting", "heard_earlier": 0},
        {"number": 6, "name": "R v Szabo", "matter": "Plea, needs an interpreter", "strokes": 6, "stage": "not_ready", "heard_earlier": 0},
        {"number": 7, "name": "R v Achterberg", "matter": "Driving ban, hardship", "strokes": 7, "stage": "waiting", "heard_earlier": 0},
        {"number": 8, "name": "Re The Jolly Sailor", "matter": "Licensing appeal", "strokes": 12, "stage": "waiting", "heard_earlier": 0},
        {"number": 9, "name": "R v Quill", "matter": "Trial, theft of a canoe", "strokes": 11, "stage": "waiting", "heard_earlier": 0},
        {"number": 10, "name": "R v Bhandari", "matter": "Unpaid fines", "strokes": 2, "stage": "waiting", "heard_earlier": 0},
        {"number": 11, "name": "R v Lindqvist", "matter": "Breach of curfew", "strokes": 4, "stage": "waiting", "heard_earlier": 0}
      ]
    },
    "record": [
      {"time": 700, "tap": {"on_case": [2, "finish"]}},
      {"time": 760, "tap": {"on_case": [8, "call_on"]}},
      {"time": 855, "tap": {"on_case": [8, "stand_down"]}},
      {"time": 855, "tap": {"on_case": [8, "mark_ready"]}},
      {"time": 855, "tap": {"set_hours": {"opens": 600, "lunch_starts": 780, "lunch_ends": 810, "rises": 990}}},
      {"time": 855, "tap": {"on_case": [8, "remove_stroke"]}},
      {"time": 855, "tap": {"on_case": [8, {"send_away": 900}]}}
    ],
    "now": 855
  },
  "own": {
    "opening": {
      "hours": {"opens": 600, "lunch_starts": 780, "lunch_ends": 840, "rises": 990},
      "cases": []
    },
    "record": [],
    "now": 540
  },
  "own_date": "2027-03-01",
  "is_left_handed": false
}
