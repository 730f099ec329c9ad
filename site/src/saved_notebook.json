{
  "is_practicing": true,
  "practice": {
    "opening": {
      "hours": {"opens": 600, "lunch_starts": 780, "lunch_ends": 840, "rises": 990},
      "cases": [
        {"number": 1, "name": "R v Ash", "matter": "Bail", "strokes": 6, "stage": "waiting", "heard_earlier": 0},
        {"number": 2, "name": "R v Birch", "matter": "Plea", "strokes": 8, "stage": "waiting", "heard_earlier": 0}
      ]
    },
    "record": [
      {"time": 570, "tap": {"add_case": ["R v Ceder", "", 4]}},
      {"time": 571, "tap": {"add_case": ["R v Damson", "Plea", 3]}},
      {"time": 572, "tap": {"add_case": ["R v Elm", "Fines", 4]}},
      {"time": 573, "tap": {"add_case": ["R v Fir", "Trial", 12]}},
      {"time": 600, "tap": {"on_case": [1, "call_on"]}},
      {"time": 605, "tap": {"on_case": [4, {"send_away": 735}]}},
      {"time": 620, "tap": {"on_case": [1, "finish"]}},
      {"time": 620, "tap": {"on_case": [2, "call_on"]}},
      {"time": 632, "tap": {"on_case": [2, "stand_down"]}},
      {"time": 640, "tap": {"on_case": [6, "adjourn"]}},
      {"time": 650, "tap": {"on_case": [3, "call_on"]}},
      {"time": 651, "tap": {"on_case": [2, "mark_ready"]}},
      {"time": 652, "tap": {"on_case": [2, "remove_stroke"]}},
      {"time": 653, "tap": {"move": [2, null]}},
      {"time": 654, "tap": {"on_case": [3, "add_stroke"]}},
      {"time": 657, "tap": {"on_case": [3, {"rename": ["R v Cedar", "Sentence"]}]}},
      {"time": 658, "tap": {"set_hours": {"opens": 600, "lunch_starts": 780, "lunch_ends": 825, "rises": 960}}}
    ],
    "now": 660
  },
  "own": {
    "opening": {
      "hours": {"opens": 600, "lunch_starts": 780, "lunch_ends": 840, "rises": 990},
      "cases": []
    },
    "record": [],
    "now": 540
  },
  "own_date": "2027-03-01",
  "is_left_handed": false
}
