{
  "is_practicing": true,
  "practice": {
    "opening": {
      "hours": {"opens": 600, "lunch_starts": 780, "lunch_ends": 840, "rises": 990},
      "cases": [
        {"stet_version": 2, "number": 1, "name": "R v Pellow", "matter": "Trial, criminal damage", "strokes": 21, "stage": {"finished": 690}, "spells": [{"from": 600, "to": 690}]},
        {"stet_version": 2, "number": 2, "name": "R v Okonedo", "matter": "Bail application", "strokes": 5, "stage": {"being_heard": 690}, "spells": []},
        {"stet_version": 2, "number": 3, "name": "R v Marchetti", "matter": "Sentence", "strokes": 6, "stage": "waiting", "spells": []},
        {"stet_version": 2, "number": 4, "name": "R v Dunmore", "matter": "Plea, no insurance", "strokes": 3, "stage": "waiting", "spells": []},
        {"stet_version": 2, "number": 5, "name": "Council v Tapp", "matter": "Noisy cockerel", "strokes": 8, "stage": "waiting", "spells": []},
        {"stet_version": 2, "number": 6, "name": "R v Szabo", "matter": "Plea, needs an interpreter", "strokes": 6, "stage": "not_ready", "spells": []},
        {"stet_version": 2, "number": 7, "name": "R v Achterberg", "matter": "Driving ban, hardship", "strokes": 7, "stage": "waiting", "spells": []},
        {"stet_version": 2, "number": 8, "name": "Re The Jolly Sailor", "matter": "Licensing appeal", "strokes": 12, "stage": "waiting", "spells": []},
        {"stet_version": 2, "number": 9, "name": "R v Quill", "matter": "Trial, theft of a canoe", "strokes": 11, "stage": "waiting", "spells": []},
        {"stet_version": 2, "number": 10, "name": "R v Bhandari", "matter": "Unpaid fines", "strokes": 2, "stage": "waiting", "spells": []},
        {"stet_version": 2, "number": 11, "name": "R v Lindqvist", "matter": "Breach of curfew", "strokes": 4, "stage": "waiting", "spells": []}
      ]
    },
    "record": [
      {"time": 700, "tap": {"on_case": [8, {"go_on_call": 20}]}},
      {"time": 700, "tap": {"on_case": [5, {"go_on_call": 30}]}},
      {"time": 700, "tap": {"on_case": [5, {"ring": 730}]}},
      {"time": 700, "tap": {"on_case": [4, {"go_on_call": 10}]}},
      {"time": 700, "tap": {"on_case": [4, "arrive"]}},
      {"time": 700, "tap": {"on_case": [9, {"send_away": 900}]}}
    ],
    "now": 700
  },
  "own": {
    "opening": {
      "hours": {"opens": 600, "lunch_starts": 780, "lunch_ends": 840, "rises": 990},
      "cases": []
    },
    "record": [],
    "now": 540
  },
  "own_date": "2027-03-01",
  "is_left_handed": false,
  "is_drill_hidden": false
}
