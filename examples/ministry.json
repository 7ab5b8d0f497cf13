{
  "today": "2027-03-01",
  "crews": [
    {"name": "surveyors", "count": 2, "closed": [{"from": "2027-03-26", "through": "2027-03-29"}]},
    {"name": "inspectors", "count": 1, "weekdays": ["mon", "tue", "wed", "thu"]}
  ],
  "programs": [
    {"name": "school", "priority": 3},
    {"name": "clinic", "priority": 2},
    {"name": "bridge", "priority": 1}
  ],
  "tasks": [
    {"name": "school-survey", "program": "school", "days": 8, "crews": {"surveyors": 2}},
    {"name": "school-footings", "program": "school", "days": 14, "after": ["school-survey"]},
    {"name": "school-check", "program": "school", "days": 4, "crews": {"inspectors": 1}, "after": ["school-footings"]},
    {"name": "school-ready", "program": "school", "days": 0, "after": ["school-check"]},

    {"name": "clinic-survey", "program": "clinic", "days": 6, "crews": {"surveyors": 1}},
    {"name": "clinic-footings", "program": "clinic", "days": 10, "after": ["clinic-survey"], "permit": "2027-03-08"},
    {"name": "clinic-check", "program": "clinic", "days": 5, "crews": {"inspectors": 1}, "after": ["clinic-footings"]},
    {"name": "clinic-ready", "program": "clinic", "days": 0, "after": ["clinic-check"]},

    {"name": "bridge-survey", "program": "bridge", "days": 5, "crews": {"surveyors": 1}, "started": "2027-02-25"},
    {"name": "bridge-piers", "program": "bridge", "days": 12, "after": ["bridge-survey"]},
    {"name": "bridge-check", "program": "bridge", "days": 6, "crews": {"surveyors": 1, "inspectors": 1}, "after": ["bridge-piers"]},
    {"name": "bridge-ready", "program": "bridge", "days": 0, "after": ["bridge-check"]}
  ]
}
